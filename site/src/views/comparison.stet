// The dispatcher's result beside three other ways of working the same evening.
import ../desk
import ../rules/passengers { Loss }
import ../rules/shift { always }

data Entry { key name: Text, loss: Loss, is_own: Bool = false }

pub view Comparison(own: Loss, best: Loss, express_minutes: Int) {
  live entries: List<Entry> = [
    Entry { name: "Your orders", loss: own, is_own: true },
    Entry { name: "Best plan found", loss: best },
    Entry { name: "Always hold", loss: always(:hold, desk.evening).loss() },
    Entry { name: "Never hold", loss: always(:go, desk.evening).loss() },
  ]
  live longest = max(1, @entries.map(entry => entry.loss.minutes).max() else 0)

  <section class="comparison framed" aria-labelledby="comparison-title">
    <h3 id="comparison-title" class="caption">"The same evening, worked in other ways"</h3>
    <ul>
      for entry in @entries {
        <li class.own={entry.is_own}>
          <span class="name">{entry.name}</span>
          <span class="bar" aria-hidden="true">
            <i class="unavoidable" style.width="{percent(express_minutes, @longest)}%"></i>
            <i
              class="avoidable"
              style.width="{percent(entry.loss.minutes - express_minutes, @longest)}%"
            ></i>
          </span>
          <span class="minutes">"{entry.loss.minutes.with_commas()} min"</span>
          <span class="stranded" class.alarming={entry.loss.stranded > 0}>
            "{entry.loss.stranded} stranded"
          </span>
        </li>
      }
    </ul>
    <small>
      "The pale part is the expresses' own delays. The best plan strands fewest, and then loses least."
    </small>
  </section>
}

fn percent(part: Int, whole: Int) -> F64 { (F64(part) * 100.0 / F64(whole)).round_to(1) }
