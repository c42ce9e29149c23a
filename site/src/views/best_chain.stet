// What the best way of ticking the further holds would do, and the button that sets its ticks.
import ../desk
import ../rules/dilemma { Dilemma }
import ./words { summing_up }

pub view BestChain(best: Dilemma) {
  <div class="best-chain">
    if best.ticked.is_empty() {
      <p>"No further hold does better."</p>
    } else {
      <p>
        "At best, with {best.ticked.size.with_noun("further hold", "further holds")}, "
        {summing_up(best, desk.shift)}
      </p>
      <button class="small" on.click={desk.tick_best()}>"Tick the best"</button>
    }
  </div>
}
