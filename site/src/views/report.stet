// The end of the shift: what was lost, how that compares, and every order that was given.
import ../desk
import ../rules/best_plan { BestPlan }
import ../rules/evening { last_evening }
import ../rules/ledger { Ledger }
import ../rules/passengers { Loss }
import ./comparison { Comparison }
import ./evening_graph { EveningGraph }
import ./lateness { Lateness }
import ./order_list { OrderList }
import ./words { passenger_count }

pub view Report() {
  live number = desk.evening.number
  live loss = desk.shift.loss()
  live best = BestPlan(desk.evening)
  live ledger = Ledger(desk.shift)
  live holds = desk.shift.holds().size

  <main class="report">
    <header>
      <hgroup>
        <p class="caption">"End of the shift"</p>
        <h2 id="headline" tabindex="-1" autofocus>{headline(@loss)}</h2>
        <p class="verdict">{verdict(@loss, @best.loss)}</p>
      </hgroup>
      // These rest like Hold and Go, since a double click on the last order could land here.
      <div class="row">
        <button disabled={desk.rest.running} on.click={desk.start(@number)}>"Work it again"</button>
        <button
          class="primary"
          disabled={desk.rest.running}
          on.click={desk.start(@number % last_evening + 1)}
        >
          "Next evening"
        </button>
      </div>
    </header>
    <div class="summary">
      <dl class="framed">
        <div>
          <dt>"Passenger minutes lost"</dt>
          <dd class="figure">{@loss.minutes.with_commas()}</dd>
          <dd class="note">
            "{@ledger.express_minutes.with_commas()} of them to the expresses' own delays"
          </dd>
        </div>
        <div class.alarming={@loss.stranded > 0}>
          <dt>"Stranded"</dt>
          <dd class="figure">"{@loss.stranded}"</dd>
          <dd class="note">"Lost the last service, and not counted in the minutes"</dd>
        </div>
        <div>
          <dt>"Orders"</dt>
          <dd class="figure">"{desk.shift.log.size}"</dd>
          <dd class="note">"{@holds} to hold, {desk.shift.log.size - @holds} to go"</dd>
        </div>
      </dl>
      <Comparison own={@loss} best={@best.loss} express_minutes={@ledger.express_minutes}/>
    </div>
    <Lateness best_plan={@best.plan}/>
    <OrderList ledger={@ledger} best={@best}/>
    <EveningGraph/>
  </main>
}

fn headline(loss: Loss) -> Text {
  if loss.stranded == 0 { return "Everyone got home." }
  "{passenger_count(loss.stranded)} didn't get home."
}

fn verdict(own: Loss, best: Loss) -> Text {
  if own == best {
    return "Even with hindsight, no better plan was found. Výborně!"
  }

  if own.stranded > best.stranded { return "Other orders would have stranded fewer people." }
  saving = own.minutes - best.minutes
  "With hindsight, other orders would have saved {saving.with_noun("passenger minute", "passenger minutes")}."
}

expect verdict(Loss { minutes: 9, stranded: 1 }, Loss { minutes: 10 }).ends_with("fewer people.")
