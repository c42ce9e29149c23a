// One side of the scales: what a choice costs, who pays, and the button that orders it.
import icons { Icon }
import ../desk
import ../rules/dilemma { Dilemma }
import ../rules/notes
import ../rules/passengers { Loss, next_departure }
import ../rules/running { Connection }
import ../rules/shift { Choice }
import ../rules/stakes { Stake }
import ../rules/timetable { clock_text, is_last_of_day, timetable }
import ./words { choice_name, connection_name, listed, station_of, train_name }

pub view ChoiceCard(dilemma: Dilemma, choice: Choice) {
  live loss = dilemma.loss(choice)
  live departure = dilemma.plan(choice).runs[dilemma.connection.onward]
  live heavier = max(1, max(dilemma.loss(:hold).minutes, dilemma.loss(:go).minutes))

  <article class="choice {choice.name}" aria-label="If you press {choice_name(choice)}">
    <header>
      <button aria-disabled={desk.rest.running} on.click={desk.give(dilemma.order(choice))}>
        <Icon name={if choice == :hold { icons.hand } else { icons.chevrons_right }}/>
        if choice == :hold and not dilemma.ticked.is_empty() {
          "Hold all {1 + dilemma.ticked.size}"
        } else {
          {choice_name(choice)}
        }
      </button>
      <p class="leaves">
        "Leaves at "
        <b>{clock_text(@departure.departs)}</b>
        ", "
        <span>
          if @departure.late_leaving() > 0 {
            "{@departure.late_leaving()} min late"
          } else {
            "on time"
          }
        </span>
      </p>
    </header>
    <dl class="figures">
      <div>
        <dt>"passenger minutes lost"</dt><dd class="minutes">{@loss.minutes.with_commas()}</dd>
      </div>
      <div class.alarming={@loss.stranded > 0}>
        <dt>"stranded for the night"</dt>
        <dd class="stranded">"{@loss.stranded}"</dd>
      </div>
    </dl>
    <div class="bar" aria-hidden="true">
      for stake in dilemma.stakes key stake.group {
        <span
          class="group-{stake.group.name}"
          style.width="{F64(stake.loss(choice).minutes) * 100.0 / F64(@heavier)}%"
        ></span>
      }
    </div>
    <ul class="stakes">
      for stake in dilemma.stakes key stake.group {
        <li class.unharmed={stake.loss(choice) == Loss {}}>
          <i class="group-{stake.group.name}"></i>
          <span class="who">{who(stake, dilemma)}</span>
          <Cost loss={stake.loss(choice)}/>
        </li>
      }
    </ul>
    <ul class="notes">
      if choice == :hold { <HoldNotes dilemma={dilemma}/> } else { <GoNote dilemma={dilemma}/> }
    </ul>
  </article>
}

fn who(stake: Stake, dilemma: Dilemma) -> Text {
  connection = dilemma.connection
  match stake.group {
    :changing => "{stake.people} changing from {train_name(connection.feeder)}"
    :loses_connection => "{stake.people} with a connection farther on"
    :gains_connection => "{stake.people} off another late train"
    :stranded_either_way => {
      feeders = notes.stranded_either_way(dilemma).map(other => train_name(other.feeder))
      "{stake.people} off {listed(feeders)}"
    }
    :aboard => "{stake.people} more riding {train_name(connection.onward)}"
    :other_trains => "{stake.people} on other trains"
  }
}

view Cost(loss: Loss) {
  <span class="cost">
    if loss.stranded > 0 { <b>"{loss.stranded} stranded"</b> }
    if loss.stranded > 0 and loss.minutes > 0 { ", " }
    if loss.minutes > 0 or loss.stranded == 0 { "{loss.minutes.with_commas()} min" }
  </span>
}

view HoldNotes(dilemma: Dilemma) {
  // Two late trains may feed the same departure, which is only named once.
  live threatened = Set.of(notes.threatened(dilemma).map(describe)).into_list()

  for saved in notes.also_saved(dilemma) key (saved.feeder, saved.onward) {
    <li><Icon name={icons.link}/><span>"Also keeps {connection_name(saved)}."</span></li>
  }
  for missed in notes.still_missed(dilemma) key (missed.feeder, missed.onward) {
    <li class="still-short">
      <Icon name={icons.hourglass}/>
      <span>
        "Still {dilemma.hold.minutes_short(missed)} min short "
        "for {desk.shift.evening.people_on(missed)} off {train_name(missed.feeder)}."
      </span>
    </li>
  }
  if @threatened.is_empty() {
    <li><Icon name={icons.check}/><span>"Threatens no other connection."</span></li>
  } else {
    <li>
      <Icon name={icons.corner_down_right}/>
      <span>
        "Threatens {listed(@threatened)}. "
        "Counted as missed, unless you hold again."
      </span>
    </li>
  }
}

fn describe(connection: Connection) -> Text {
  leg = timetable[connection.onward]
  which = if is_last_of_day(connection.onward) { "last train" } else { clock_text(leg.departs) }
  "the {which} to {leg.train.terminus().title}"
}

view GoNote(dilemma: Dilemma) {
  live terminus = timetable[dilemma.connection.onward].train.terminus()

  if next_departure(dilemma.go, dilemma.connection) is some(next) {
    <li>
      <Icon name={icons.armchair}/>
      <span>
        "Those changing wait at {station_of(dilemma.connection).title} for {train_name(next)}, "
        "at {clock_text(dilemma.go.runs[next].departs)}."
      </span>
    </li>
  } else {
    <li class="alarming">
      <Icon name={icons.moon}/>
      <span>"There's no later train to {@terminus.title} tonight."</span>
    </li>
  }
}
