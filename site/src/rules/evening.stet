// One evening's passengers, and the delays that will be reported during it.
import random { Rng }
import ./demand { draw_parties, is_advertised }
import ./network { Direction }
import ./passengers { Party }
import ./running { Connection, Delay }
import ./timetable { LegId, Minute, at, timetable }

// A delay is reported this many minutes before the express is due at the junction.
const warning_minutes = 25

pub const last_evening = 9999

pub type EveningNumber = Int where 1 <= it <= last_evening, "Choose a number from 1 to 9999."

pub table Trouble | text: Str {
  signals         | "a signal failure"
  freight         | "a slow freight train ahead"
  doors           | "a door that wouldn't close"
  deer            | "deer on the line"
  works           | "engineering works"
  border          | "a late connection from abroad"
  crossing        | "a faulty level crossing"
  points          | "frozen points"
  wires           | "ice on the wires"
}

pub data Report { delay: Delay, trouble: Trouble }

pub fn Report.time(self) -> Minute { timetable[@delay.leg].arrives() - warning_minutes }

pub type Evening {
  pub readonly number: EveningNumber,
  pub readonly parties: List<Party>,
  pub readonly reports: List<Report>,
}
  // Nobody relies on a connection that could be missed without reaching the queue.
  claim @parties.all(is_advertised)
  // The reports are in the order that they come in.
  claim every later in 0..@reports.size {
    every earlier in 0..later { @reports[earlier].time() <= @reports[later].time() }
  }

// The first three evenings have delays that were chosen by hand. Any other draws its own.
pub table Story | number: EveningNumber | title: Str            | summary: Str {
  tuesday       | 1                     | "An ordinary Tuesday" | "Three late expresses, and time to think."
  friday        | 2                     | "Friday, going home"  | "Delays from both directions, and holds that come back round."
  frost         | 3                     | "The first frost"     | "Long delays all night, and the last trains at risk."
}

pub fn story_of(number: EveningNumber) -> Story? {
  Story.all.first_where(story => story.number == number)
}

pub fn Evening.title(self) -> Text {
  if story_of(@number) is some(story) { story.title } else { "Evening no. {@number}" }
}

// The same number always gives the same evening.
pub fn Evening.new(number: EveningNumber) -> Evening {
  var rng = random.new(number)
  parties = draw_parties(edit rng)
  reports = if story_of(number) is some(story) { story.reports() } else { draw_reports(edit rng) }
  Evening.of(number, parties, reports)
}

// The reports can be given in any order.
pub fn Evening.of(number: EveningNumber, take parties: List<Party>, reports: [Report]) -> Evening {
  proved require parties.all(is_advertised)
  claim result.number == number and result.parties == old parties
  claim is_permutation(result.reports, reports)

  Evening { number, parties, reports: reports.sorted_by(report => report.time()) }
}

pub fn Evening.people_on(self, connection: Connection) -> Int {
  @parties.sum(party => if party.change == connection { party.size } else { 0 })
}

fn Story.reports(self) -> List<Report> {
  match self {
    :tuesday => [
      report(at(17, 56), 15, :signals),
      report(at(19, 59), 10, :freight),
      report(at(20, 56), 24, :deer),
    ]
    :friday => [
      report(at(16, 56), 14, :doors),
      report(at(16, 59), 19, :border),
      report(at(18, 56), 24, :works),
      report(at(19, 59), 13, :freight),
      report(at(21, 59), 22, :crossing),
    ]
    :frost => [
      report(at(16, 59), 12, :points),
      report(at(17, 56), 31, :wires),
      report(at(18, 59), 16, :points),
      report(at(19, 56), 26, :wires),
      report(at(20, 59), 21, :signals),
      report(at(21, 56), 38, :wires),
    ]
  }
}

// A report about the express that's due at the junction at this time.
fn report(due: Minute, minutes: Size, trouble: Trouble) -> Report {
  leg = arriving_expresses().first_where(id => timetable[id].arrives() == due)
    else panic("no express is due then")
  Report { delay: Delay { leg, minutes }, trouble }
}

fn arriving_expresses() -> List<LegId> {
  var ids = List<LegId>()
  for id, leg in timetable {
    if leg.train.line == :main and leg.to() == :jasenec { ids.push(id) }
  }

  ids
}

fn draw_reports(edit rng: Rng) -> List<Report> {
  count = 4 + rng.below(2)
  var reports = List<Report>()
  for leg in rng.sample(arriving_expresses(), count) {
    delay = Delay { leg, minutes: 8 + rng.below(21) }
    reports.push(Report { delay, trouble: Trouble.all[rng.below(Trouble.all.size)] })
  }

  reports
}
