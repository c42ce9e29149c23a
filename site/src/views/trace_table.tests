import test_tabs { css }
import ../helpers {
  load, open_evening, open_name, open_ticket, press_each, rows_of, sample_turns, text_of,
  ticket_name, toggle,
}
import ../rules/dilemma { weigh }

with test_tabs

test "the trace follows both choices through the stops, the meeting and the next trip" {
  tab = open_evening(1)
  expect rows_of(tab, ".trace", 4) == [
    "Os 4807 leaves Jasenec | 18:05 | 18:15 +10 | on time",
    "Lipnička | 18:15 | 18:25 +10 | on time",
    "Mlýnce | 18:26 | 18:36 +10 | on time",
    "Meets Os 4806, which leaves Mlýnce | 18:28 | 18:37 +9 | on time",
    "Dubová | 18:40 | 18:47 +7 | on time",
    "Kamenný Brod | 18:54 | 19:00 +6 | on time",
    "Next trip: Os 4808 sets out | 19:02 | 19:04 +2 | on time",
    "Meets Os 4809, which leaves Mlýnce | 19:29 | on time | on time",
    "Jasenec | 19:49 | on time | on time",
    "Os 4806 reaches Jasenec | 18:49 | 18:58 +9 | on time",
  ]
}

test "a next trip that's the same under both choices has one row, where it sets out" {
  tab = open_evening(1)
  open_ticket(tab, "Ex 573 → Os 5307")
  rows = rows_of(tab, ".trace", 4)
  expect rows.size == 8
  expect rows[6..] == [
    "Next trip: Os 5308 sets out | 19:05 | on time | on time",
    "Os 5306 reaches Jasenec | 18:52 | 18:56 +4 | on time",
  ]
  expect rows.count(row => row.contains("Os 5308")) == 1
}

test "a held express has no meeting and no next trip" {
  tab = open_evening(1, ["Hold", "Go", "Hold"])
  expect text_of(tab, "#question") == "Does the 19:01 to Praha wait?"
  expect text_of(tab, "#graph-title") == "Train graph · Main line, double track"
  expect rows_of(tab, ".trace", 4)
    == ["Ex 576 leaves Jasenec | 19:01 | 19:02 +1 | on time", "Praha | 20:05 | on time | on time"]
  expect tab.texts(css(".choice .minutes")) == ["0", "240"]
}

test "a train that's held for one express is late under both choices for the next" {
  tab = open_evening(2)
  open_ticket(tab, "Ex 572 → Os 4805")
  expect tab.has_text(css(".choice.hold .notes"), "Also keeps Ex 571 → Os 4805.")
  open_ticket(tab, "Ex 571 → Os 4805")
  press_each(tab, ["Hold"])

  // The expresses come in at 17:10 and 17:18.
  expect open_name(tab) == "Ex 572 → Os 4805"
  expect tab.has_text(css(".ticket[aria-current]"), "· 8 min short")
  expect rows_of(tab, ".trace", 4)[0] == "Os 4805 leaves Jasenec | 17:05 | 17:22 +17 | 17:14 +9"
}

// Os 4809 waits a minute at Mlýnce for Os 4808, and is on time again by Dubová.
test "a train that's kept waiting is in the trace, though it makes that up by its next stop" {
  tab = open_evening(12)
  expect rows_of(tab, ".trace", 4) == [
    "Os 4805 leaves Jasenec | 17:05 | 17:26 +21 | on time",
    "Lipnička | 17:15 | 17:36 +21 | on time",
    "Mlýnce | 17:26 | 17:47 +21 | on time",
    "Meets Os 4804, which leaves Mlýnce | 17:28 | 17:48 +20 | on time",
    "Dubová | 17:40 | 17:58 +18 | on time",
    "Kamenný Brod | 17:54 | 18:11 +17 | on time",
    "Next trip: Os 4806 sets out | 18:02 | 18:15 +13 | on time",
    "Meets Os 4807, which leaves Mlýnce | 18:29 | 18:39 +10 | on time",
    "Jasenec | 18:49 | 19:00 +11 | on time",
    "Os 4804 reaches Jasenec | 17:49 | 18:09 +20 | on time",
    "Os 4807 reaches Kamenný Brod | 18:54 | 19:02 +8 | on time",
    "Os 4809 leaves Mlýnce | 19:29 | 19:30 +1 | on time",
    "Os 4808 reaches Jasenec | 19:49 | 19:51 +2 | on time",
  ]
}

test "so is a train that sets out late, because its coaches came in late" {
  tab = open_evening(33)
  expect rows_of(tab, ".trace", 4)[9..] == [
    "Os 4804 reaches Jasenec | 17:49 | 18:06 +17 | on time",
    "Os 4807 reaches Kamenný Brod | 18:54 | 18:59 +5 | on time",
    "Os 4808 leaves Kamenný Brod | 19:02 | 19:03 +1 | on time",
  ]
}

// Os 4807 meets Os 4806 on time, waits a minute at Dubová, and makes that up by Kamenný Brod.
test "so is a train that's held for a minute, though it already has a row where it's on time" {
  tab = open_evening(23)
  toggle(tab, "Os 4805 → Os 7105")
  before = rows_of(tab, ".trace", 4)
  expect before.size == 12
  expect before[7] == "Meets Os 4807, which leaves Mlýnce | 18:29 | on time | on time"
  toggle(tab, "Os 7106 → Os 4807")
  expect rows_of(tab, ".trace", 4)
    == before + ["Os 4807 leaves Dubová | 18:41 | 18:42 +1 | on time"]
}

test "a long trace is shown to its last row" {
  tab = open_evening(48, [
    "Ex 572 → Os 5305: Go",
    "Ex 572 → Os 4805: Hold",
    "Os 4804 → Ex 574: Hold",
    "Ex 571 → Os 5305: Go",
    "Os 4805 → Os 7105: Hold",
    "Os 4806 → Ex 576: Hold",
  ])
  open_ticket(tab, "Ex 571 → Os 4805")
  rows = rows_of(tab, ".trace", 4)
  expect rows.size == 19
  expect rows[18] == "Os 4808 reaches Jasenec | 19:49 | 19:52 +3 | 19:50 +1"
}

// Of all the sample shifts, these three have the longest traces.
test "every step of the trace has its row, at every turn of a shift" {
  set_time_limit(120s)
  tab = open_evening(1)
  for turn in sample_turns(each(1249, 2160, 3879)) {
    load(tab, turn.before)
    open_ticket(tab, ticket_name(turn.order.connection))
    expect tab.texts(css(".trace .event"))
      == follow(weigh(turn.before, turn.order.connection)).map(describe)
  }
}
