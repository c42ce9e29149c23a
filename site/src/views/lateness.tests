import test_tabs { BrowserTab, css }
import ../helpers { load, open_evening, press_each, press_keys, sample_shift, text_of, width_of }
import ../rules/evening { Evening }
import ../rules/shift { always }

with test_tabs

fn own(tab: BrowserTab) -> Text { text_of(tab, ".lateness .own-plan") }
fn best(tab: BrowserTab) -> Text { text_of(tab, ".lateness .best-plan") }

const best_of_evening_7 = "2,355 67.0% | 636 18.1% | 473 13.5% | 49 1.4% | 0 0.0% | 5.7 min"

test "the panel counts everyone, and those exactly 60 minutes late are in the last band" {
  tab = open_evening(1)
  press_keys(tab, ["b", "h", "g", "b", "h", "h", "g", "b", "h"])
  expect text_of(tab, ".total-minutes") == "12,378"
  expect tab.texts(css(".report h3"))[1..3] == ["How late people were", "Your orders"]
  expect text_of(tab, ".lateness p") == "3,422 passengers travelled."
  expect text_of(tab, ".lateness th") == "Arrival | Your orders | Best plan found"
  expect text_of(tab, ".lateness td:first-child")
    == "On time | 6 to 15 min | 16 to 59 min | 60 min or more | Stranded | Average delay"
  expect own(tab) == "2,562 74.9% | 677 19.8% | 143 4.2% | 40 1.2% | 0 0.0% | 3.6 min"
  expect best(tab) == own(tab)
  expect text_of(tab, ".lateness small") == "On time is up to 5 minutes late."
}

test "each column has its own plan's figures and bars" {
  tab = open_evening(1)
  load(tab, always(:go, Evening(7)))
  expect text_of(tab, ".lateness p") == "3,513 passengers travelled."
  expect own(tab) == "2,556 72.8% | 324 9.2% | 473 13.5% | 160 4.6% | 0 0.0% | 6.6 min"
  expect best(tab) == best_of_evening_7
  expect Band.all.map(band => width_of(tab, ".own-plan .band-{band.name} i")) == [73, 9, 14, 5, 0]
  expect Band.all.map(band => width_of(tab, ".best-plan .band-{band.name} i")) == [67, 18, 14, 1, 0]
}

test "on a phone, every figure can be read without scrolling sideways" {
  tab = open_evening(1)
  load(tab, always(:go, Evening(7)))
  width = each(390, 320)
  tab.resize(width, 800)
  expect best(tab) == best_of_evening_7
  expect not tab.overflows_horizontally(css("html"))
  expect not tab.overflows_horizontally(css(".lateness .framed"))
  figures = tab.bounding_boxes(css(".lateness :is(.people, .share, .bar, .average)"))
  expect figures.size == 32
  for i, box in figures {
    expect box.x >= 0.0 and box.width > 0.0 and box.x + box.width <= F64(width)
    expect not figures[..i].any(other => other.overlaps(box))
  }
}

// 71 people are exactly 5 minutes late, 74 are 6, 47 are 15 and 213 are 16.
test "people at a band's edge are on the right side of it, and an empty band is shown" {
  tab = open_evening(1)
  load(tab, always(:hold, Evening(7)))
  expect tab.texts(css(".report .figure"))[2] == "14"
  expect own(tab) == "1,464 41.7% | 1,254 35.7% | 795 22.6% | 0 0.0% | 0 0.0% | 8.9 min"
  expect best(tab) == best_of_evening_7
}

test "the panel follows an order that's changed, and is the same after a reload" {
  tab = open_evening(21, ["Go"; 8])
  best_plan = "2,239 65.5% | 1,159 33.9% | 0 0.0% | 21 0.6% | 0 0.0% | 3.8 min"
  expect text_of(tab, ".lateness p") == "3,419 passengers travelled."
  expect own(tab) == "2,417 70.7% | 799 23.4% | 0 0.0% | 203 5.9% | 0 0.0% | 5.8 min"
  expect best(tab) == best_plan
  press_each(tab, ["Undo", "Hold"])
  held = "2,431 71.1% | 799 23.4% | 0 0.0% | 189 5.5% | 0 0.0% | 5.7 min"
  expect own(tab) == held and best(tab) == best_plan
  tab.reload()
  expect own(tab) == held and best(tab) == best_plan
}

test "an average of exactly 8.35 is rounded up" {
  tab = open_evening(1)
  load(tab, always(:hold, Evening(294)))
  expect tab.texts(css(".report .figure")) == ["29,893", "0", "17"]
  expect text_of(tab, ".lateness p") == "3,580 passengers travelled."
  expect text_of(tab, ".lateness .average") == "8.4 min | 6.1 min"
}

// The 98 are the 29, 8, 21, 8 and 32 who were left to wait an hour.
test "the stranded have their own line, and aren't among those an hour late" {
  tab = open_evening(1)
  load(tab, always(:go, Evening(1)))
  expect own(tab) == "2,883 84.2% | 293 8.6% | 143 4.2% | 98 2.9% | 5 0.1% | 3.5 min"
  expect text_of(tab, ".lateness .alarming") == "5 0.1%"
  expect text_of(tab, ".lateness small").ends_with("the average is for those who got home.")
}

fn number_in(text: Str) -> Int {
  text.cut(' ').0.replace(",", "").replace(".", "").to_int() else panic("that isn't a number")
}

// Each shift takes the place of a finished one, so the panel stays on the screen throughout.
test "each column counts everyone once, and agrees with the rest of the report" {
  set_time_limit(120s)
  tab = open_evening(1)
  for number in 1..=8 {
    shift = sample_shift(number)
    load(tab, shift)
    travelled = number_in(text_of(tab, ".lateness p"))
    expect travelled == shift.evening.parties.sum(party => party.size)
    for row, column in [".own-plan", ".best-plan"] {
      people = tab.texts(css("{column} .people")).map(cell => number_in(cell))
      minutes = number_in(tab.texts(css(".comparison .minutes"))[row])
      stranded = number_in(tab.texts(css(".comparison .stranded"))[row])
      tenths = number_in(text_of(tab, "{column} .average"))
      got_home = travelled - stranded
      expect people.sum() == travelled and people[4] == stranded
      expect (tenths * got_home - 10 * minutes).abs() * 2 <= got_home
    }
  }
}
