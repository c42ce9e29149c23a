import test_tabs { css, role }
import ../helpers {
  mixed_shift, open_evening, press_each, press_until_over, queue, start_evening, text_of,
}

with test_tabs

test "choosing an evening warns about a shift under way, and Cancel keeps it" {
  tab = open_evening(1, ["Hold", "Evenings"])
  expect tab.is_visible("Starting an evening clears the orders of the shift you're on.")
  tab.click("Cancel")
  expect queue(tab).size == 3
  press_each(tab, ["Evenings", "Friday, going home"])
  expect not tab.is_visible(role(:dialog))
  expect text_of(tab, ".clock") == "17:03" and tab.is_disabled("Undo")
}

test "choosing an evening warns about a finished shift, and Cancel keeps its report" {
  tab = open_evening(1, mixed_shift)
  report = text_of(tab, "main")
  tab.click("Evenings")
  expect tab.texts(css("dialog .warning"))
    == ["Starting an evening clears the report of the shift you've finished."]
  tab.click("Cancel")
  expect tab.is_visible(css("#headline")) and text_of(tab, "main") == report
}

test "there's no warning before any order is given" {
  tab = open_evening(1)
  tab.click("Evenings")
  expect tab.is_visible(role(:dialog)) and tab.count(css("dialog .warning")) == 0
}

test "each written evening is started by its title" {
  (title, story) =
    each(("An ordinary Tuesday", 1), ("Friday, going home", 2), ("The first frost", 3))
  tab = open_evening(4, ["Evenings", title])
  expect tab.has_text(css(".masthead"), title)
  opening = text_of(tab, "main")
  start_evening(tab, story)
  expect text_of(tab, "main") == opening
}

test "an evening is started by its number, if there is such an evening" {
  tab = open_evening(1)
  tab.click("Evenings")
  field = "Or a number, 1 to 9999"
  for wrong in ["", "0", "10000", "x"] {
    tab.type(field, "5")
    tab.type(field, wrong)
    expect tab.is_disabled("Start")
  }

  tab.type(field, "9999")
  tab.click("Start")
  expect tab.has_text(css(".masthead"), "Evening no. 9999")
  press_until_over(tab, "Go")
  tab.click("Next evening")
  expect text_of(tab, "#question") == "Does the 18:05 to Kamenný Brod wait?"
}

test "a random evening has a number, and can be worked again" {
  tab = open_evening(1)
  press_each(tab, ["Evenings", "A random evening"])
  expect tab.has_text(css(".masthead"), "Evening no. ")
  opening = text_of(tab, ".situation")
  press_until_over(tab, "Hold")
  tab.click("Work it again")
  expect text_of(tab, ".situation") == opening
}
