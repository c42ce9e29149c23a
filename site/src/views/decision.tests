import test_tabs { css, open_tab }
import ../helpers { open_ticket, press_each, text_of }

// Go loses 10 minutes, and strands 2.
fn holding(minutes: Int, stranded: Int) -> Text {
  sentence = balance(Loss { minutes, stranded }, Loss { minutes: 10, stranded: 2 })
  sentence.strip_prefix("On balance, holding ") else panic("it begins in another way")
}

test holding {
  9, 1  => "saves 1 passenger minute, and strands 1 fewer."
  9, 2  => "saves 1 passenger minute."
  9, 5  => "saves 1 passenger minute, but strands 3 more."
  10, 1 => "costs the same in minutes, and strands 1 fewer."
  10, 2 => "costs the same in minutes."
  10, 5 => "costs the same in minutes, and strands 3 more."
  14, 1 => "costs 4 passenger minutes more, but strands 1 fewer."
  14, 2 => "costs 4 passenger minutes more."
  14, 5 => "costs 4 passenger minutes more, and strands 3 more."
}

test "each late express is put down to its own trouble" with test_tabs {
  tab = open_tab("/")
  press_each(tab, ["Evenings", "Friday, going home"])
  expect tab.has_text(css(".situation"), "is 14 minutes late because of a door that wouldn't close")
  open_ticket(tab, "Ex 572 → Os 4805")
  expect tab.has_text(css(".situation"), "is 19 minutes late because of a late connection")
}

test "a train that was held itself is put down to that hold" with test_tabs {
  tab = open_tab("/")
  press_each(tab, ["Hold"])
  open_ticket(tab, "Os 4807 → Os 7107")
  expect text_of(tab, ".situation")
    == "Os 4807 from Jasenec is 7 minutes late because you held it at Jasenec, and reaches Dubová "
      + "at 18:47. It has 10 passengers for Os 7107, who need 4 minutes to change."
}
