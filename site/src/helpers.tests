import test_tabs { BrowserTab, css, wait }

// Presses each button in turn, and gives the clock time to run on after each.
pub fn press_each(tab: BrowserTab, buttons: [Str]) {
  for button in buttons {
    tab.click(button)
    wait(3s)
  }
}

pub fn text_of(tab: BrowserTab, selector: Str) -> Text { tab.texts(css(selector)).join(" | ") }

pub fn rows_of(tab: BrowserTab, selector: Str, columns: Size) -> List<Text> {
  cells = tab.texts(css("{selector} tbody td"))
  List.filled_by(cells.size / columns, row => cells[row * columns..][..columns].join(" | "))
}
