// Go loses 10 minutes, and strands 2.
fn holding(minutes: Int, stranded: Int) -> Text {
  sentence = effect_of_holding(Loss { minutes, stranded }, Loss { minutes: 10, stranded: 2 })
  sentence.strip_prefix("holding ") else panic("it begins in another way")
}

test holding {
  9, 1  => "saves 1 passenger minute, and strands 1 fewer."
  9, 2  => "saves 1 passenger minute."
  9, 5  => "saves 1 passenger minute, but strands 3 more."
  10, 1 => "costs the same in minutes, and strands 1 fewer."
  10, 2 => "costs the same in minutes."
  10, 5 => "costs the same in minutes, and strands 3 more."
  14, 1 => "costs 4 passenger minutes more, but strands 1 fewer."
  14, 2 => "costs 4 passenger minutes more."
  14, 5 => "costs 4 passenger minutes more, and strands 3 more."
}
