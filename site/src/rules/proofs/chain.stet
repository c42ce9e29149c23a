// A lemma that lets the search settle the list one row at a time.
part of chain

// A tick changes nothing above its own row.
proof fn later_ticks_change_nothing(
  count: Size,
  shift: Shift,
  question: Connection,
  a: [Connection],
  b: [Connection],
) {
  require count <= connections.size
  require every connection in connections[..count] { a.has(connection) == b.has(connection) }
  claim ticked_among(count, shift, question, a) == ticked_among(count, shift, question, b)

  if count > 0 { later_ticks_change_nothing(count - 1, shift, question, a, b) }
}
