// Lemmas that add the report's rows up to the evening's totals.
part of ledger

// A connection has only one order, so what's charged to it is listed once.
proof fn one_row_changes(shift: Shift, connection: Connection, before: Charges, after: Charges) {
  require every other: Connection { other == connection or after.get(other) == before.get(other) }
  claim if has_order(connection, shift.log) {
    stranded_listed(after, shift) - stranded_listed(before, shift)
      == charge_in(after, connection).stranded - charge_in(before, connection).stranded
  }

  claim if has_order(connection, shift.log) {
    minutes_listed(after, shift) - minutes_listed(before, shift)
      == charge_in(after, connection).minutes - charge_in(before, connection).minutes
  }

  if shift.log.find_where(entry => entry.order.connection == connection) is some(row) {
    sum_differs_at(
      shift.log,
      row,
      entry => charge_in(after, entry.order.connection).stranded,
      entry => charge_in(before, entry.order.connection).stranded,
    )
    sum_differs_at(
      shift.log,
      row,
      entry => charge_in(after, entry.order.connection).minutes,
      entry => charge_in(before, entry.order.connection).minutes,
    )
  }
}
