// The other connections that a holding touches, for the cards and the balance to name.
import ./demand { connections }
import ./dilemma { Dilemma }
import ./passengers { Party, has_way_on, is_stranded, next_departure }
import ./running { Connection }
import ./shift { is_missed }
import ./stakes { is_changing_to, strands_either_way }

// The connections that are safe now, and that the hold would put in the queue.
pub fn threatened(dilemma: Dilemma) -> List<Connection> {
  claim result == connections.filter(
    other => is_missed(other, dilemma.hold) and not is_missed(other, dilemma.go)
  )

  connections.filter(other => dilemma.go.keeps(other) and dilemma.hold.breaks(other))
}

// The other connections that the hold would save.
pub fn also_saved(dilemma: Dilemma) -> List<Connection> {
  claim result == connections.filter(
    other => other != dilemma.connection
      and is_missed(other, dilemma.go)
      and not is_missed(other, dilemma.hold)
  )

  connections.filter(
    other => other != dilemma.connection and dilemma.go.breaks(other) and dilemma.hold.keeps(other)
  )
}

// The connections to this departure that the hold wouldn't save.
pub fn still_missed(dilemma: Dilemma) -> List<Connection> {
  claim result == connections.filter(
    other => other.onward == dilemma.connection.onward and is_missed(other, dilemma.hold)
  )

  connections.filter(
    other => other.onward == dilemma.connection.onward and dilemma.hold.breaks(other)
  )
}

// The other connections to this departure whose people are stranded under both choices.
pub fn stranded_either_way(dilemma: Dilemma) -> List<Connection> {
  connections.filter(
    other => strands_either_way(other, dilemma.connection, dilemma.hold, dilemma.go)
  )
}

// The queued connections to other departures whose people Go strands, and the hold gets home.
pub fn rescued_from(dilemma: Dilemma, queue: [Connection]) -> List<Connection> {
  claim result == queue.filter(
    other => other.onward != dilemma.connection.onward
      and not has_way_on(dilemma.go, other)
      and has_way_on(dilemma.hold, other)
  )

  // The hold never looks like the only way home for people who can still have one of their own.
  claim every party: Party {
    if is_stranded(party, dilemma.go)
        and not is_stranded(party, dilemma.hold)
        and party.change is some(change) {
      result.has(change) or not queue.has(change) or is_changing_to(party, dilemma.connection)
    }
  }

  queue.filter(
    other => other.onward != dilemma.connection.onward
      and next_departure(dilemma.go, other) is none
      and next_departure(dilemma.hold, other) is not none
  )
}
