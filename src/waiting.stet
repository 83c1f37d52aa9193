// Finds the first minute at which nothing holds a train, and what held it in each minute till then.
import ./roster { Role }

// One of the train's own delays, by its position, or something that its vehicle or crew needs.
pub type Cause = delay(Size) | member(Role, Need)

// To start the day, to get in from the last train, or to rest by the rule at that position.
pub type Need = start | arrival | rest(Size)

// Something that stops a train leaving in the minutes `from..until`.
pub data Hold { cause: Cause, from: Int, until: Int }

// The minutes `from..until`, which are charged to `cause`.
pub data Wait { cause: Cause, from: Int, until: Int }

pub data Departure { at: Int, waits: List<Wait> }

pub spec fn is_held(holds: [Hold], minute: Int) -> Bool {
  any hold in holds { hold.from <= minute < hold.until }
}

pub spec fn is_held_by(holds: [Hold], cause: Cause, minute: Int) -> Bool {
  any hold in holds { hold.cause == cause and hold.from <= minute < hold.until }
}

// Where holds overlap, the first in the list is waited for first, and the others are only charged
// with what's left of them afterwards.
pub fn wait_out(holds: [Hold], due: Int) -> Departure {
  // The train leaves at the first minute that's free.
  claim result.at >= due and not is_held(holds, result.at)
  claim every minute in due..result.at { is_held(holds, minute) }

  // The waits run end to end from the time due to the departure, so no minute is in two or none.
  claim result.waits.sum(wait => wait.until - wait.from) == result.at - due
  claim every i, wait in result.waits {
    wait.from == if i == 0 { due } else { result.waits[i - 1].until }
  }

  // Whatever is charged with a minute really held the train in that minute.
  claim every wait in result.waits {
    any hold in holds {
      hold.cause == wait.cause and hold.from <= wait.from < wait.until and wait.until == hold.until
    }
  }

  // It was the first in the list to hold the train as the wait began.
  claim every wait in result.waits {
    holds.find_where(hold => hold.from <= wait.from < hold.until) is some(first)
      and holds[first].cause == wait.cause
      and holds[first].until == wait.until
  }

  var at = due, waits = List<Wait>()
  while holds.first_where(hold => hold.from <= at < hold.until) is some(hold) {
    invariant at == if waits.is_empty() { due } else { waits[waits.size - 1].until }

    waits.push(Wait { cause: hold.cause, from: at, until: hold.until })
    at = hold.until
  }

  Departure { at, waits }
}
