// Sets the minutes lost with the booked crews beside those lost with the spares sent in.
import ./blame { Origin }
import ./day { Day }

// The minutes charged to one origin on each of the two days.
pub data Tally { origin: Origin, before: Int = 0, after: Int = 0 }

// Returns a tally for each origin that cost time on either day, with the costliest first.
pub fn compare(before: Day, after: Day) -> List<Tally> {
  claim result.sum(tally => tally.before) == before.minutes_lost()
  claim result.sum(tally => tally.after) == after.minutes_lost()

  var tallies = List<Tally>()
  for origin, minutes in before.minutes_by_origin() {
    tallies.push(Tally { origin, before: minutes })
  }

  entries = after.minutes_by_origin().entry_list()
  for done, entry in entries {
    invariant tallies.sum(tally => tally.after) == entries[..done].sum(each => each.value)

    (origin, minutes) = (entry.key, entry.value)
    match tallies.find_where(tally => tally.origin == origin) {
      some(at) => tallies[at].after += minutes
      none => tallies.push(Tally { origin, after: minutes })
    }
  }

  tallies.sorted_by(tally => (-tally.before, -tally.after))
}
