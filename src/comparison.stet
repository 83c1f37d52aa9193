// Sets the minutes lost with the booked crews beside those lost with the spares sent in.
import ./blame { Origin }
import ./day { Day }

pub data Line { origin: Origin, before: Int = 0, after: Int = 0 }

// Returns a line for each origin that cost time on either day, with the costliest first.
pub fn compare(before: Day, after: Day) -> List<Line> {
  claim result.sum(line => line.before) == before.minutes_lost()
  claim result.sum(line => line.after) == after.minutes_lost()

  var lines = List<Line>()
  for origin, minutes in before.minutes_by_origin() { lines.push(Line { origin, before: minutes }) }
  entries = after.minutes_by_origin().entry_list()
  for done, entry in entries {
    invariant lines.sum(line => line.after) == entries[..done].sum(each => each.value)

    (origin, minutes) = (entry.key, entry.value)
    match lines.find_where(line => line.origin == origin) {
      some(at) => lines[at].after += minutes
      none => lines.push(Line { origin, after: minutes })
    }
  }

  lines.sorted_by(line => (-line.before, -line.after))
}
