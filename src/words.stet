// Puts a day's events into the planner's words.
import ./day { Day }
import ./waiting { Cause }

fn cause_name(cause: Cause) -> Str {
  match cause {
    :delay(_) => "own delay"
    :member(role, _) => role.name
  }
}

// Lists the kinds of thing that made the train late, as in "vehicle, driver".
pub fn causes(day: Day, train: Size) -> Text {
  var names = List<Text>()
  for share in day.shares[train] { names.push_unique(cause_name(share.blame.cause)) }
  names.join(", ")
}
