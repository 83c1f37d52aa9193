// The trains of one day as they were booked, and the original delays that struck them.

// Minutes after midnight. A railway day runs on past 24:00.
pub type Time = Int where 0 <= it < 48 * 60
pub type Minutes = Int where 0 <= it <= 24 * 60

// A delay at the `start` holds the train until that long after it was due. One on the `route` makes
// its journey that much longer.
pub type Stage = start | route

pub data Delay { stage: Stage, minutes: Minutes, reason: Text }

pub data Train {
  name: Text,
  from: Text,
  departs: Time,
  to: Text,
  arrives: Time,
  delays: List<Delay> = [],
} where departs < arrives

pub fn Train.running_time(self) -> Int { @arrives - @departs }
