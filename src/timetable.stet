// The trains of one day as they were booked, and the original delays that struck them.

// Minutes after midnight. A railway day runs on past 24:00.
pub type Time = Int where 0 <= it < 48 * 60
pub type Minutes = Int where 0 <= it <= 24 * 60

// A delay at the `start` holds the train until that long after it was due. One on the `route` makes
// its journey that much longer.
pub type Stage = start | route

pub data Delay { stage: Stage, minutes: Minutes, reason: Text }

pub data Train {
  name: Text,
  from: Text,
  departs: Time,
  to: Text,
  arrives: Time,
  delays: List<Delay> = [],
} where departs < arrives

pub fn Train.running_time(self) -> Int { @arrives - @departs }

pub spec fn is_in_order(trains: [Train]) -> Bool {
  every later in 0..trains.size {
    every sooner in 0..later { trains[sooner].departs <= trains[later].departs }
  }
}

// Reads H:MM or HH:MM.
pub fn read_time(text: Str) -> Time? {
  (hour_digits, some(minute_digits)) = text.cut(':') else return none
  if hour_digits.size > 2 or minute_digits.size != 2 { return none }
  hour = try hour_digits.parse_digits(10)
  minute = try minute_digits.parse_digits(10)
  if minute >= 60 { return none }
  Time.of(Int(hour) * 60 + Int(minute))
}

pub fn clock(time: Int) -> Text { "{(time / 60).zero_pad(2)}:{(time % 60).zero_pad(2)}" }

expect read_time("7:05") == 425 and clock(425) == "07:05"
expect read_time(each("", "7", "7:5", "7:60", "48:00", "-1:00", "07:+5", ":05", "007:00")) is none

test "a time reads back as it's shown" (time: Time) { expect read_time(clock(time)) == time }
