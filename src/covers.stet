// A spare's work, before it's sent. This is the place to start for the shapes that it takes.
//
// To the planner, a "cover" is one spare working some of one person's trains, and a "sending" is
// what she does with one Enter: a cover by one spare, or one by each of a whole crew. Each has a
// type for before it's sent, and one for after:
//
//                  A cover      A sending
//   Proposed       Cover        Relief       A first and a last train, on the day as it stands.
//   Sent           SentCover    Sending      The very trains that were taken, in sending.stet.
//
// An Offer (spares.stet) is a Relief with what it would save. The Sendings that stand say who works
// each train. Handovers (handover.stet) are worked out from them, to say who covers for whom.
import ./roster { Role }

// A spare takes over someone's trains, from the first train of its Relief up to `last`.
pub data Cover { spare: Size, last: Size }

// A spare driver, a spare conductor or both, each with a cover that begins with that train.
pub data Relief { train: Size, driver: Cover? = none, conductor: Cover? = none }

pub fn Relief.covers(self) -> List<(Role, Cover)> {
  var covers = List<(Role, Cover)>()
  if @driver is some(cover) { covers.push((:driver, cover)) }
  if @conductor is some(cover) { covers.push((:conductor, cover)) }
  covers
}

pub fn Relief.is_whole_crew(self) -> Bool { @driver is not none and @conductor is not none }
