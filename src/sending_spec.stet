// Who works each train once spares have been sent, in the words that app and take_back are proved
// against. None of this is run.
import ./covers { Cover }
import ./day { Day, total_lateness }
import ./offer_spec { keeps_hours }
import ./plan { Plan }
import ./roster { Role, Roster, is_reworked }
import ./sending { Sending, SentCover }
import ./spares { Spares }
import ./take_back { TakeBack }

// The spare who took the train in that role by this sending, if one did.
pub spec fn taker(sending: Sending, role: Role, train: Size) -> Size? {
  if role is :vehicle { return none }
  sent = (if role is :driver { sending.driver } else { sending.conductor }) else return none
  if sent.trains.has(train) { sent.spare } else { none }
}

// The spare of the latest sending that took the train, or else its booked member.
pub spec fn worker(booked: Size, sendings: [Sending], role: Role, train: Size) -> Size {
  latest = sendings.last() else return booked
  taker(latest, role, train) else worker(booked, sendings[..sendings.size - 1], role, train)
}

pub spec fn is_worked_by(sendings: [Sending], booked: Plan, role: Role, roster: Roster) -> Bool {
  before = booked.rosters.of(role)
  is_reworked(booked.trains.value, before, roster)
    and before.jobs.size == roster.jobs.size
    and every train, job in before.jobs {
      roster.jobs[train].member == worker(job.member, sendings, role, train)
    }
}

// The plan is the booked one with these sendings, and nothing else changed.
pub spec fn is_made_by(sendings: [Sending], booked: Plan, plan: Plan) -> Bool {
  opaque

  plan.trains == booked.trains
    and plan.rosters.vehicles == booked.rosters.vehicles
    and is_worked_by(sendings, booked, :driver, plan.rosters.drivers)
    and is_worked_by(sendings, booked, :conductor, plan.rosters.conductors)
}

// The sent cover has the cover's spare, and just the trains that the cover takes in this roster.
pub spec fn is_sent(made: SentCover?, proposed: Cover?, roster: Roster, first: Int) -> Bool {
  cover = proposed else return made is none
  sent = made else return false
  sent.spare == cover.spare and 0 <= first < roster.jobs.size and every train, job in roster.jobs {
    sent.trains.has(train)
      == (first <= train <= cover.last and job.member == roster.jobs[first].member)
  }
}

// If it's allowed, it leaves the day of the sendings that are kept. Its saving is what that takes
// off `day`, and no spare arrives after signing off.
pub spec fn is_true(
  take_back: TakeBack,
  kept: [Sending],
  booked: Plan,
  spares: Spares,
  day: Day,
) -> Bool {
  if take_back is :allowed(saves, after) {
    is_made_by(kept, booked, after.plan)
      and saves == total_lateness(day) - total_lateness(after.value)
      and keeps_hours(spares, after.value)
  }
}

pub spec fn are_true(
  listed: [TakeBack],
  sendings: [Sending],
  booked: Plan,
  spares: Spares,
  day: Day,
) -> Bool {
  listed.size == sendings.size and every at, take_back in listed {
    is_true(take_back, sendings[..at] + sendings[at + 1..], booked, spares, day)
  }
}

// Taking a sending back changes nobody on a train that it didn't take.
pub proof fn others_keep_their_trains(
  booked: Size,
  sendings: [Sending],
  at: Int,
  role: Role,
  train: Size,
) {
  require 0 <= at < sendings.size and taker(sendings[at], role, train) is none
  claim worker(booked, sendings[..at] + sendings[at + 1..], role, train)
    == worker(booked, sendings, role, train)
  decreases sendings.size

  if at < sendings.size - 1 {
    earlier = sendings[..sendings.size - 1]
    others_keep_their_trains(booked, earlier, at, role, train)
  }
}
