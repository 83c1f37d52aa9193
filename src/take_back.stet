// What would come of taking one sending back, and keeping the rest.
import ./day { Day }
import ./plan { Plan }
import ./roster { Clash, Role, Roster }
import ./sending { Sending, workers_after }
import ./sending_spec { are_true, is_true, is_worked_by }
import ./spares { Person, Spares }

pub type TakeBack =
  // The minutes that it would save, which are negative for a cost, and the day that it would leave.
  | allowed(Int, Frozen<Day>)
  // Someone's trains would no longer join up.
  | clash(Misfit)
  // These spares would arrive after signing off.
  | over_hours(List<Person>)

pub data Misfit { role: Role, clash: Clash }

pub fn without(sendings: [Sending], at: Size) -> List<Sending> {
  sendings[..at] + sendings[at + 1..]
}

// Returns one for each of the sendings that `day` has.
pub fn take_backs(booked: Plan, spares: Spares, sendings: [Sending], day: Day) -> List<TakeBack> {
  claim are_true(result, sendings, booked, spares, day)

  List.filled_by(sendings.size, at => try_keeping(without(sendings, at), booked, spares, day))
}

fn try_keeping(kept: [Sending], booked: Plan, spares: Spares, day: Day) -> TakeBack {
  claim is_true(result, kept, booked, spares, day)

  drivers = roster_with(kept, booked, :driver) catch Clash(clash) {
    return :clash(Misfit { role: :driver, clash })
  }

  conductors = roster_with(kept, booked, :conductor) catch Clash(clash) {
    return :clash(Misfit { role: :conductor, clash })
  }

  after = Day.new(booked.with_crews(drivers, conductors))
  late = spares.over_hours(after.plan.rosters.drivers, after.plan.rosters.conductors, after.trips)
  if not late.is_empty() { return :over_hours(late) }
  :allowed(day.minutes_lost() - after.minutes_lost(), Frozen.of(after))
}

// Fails unless everyone's trains join up in the end. They needn't after each sending.
fn roster_with(sendings: [Sending], booked: Plan, role: Role) -> Roster {
  claim if succeeds { is_worked_by(sendings, booked, role, result) }

  roster = booked.rosters.of(role)
  workers = workers_after(sendings, booked, role, (_, _) => {})
  Roster.new(booked.trains.value, roster.members, roster.rules, workers)
}
