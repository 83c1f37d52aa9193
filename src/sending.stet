// The spares who have been sent, and the trains that they took. A list of sendings is in the order
// in which they were sent.
import ./plan { Plan, Relief }
import ./roster { Cover, Role, Roster }
import ./sending_spec { is_posted }

// A spare, and the trains that they took when they were sent, in the order of the day.
pub data Posting { spare: Size, trains: List<Size> } where trains.size > 0

pub fn Posting.last(self) -> Size { @trains[@trains.size - 1] }

// A relief that has been made. Its trains stay the same whatever is sent or taken back later.
pub data Sending { train: Size, driver: Posting? = none, conductor: Posting? = none }

// `plan` is as it was before the relief.
pub fn Sending.new(relief: Relief, plan: Plan) -> Sending {
  claim result.train == relief.train
  claim is_posted(result.driver, relief.driver, plan.rosters.drivers, relief.train)
  claim is_posted(result.conductor, relief.conductor, plan.rosters.conductors, relief.train)

  Sending {
    train: relief.train,
    driver: posting_for(relief.driver, plan.rosters.drivers, relief.train),
    conductor: posting_for(relief.conductor, plan.rosters.conductors, relief.train),
  }
}

fn posting_for(sent: Cover?, roster: Roster, first: Size) -> Posting? {
  claim is_posted(result, sent, roster, first)

  cover = try sent
  trains = roster.duty_from(first).filter(train => train <= cover.last)
  Posting { spare: cover.spare, trains }
}

pub fn Sending.of(self, role: Role) -> Posting? {
  match role {
    :vehicle => none
    :driver => @driver
    :conductor => @conductor
  }
}

pub fn Sending.postings(self) -> List<(Role, Posting)> {
  Role.all.filter_map(role => (role, try @of(role)))
}
