// The spares who have been sent, and the trains that they took. A list of sendings is in the order
// in which they were sent. covers.stet says how these types relate to the others.
import ./covers { Cover, Relief }
import ./plan { Plan }
import ./roster { Role, Roster }
import ./sending_spec { is_sent, worker }

// A Cover once it has been sent: its spare, and the trains that they took then, in the order of the
// day.
pub data SentCover { spare: Size, trains: List<Size> } where trains.size > 0

pub fn SentCover.last(self) -> Size { @trains[@trains.size - 1] }

// A Relief once it has been sent. Its trains stay the same whatever is sent or taken back later.
pub data Sending { train: Size, driver: SentCover? = none, conductor: SentCover? = none }

// `plan` is as it was before the relief.
pub fn Sending.new(relief: Relief, plan: Plan) -> Sending {
  claim result.train == relief.train
  claim is_sent(result.driver, relief.driver, plan.rosters.drivers, relief.train)
  claim is_sent(result.conductor, relief.conductor, plan.rosters.conductors, relief.train)

  Sending {
    train: relief.train,
    driver: sent_cover(relief.driver, plan.rosters.drivers, relief.train),
    conductor: sent_cover(relief.conductor, plan.rosters.conductors, relief.train),
  }
}

fn sent_cover(proposed: Cover?, roster: Roster, first: Size) -> SentCover? {
  claim is_sent(result, proposed, roster, first)

  cover = try proposed
  trains = roster.duty_from(first).filter(train => train <= cover.last)
  SentCover { spare: cover.spare, trains }
}

pub fn Sending.of(self, role: Role) -> SentCover? {
  match role {
    :vehicle => none
    :driver => @driver
    :conductor => @conductor
  }
}

pub fn Sending.covers(self) -> List<(Role, SentCover)> {
  Role.all.filter_map(role => (role, try @of(role)))
}

// Goes through the sendings from the booked roster, and returns who works each train in the end.
// `on_cover` is given each cover in that role, and who worked each train just before it.
pub fn workers_after(
  sendings: [Sending],
  booked: Plan,
  role: Role,
  on_cover: fn(SentCover, [Size]),
) -> List<Size> {
  claim result.size == booked.rosters.of(role).jobs.size
  claim every train, job in booked.rosters.of(role).jobs {
    result[train] == worker(job.member, sendings, role, train)
  }

  roster = booked.rosters.of(role)
  var workers = roster.jobs.map(job => job.member)
  for done, sending in sendings {
    invariant every train, job in roster.jobs {
      workers[train] == worker(job.member, sendings[..done], role, train)
    }

    cover = sending.of(role) else continue
    on_cover(cover, workers)
    for train in cover.trains { workers[train] = cover.spare }
  }

  workers
}
