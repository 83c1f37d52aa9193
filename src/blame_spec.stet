// Where a late minute came from, in the words that the attribution is proved against. None of this
// is run. `earlier` has the shares of all the trains before the one in question.
import ./blame { Blame, Share }
import ./plan { Plan }
import ./roster { Role, works_both }

// The link leads to an earlier train that has a share with the same origin. With no link, the
// origin is this train, which comes after those in `earlier`.
pub spec fn leads_back(blame: Blame, earlier: [List<Share>]) -> Bool {
  match blame.link {
    some(link) => link < earlier.size
      and any share in earlier[link] { share.blame.origin == blame.origin }
    none => blame.origin.train == earlier.size
  }
}

// Nobody is blamed for a train that they never worked, and no delay for minutes on a train that it
// didn't strike, unless someone who was on both trains brought them.
pub spec fn is_fair(blame: Blame, plan: Plan, train: Int) -> Bool {
  booked = plan.trains.get(train) else return false
  match blame.cause {
    :delay(position) => position < booked.delays.size and is_own(blame, train, position)
    :member(role, need) => if blame.is_extra_break {
      // A wait for someone else can bring a break on.
      need is :rest(_)
        and if blame.link is some(link) {
          any carrier: Role { works_both(plan.rosters.of(carrier), link, train) }
        }
    } else if blame.link is some(link) {
      plan.rosters.of(role).jobs.get(train) is some(job) and job.previous == link
    } else {
      blame.origin.delay is none
    }
  }
}

// The minute was lost to the train's own delay at that position.
pub spec fn is_own(blame: Blame, train: Int, position: Size) -> Bool {
  blame.cause == :delay(position)
    and blame.origin.train == train
    and blame.origin.delay == position
    and blame.link is none
    and not blame.is_extra_break
}
