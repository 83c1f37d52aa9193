// A plan together with how it turned out.
import ./blame { Blame, Origin, Share, attribute }
import ./blame_spec { explain_trip, is_fair, leads_back, never_grows }
import ./extra_break_spec { trace_breaks }
import ./plan { Plan }
import ./replay { Trip, member_holds, replay }
import ./replay_spec { is_by_the_rules, waits_in_turn }
import ./roster { Role }
import ./tight_spec { is_fair_break, is_fair_to_plan }

pub type Day {
  pub readonly plan: Plan,
  pub readonly trips: List<Trip>,
  pub readonly shares: List<List<Share>>,
  // The trains in the order in which they really left.
  pub readonly order: List<Size>,
}
  claim @trips.size == @plan.trains.size and @shares.size == @trips.size
  // Every late minute is in exactly one share.
  claim every train, shares in @shares {
    shares.sum(share => share.minutes) == @trips[train].arrives - @plan.trains[train].arrives
  }
  claim every train, shares in @shares {
    every share in shares {
      leads_back(share.blame, @shares[..train]) and is_fair(share.blame, @plan, train)
    }
  }
  claim every train, trip in @trips { is_by_the_rules(@plan, @trips[..train], trip) }
  claim every train, trip in @trips { waits_in_turn(@plan, @trips[..train], trip) }
  claim every train, shares in @shares { explain_trip(shares, @plan, @trips, @shares[..train]) }
  claim every train, shares in @shares { trace_breaks(shares, @plan, @trips, @shares[..train]) }
  claim every train, shares in @shares {
    never_grows(shares, @trips[train].waits, @plan, @shares[..train])
  }
  // A train's own plan isn't blamed for a break that lateness made due.
  claim every train, shares in @shares {
    every share in shares { is_fair_to_plan(share.blame, train, @plan, @trips) }
  }
  claim every train, shares in @shares {
    every at, share in shares { is_fair_break(share.blame, shares[..at], train, @plan) }
  }

pub fn Day.new(take plan: Plan) -> Day {
  claim result.plan == plan and result.trips == replay(plan)

  trips = replay(plan)
  shares = attribute(plan, trips)
  var order = List.filled_by(trips.size, train => Size(train))
  order.sort_by_int(train => trips[train].departs)
  Day { plan, trips, shares, order }
}

// How late the train arrived.
pub fn Day.lateness(self, train: Size) -> Int {
  @trips[train].arrives - @plan.trains[train].arrives
}

pub fn Day.minutes_waited_for(self, train: Size, role: Role) -> Int {
  @trips[train].waits.sum(wait => {
    if wait.cause is :member(whose, _) and whose == role { wait.until - wait.from } else { 0 }
  })
}

// Whether the member wasn't ready in some minute that the train was late leaving, whoever was
// charged with that minute.
pub fn Day.was_unready(self, position: Size, role: Role) -> Bool {
  train = @plan.trains[position]
  member_holds(train, role, @plan.rosters.of(role), @trips[..position])
    .any(hold => max(hold.from, train.departs) < min(hold.until, @trips[position].departs))
}

pub spec fn total_lateness(day: Day) -> Int {
  day.trips.sum(trip => trip.arrives) - day.plan.trains.sum(train => train.arrives)
}

pub fn Day.minutes_lost(self) -> Int {
  claim result == @shares.sum(shares => shares.sum(share => share.minutes))
  claim result == total_lateness(self)

  var total = 0
  for train in 0..@trips.size { total += @lateness(train) }

  total
}

pub fn Day.minutes_by_origin(self) -> Map<Origin, Int> {
  claim result.values().sum() == @minutes_lost()

  var totals = Map<Origin, Int>()
  for train, shares in @shares {
    invariant totals.values().sum()
      == @shares[..train].sum(done => done.sum(share => share.minutes))

    spec before = totals.values().sum()
    for at, share in shares {
      invariant totals.values().sum() == before + shares[..at].sum(done => done.minutes)

      totals.get_or_insert(share.blame.origin, 0) += share.minutes
    }
  }

  totals
}

// A share, by its train and its position among that train's shares.
pub data Place { train: Size, share: Size }

pub fn Day.blame_at(self, place: Place) -> Blame { @shares[place.train][place.share].blame }

// Returns the train's largest share, or the first of those that tie.
pub fn Day.main_share(self, train: Size) -> Place? {
  Place { train, share: try @shares[train].find_min_by(share => -share.minutes) }
}

// Returns the share of an earlier train that passed these minutes on.
pub fn Day.source(self, place: Place) -> Place? {
  blame = @blame_at(place)
  train = try blame.link
  share = @shares[train].find_last_where(share => share.blame.origin == blame.origin)
    else panic("a link leads to a share with the same origin")
  Place { train, share }
}

// Returns the shares that the minutes came through, from where they began to `place`.
pub fn Day.chain(self, place: Place) -> List<Place> {
  var chain: List<Place> = [place]
  while @source(chain[chain.size - 1]) is some(earlier) { chain.push(earlier) }
  chain.reversed()
}
