// Where the planner is in the day, and what she can do there. This knows nothing about the screen.
import ./day { Day, Place }
import ./plan { Plan }

pub type App {
  // The screen copies the App for each key, so the day is shared.
  booked: Frozen<Day>,
  // The train whose departure she's looking at.
  pub readonly train: Size,
  // The share of its lateness that she's tracing, unless it ran on time.
  pub readonly traced: Place?,
  // The places from which she followed links to get here.
  pub readonly trail: List<Place> = [],
}

// Begins at the day's first departure.
pub fn App.new(take plan: Plan) -> App {
  booked = Day.new(plan)
  train = booked.order.first() else panic("a plan with no trains is refused as it's loaded")
  traced = booked.main_share(train)
  App { booked: Frozen.of(booked), train, traced }
}

pub fn App.day(self) -> read Day { @booked.value }

// How many departures came before this one.
pub fn App.position(self) -> Size {
  @day().order.find(@train) else panic("every train is in the order")
}

pub fn App.go_to(edit self, position: Size) { @select(@day().order[position]) }

fn App.select(edit self, train: Size) {
  @train = train
  @traced = @day().main_share(train)
  @trail.clear()
}

pub fn App.step(edit self, by: Int) {
  position = @position() + by
  if 0 <= position < @day().order.size { @go_to(position) }
}

// Counts the trains that have left, up to and including this one.
pub fn App.minutes_lost_so_far(self) -> Int {
  @day().order[..=@position()].sum(train => @day().lateness(train))
}

pub fn App.trace_next_share(edit self) {
  place = @traced else return
  @traced = Place { ..place, share: (place.share + 1) % @day().shares[@train].size }
}

pub fn App.can_follow_link(self) -> Bool {
  @traced is some(place) and @day().blame_at(place).link is not none
}

// Goes to the train that passed the traced minutes on.
pub fn App.follow_link(edit self) {
  place = @traced else return
  source = @day().source(place) else return
  @trail.push(place)
  (@train, @traced) = (source.train, source)
}

pub fn App.follow_to_origin(edit self) {
  while @can_follow_link() { @follow_link() }
}

pub fn App.retrace(edit self) {
  place = @trail.pop() else return
  (@train, @traced) = (place.train, place)
}

// The trains that the traced minutes passed through, including those on the trail.
pub fn App.traced_trains(self) -> Set<Size> {
  place = @traced else return Set()
  Set.of((@day().chain(place) + @trail).map(step => step.train))
}
