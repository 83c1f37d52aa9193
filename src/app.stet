// Where the planner is in the day, and what she can do there. This knows nothing about the screen.
import ./day { Day }
import ./plan { Plan }

pub type App {
  // The screen copies the App for each key, so the day is shared.
  booked: Frozen<Day>,
  // The train whose departure she's looking at.
  pub readonly train: Size,
}

// Begins at the day's first departure.
pub fn App.new(take plan: Plan) -> App {
  booked = Day.new(plan)
  train = booked.order.first() else panic("a plan with no trains is refused as it's loaded")
  App { booked: Frozen.of(booked), train }
}

pub fn App.day(self) -> read Day { @booked.value }

// How many departures came before this one.
pub fn App.position(self) -> Size {
  @day().order.find(@train) else panic("every train is in the order")
}

pub fn App.go_to(edit self, position: Size) { @train = @day().order[position] }

pub fn App.step(edit self, by: Int) {
  position = @position() + by
  if 0 <= position < @day().order.size { @go_to(position) }
}

// Counts the trains that have left, up to and including this one.
pub fn App.minutes_lost_so_far(self) -> Int {
  @day().order[..=@position()].sum(train => @day().lateness(train))
}
