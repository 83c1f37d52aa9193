// Where the planner is in the day, and what she can do there. This knows nothing about the screen.
import ./comparison { Tally, compare }
import ./day { Day, Place, total_lateness }
import ./handover { Handover, handovers_in }
import ./offer_spec { is_sound, keeps_hours }
import ./plan { Plan }
import ./sending { Sending }
import ./sending_spec { are_true, is_made_by }
import ./spares { Choices, Offer, RuledOut, Search, Spares, send_in }
import ./take_back { TakeBack, take_backs, without }

// Between two looks at the keyboard, a search makes this many tries, divided by the day's size.
const search_slice = 500_000

// How things stood after one of her changes.
pub data Snapshot {
  // The first train of the sending that the change was about.
  train: Size,
  sendings: Frozen<List<Sending>>,
  handovers: Frozen<List<Handover>>,
  day: Frozen<Day>,
}

// What's open in front of the departures.
pub type Dialog =
  | offers(Scope, Frozen<List<Offer>>)
  | searching(Search)
  // There's one for each sending that stands.
  | take_backs(Frozen<List<TakeBack>>)
  | comparison(Frozen<List<Tally>>)

pub type Scope = this_train(List<RuledOut>) | whole_day

pub type App {
  // The screen copies the App for each key, so the days are shared.
  pub readonly booked: Frozen<Day>,
  pub readonly spares: Spares,
  // One for each sending or taking back that she hasn't undone.
  pub readonly snapshots: List<Snapshot> = [],
  // The train whose departure she's looking at.
  pub readonly train: Size,
  // The share of its lateness that she's tracing, unless it ran on time.
  pub readonly traced: Place?,
  // The places from which she followed links to get here.
  pub readonly trail: List<Place> = [],
  pub readonly dialog: Dialog? = none,
  // The selected row of the dialog's list.
  pub choice: Size = 0,
}
  // No spare ever arrives after signing off, whatever is sent or taken back.
  claim @spares.are_all_in(@booked.plan) and keeps_hours(@spares, @booked.value)
  claim every snapshot in @snapshots { keeps_hours(@spares, snapshot.day.value) }
  // Each train has the spare of the latest standing sending that took it, or its booked person.
  claim every snapshot in @snapshots {
    is_made_by(snapshot.sendings.value, @booked.plan, snapshot.day.plan)
  }
  // Whatever is on offer was worked out for the day as it stands.
  claim if @dialog is some(dialog) { is_current(dialog, @spares, @booked.value, @snapshots) }

spec fn latest(booked: Day, snapshots: [Snapshot]) -> Day {
  if snapshots.last() is some(snapshot) { snapshot.day.value } else { booked }
}

spec fn standing(snapshots: [Snapshot]) -> [Sending] {
  if snapshots.last() is some(snapshot) { snapshot.sendings.value } else { [] }
}

spec fn is_current(dialog: Dialog, spares: Spares, booked: Day, snapshots: [Snapshot]) -> Bool {
  day = latest(booked, snapshots)
  match dialog {
    :offers(_, offers) => every offer in offers.value { is_sound(offer, spares, day) }
    :searching(search) => every offer in search.found { is_sound(offer, spares, day) }
    :take_backs(listed) => are_true(listed.value, standing(snapshots), booked.plan, spares, day)
    :comparison(_) => true
  }
}

// Begins at the day's first departure.
pub fn App.new(take plan: Plan) -> App {
  booked = Day.new(plan)
  train = booked.order.first() else panic("a plan with no trains is refused as it's loaded")
  traced = booked.main_share(train)
  spares = Spares.new(booked.plan)
  App { booked: Frozen.of(booked), spares, train, traced }
}

// The day with all the spares that have been sent in.
pub fn App.day(self) -> read Day {
  if @snapshots.is_empty() { @booked.value } else { @snapshots[@snapshots.size - 1].day.value }
}

// How many departures came before this one.
pub fn App.position(self) -> Size {
  @day().order.find(@train) else panic("every train is in the order")
}

pub fn App.go_to(edit self, position: Size) { @select(@day().order[position]) }

fn App.select(edit self, train: Size) {
  @train = train
  @traced = @day().main_share(train)
  @trail.clear()
}

pub fn App.step(edit self, by: Int) {
  position = @position() + by
  if 0 <= position < @day().order.size { @go_to(position) }
}

// Counts the trains that have left, up to and including this one.
pub fn App.minutes_lost_so_far(self) -> Int {
  @day().order[..=@position()].sum(train => @day().lateness(train))
}

pub fn App.trace_next_share(edit self) {
  place = @traced else return
  @traced = Place { ..place, share: (place.share + 1) % @day().shares[@train].size }
}

pub fn App.can_follow_link(self) -> Bool {
  @traced is some(place) and @day().blame_at(place).link is not none
}

// Goes to the train that passed the traced minutes on.
pub fn App.follow_link(edit self) {
  place = @traced else return
  source = @day().source(place) else return
  @trail.push(place)
  (@train, @traced) = (source.train, source)
}

pub fn App.follow_to_origin(edit self) {
  while @can_follow_link() { @follow_link() }
}

pub fn App.retrace(edit self) {
  place = @trail.pop() else return
  (@train, @traced) = (place.train, place)
}

// The trains that the traced minutes passed through, including those on the trail.
pub fn App.traced_trains(self) -> Set<Size> {
  place = @traced else return Set()
  Set.of((@day().chain(place) + @trail).map(step => step.train))
}

// The sendings that stand.
pub fn App.sendings(self) -> [Sending] {
  if @snapshots.is_empty() { [] } else { @snapshots[@snapshots.size - 1].sendings.value }
}

pub fn App.handovers(self) -> [Handover] {
  if @snapshots.is_empty() { [] } else { @snapshots[@snapshots.size - 1].handovers.value }
}

pub fn App.open_offers(edit self) {
  Choices { offers, ruled_out } = @spares.choices_for(@day(), @train)
  @open(:offers(:this_train(ruled_out), Frozen.of(offers)))
}

pub fn App.start_search(edit self) {
  @open(:searching(Search.new()))
  @continue_search()
}

pub fn App.continue_search(edit self) {
  some(:searching(so_far)) = @dialog else return
  var search = so_far
  match search.advance(@spares, @day(), search_slice.ceil_div(@day().trips.size)) {
    some(offers) => @open(:offers(:whole_day, Frozen.of(offers)))
    none => @open(:searching(search))
  }
}

pub fn App.open_comparison(edit self) {
  @open(:comparison(Frozen.of(compare(@booked.value, @day()))))
}

pub fn App.open_take_backs(edit self) {
  @open(:take_backs(Frozen.of(take_backs(@booked.plan, @spares, @sendings(), @day()))))
  @choice = max(@sendings().size - 1, 0)
}

fn App.open(edit self, take dialog: Dialog) {
  proved require is_current(dialog, @spares, @booked.value, @snapshots)

  (@dialog, @choice) = (dialog, 0)
}

pub fn App.close_dialog(edit self) { @dialog = none }

// Sends in the spares of the selected offer, and goes to the train that they take over.
pub fn App.accept_offer(edit self) {
  // The days so far are kept as they were, so taking the spares back restores them.
  claim @booked == old @booked and (old @snapshots).is_prefix_of(@snapshots)
  claim @snapshots.size <= (old @snapshots).size + 1

  // The day loses just as many fewer minutes as the offer said.
  claim if (old @dialog) is some(:offers(_, listed)) and listed.get(old @choice) is some(chosen) {
    total_lateness(latest(@booked.value, @snapshots))
      == total_lateness(latest(@booked.value, old @snapshots)) - chosen.saves
  }

  some(:offers(_, offers)) = @dialog else return
  offer = offers.get(@choice) else return
  relief = offer.relief
  sending = Sending.new(relief, @day().plan)
  day = send_in(@day(), relief)

  // Before the first sending, this is the booked plan itself.
  prove is_made_by(standing(@snapshots), @booked.plan, latest(@booked.value, @snapshots).plan)
  @change_to(@sendings() + [sending], Frozen.of(day), relief.train)
}

// Takes back the selected sending if that's allowed, and goes to its first train.
pub fn App.accept_take_back(edit self) {
  claim @booked == old @booked
  claim if (old @dialog) is some(:take_backs(shown))
      and shown.get(old @choice) is some(:allowed(saves, _)) {
    // The day loses just as many fewer minutes as was shown, and only that sending has gone.
    total_lateness(latest(@booked.value, @snapshots))
        == total_lateness(latest(@booked.value, old @snapshots)) - saves
      and standing(@snapshots)
        == standing(old @snapshots)[..old @choice] + standing(old @snapshots)[(old @choice) + 1..]
      // One undo restores the days and the sendings as they were.
      and @snapshots.size == (old @snapshots).size + 1
      and (old @snapshots).is_prefix_of(@snapshots)
  } else {
    @snapshots == old @snapshots
  }

  some(:take_backs(listed)) = @dialog else return
  some(:allowed(_, day)) = listed.get(@choice) else return
  @change_to(without(@sendings(), @choice), day, @sendings()[@choice].train)
}

fn App.change_to(edit self, take sendings: List<Sending>, take day: Frozen<Day>, train: Size) {
  proved require keeps_hours(@spares, day.value) and is_made_by(sendings, @booked.plan, day.plan)

  handovers = Frozen.of(handovers_in(sendings, @booked.plan))
  @close_dialog()
  @snapshots.push(Snapshot { train, sendings: Frozen.of(sendings), handovers, day })
  @select(train)
}

pub fn App.undo(edit self) {
  claim @booked == old @booked
    and @snapshots == (old @snapshots)[..max((old @snapshots).size - 1, 0)]

  @close_dialog()
  snapshot = @snapshots.pop() else return
  @select(snapshot.train)
}

pub fn App.minutes_saved(self) -> Int { @booked.minutes_lost() - @day().minutes_lost() }
