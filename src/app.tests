import random
import ./covers { Relief }
import ./drawn { Railway, Worker, position_of, railways }
import ./handover { find_cover, is_resumed }
import ./load { load }
import ./model {
  Bid, Stint, bids_for, duty_from, expect_as_modeled, hours_in_the_way, joins_up, keeping,
  kept_late, minutes_lost, minutes_of, relieved,
}
import ./roster { Role }
import ./spares { Person }
import ./sketch { cover, plan_of, round_trip }

fn offers(app: App) -> List<Offer> {
  some(:offers(_, listed)) = app.dialog else panic("no offers are open")
  listed.value
}

fn send(edit app: App, relief: Relief) {
  app.select(relief.train)
  app.open_offers()
  app.choice = offers(app).find_where(offer => offer.relief == relief) else panic("it's offered")
  app.accept_offer()
}

// The spare drivers who are offered for the departure.
fn drivers_offered(take app: App) -> List<Size> {
  app.open_offers()
  offers(app).filter_map(offer => offer.relief.driver?.spare)
}

test "a spare who loses all their trains to another stands by again" {
  var app = App.new(plan_of([round_trip((0, 40), (0, 0, 0))]))
  send(edit app, Relief { train: 0, driver: cover(1, last: 0) })
  send(edit app, Relief { train: 0, driver: cover(2, last: 0) })
  expect drivers_offered(app) == [1, 3, 4]
  app.undo()
  expect drivers_offered(app) == [2, 3, 4]
}

// The planner at work on a drawn day, beside what the model takes that day to be.
type Desk {
  app: App,
  booked: Railway,
  railway: Railway,
  spares: List<Worker>,
  sent: List<List<Stint>> = [],
}

fn Desk.new(railway: Railway, order: Int) -> Desk {
  files = railway.files(order)
  spares = railway.workers
    .filter(worker => not railway.runs.any(run => run.team.has(worker.name)))
    .sorted_by(worker => files.crew.find_bytes("\n{worker.name},") else panic("they're listed"))
  Desk { app: App.new(load(files)), booked: railway, railway, spares }
}

// The model's position for the plan's train.
fn Desk.run_of(self, train: Size) -> Size {
  @railway.runs.find_where(run => run.name == @app.day().plan.trains[train].name)
    else panic("it's booked")
}

// The relief, in the model's terms.
fn Desk.stints(self, relief: Relief) -> List<Stint> {
  relief.covers().map(((role, taken)) => {
    name = @app.day().plan.rosters.of(role).members[taken.spare].name
    duty = duty_from(@railway, @run_of(relief.train), role)
    Stint { spare: @railway.worker(name), trains: duty.filter(at => at <= @run_of(taken.last)) }
  })
}

// The open offers, in the model's terms.
fn Desk.bids(self) -> List<Bid> {
  offers(@app).map(offer => Bid {
    stints: @stints(offer.relief),
    saves: offer.saves,
    arrivals: offer.arrivals,
  })
}

// Goes to any departure, and accepts any of its offers. Returns none if there's nobody there.
fn Desk.send_any(edit self, edit rng: random.Rng) -> Relief? {
  @app.go_to(rng.below(@railway.runs.size))
  @app.open_offers()
  relief = (try rng.choice(offers(@app))).relief
  stints = @stints(relief)
  send(edit @app, relief)
  @railway = relieved(@railway, stints)
  @sent.push(stints)
  relief
}

// The model's day with all the sendings but that one.
fn Desk.railway_without(self, at: Size) -> Railway {
  keeping(@booked, @sent[..at] + @sent[at + 1..])
}

// Presses Enter on any row of t. Returns whether that sending was taken back.
fn Desk.take_back_any(edit self, edit rng: random.Rng) -> Bool {
  if @sent.is_empty() { return false }
  at = rng.below(@sent.size)
  @app.open_take_backs()
  @app.choice = at
  @app.accept_take_back()
  if @app.dialog is not none { return false }
  @railway = @railway_without(at)
  _ = @sent.remove(at)
  true
}

// The app has the model's crews and times, and nobody is where or when they can't be.
fn Desk.expect_in_step(self) {
  day = @app.day()
  expect_as_modeled(day, @railway)
  expect @railway.workers.all(worker => joins_up(@railway, worker))
  expect kept_late(@railway, @spares).is_empty()
  for run in @railway.runs {
    train = position_of(day.plan, run.name)
    expect Role.all.map(role => day.plan.rosters.of(role).member_on(train).name) == run.team
  }
}

test "drivers, conductors and whole crews, one after another, give the model's day" (seed: u64) {
  var rng = random.new(seed)
  for order, railway in railways(seed, 5) {
    var desk = Desk.new(railway, order)
    for _ in 0..5 {
      if desk.send_any(edit rng) is not none { desk.expect_in_step() }
    }
  }
}

test "no spare changes a train that was due before, and each undo restores the day" (seed: u64) {
  var rng = random.new(seed)
  for order, railway in railways(seed) {
    var desk = Desk.new(railway, order), past = List<Day>()
    for _ in 0..8 {
      before = copy desk.app.day()
      relief = desk.send_any(edit rng) else continue
      after = desk.app.day()
      for position, train in before.plan.trains.value {
        if train.departs < before.plan.trains[relief.train].departs {
          expect after.trips[position] == before.trips[position]
          expect after.shares[position] == before.shares[position]
        }
      }

      past.push(before)
    }

    for day in reverse past {
      desk.app.undo()
      now = desk.app.day()
      expect now.plan.rosters == day.plan.rosters
      expect now.trips == day.trips and now.shares == day.shares and now.order == day.order
    }

    expect desk.app.snapshots.is_empty()
  }
}

// A drawn day, on which spares have been sent in up to four times already, and one may have been
// taken back.
fn desk_under_way(railway: Railway, order: Int, edit rng: random.Rng) -> Desk {
  var desk = Desk.new(railway, order)
  for _ in 0..rng.below(5) { _ = desk.send_any(edit rng) }
  if rng.chance(0.3) { _ = desk.take_back_any(edit rng) }
  desk
}

test "s lists the model's offers, in its order, and each saves what it says" (seed: u64) {
  var rng = random.new(seed)
  for order, railway in railways(seed, 3) {
    var desk = desk_under_way(railway, order, edit rng)
    desk.app.go_to(rng.below(railway.runs.size))
    desk.app.open_offers()
    expect desk.bids() == bids_for(desk.railway, desk.spares, desk.run_of(desk.app.train))
  }
}

fn Desk.name_of(self, person: Person) -> Text {
  @app.day().plan.rosters.of(person.role).members[person.member].name
}

test "s says whose hours leave a spare with no offer" (seed: u64) {
  var rng = random.new(seed)
  for order, railway in railways(seed, 3) {
    var desk = desk_under_way(railway, order, edit rng)
    desk.app.go_to(rng.below(railway.runs.size))
    desk.app.open_offers()
    some(:offers(:this_train(ruled_out), _)) = desk.app.dialog else panic("it was opened")
    named = Map.of(ruled_out, each => {
      (desk.name_of(each.spare), Set.of(each.hours_of.map(person => desk.name_of(person))))
    })

    expect named == hours_in_the_way(desk.railway, desk.spares, desk.run_of(desk.app.train))
  }
}

test "the comparison and the heading show the minutes that the model loses" (seed: u64) {
  var rng = random.new(seed)
  for order, railway in railways(seed, 3) {
    var desk = desk_under_way(railway, order, edit rng)
    (before, after) = (minutes_lost(railway), minutes_lost(desk.railway))
    expect desk.app.minutes_saved() == before - after
    desk.app.open_comparison()
    some(:comparison(tallies)) = desk.app.dialog else panic("it was opened")
    expect (tallies.sum(each => each.before), tallies.sum(each => each.after)) == (before, after)
    expect Set.of(tallies.map(tally => tally.origin)).size == tallies.size
    for tally in tallies.value {
      expect tally.before == desk.app.booked.shares.sum(shares => minutes_of(shares, tally.origin))
      expect tally.after == desk.app.day().shares.sum(shares => minutes_of(shares, tally.origin))
    }
  }
}

test "w lists each departure's first offer if it saves time, with the best first" (seed: u64) {
  var rng = random.new(seed)
  for order, railway in railways(seed, 2) {
    var desk = desk_under_way(railway, order, edit rng), firsts = List<Bid>()
    for train in 0..railway.runs.size {
      firsts.extend(bids_for(desk.railway, desk.spares, desk.run_of(train)).first_items(1))
    }

    desk.app.start_search()
    expect desk.bids() == firsts.filter(bid => bid.saves > 0).sorted_by(bid => bid.rank())
  }
}

// A drawn day after a dozen tries at sending a spare or taking one back.
fn busy_desk(railway: Railway, order: Int, edit rng: random.Rng) -> Desk {
  var desk = Desk.new(railway, order)
  for _ in 0..12 {
    if rng.chance(0.8) { _ = desk.send_any(edit rng) } else { _ = desk.take_back_any(edit rng) }
  }

  desk
}

fn listed_by_t(take app: App) -> List<TakeBack> {
  app.open_take_backs()
  some(:take_backs(listed)) = app.dialog else panic("it was opened")
  listed.value
}

test "t has the model's cost for each sending, and only refuses what breaks a rule" (seed: u64) {
  var rng = random.new(seed)
  for order, railway in railways(seed, 5) {
    desk = busy_desk(railway, order, edit rng)
    listed = listed_by_t(desk.app)
    expect listed.size == desk.sent.size
    for at, take_back in listed {
      after = desk.railway_without(at)
      stranded =
        after.workers.filter(worker => not joins_up(after, worker)).map(worker => copy worker.name)
      match take_back {
        :allowed(saves, _) => {
          expect stranded.is_empty() and kept_late(after, desk.spares).is_empty()
          expect saves == minutes_lost(desk.railway) - minutes_lost(after)
        }
        :clash(misfit) => {
          expect stranded.has(desk.name_of(Person {
            role: misfit.role,
            member: misfit.clash.member,
          }))
        }
        :over_hours(people) => {
          expect stranded.is_empty() and not people.is_empty()
          expect Set.of(people.map(person => desk.name_of(person)))
            == Set.of(kept_late(after, desk.spares))
        }
      }
    }
  }
}

test "the drawn days have sendings that can be taken back, and each kind that can't" {
  var rng = random.new(0), kinds = Set<Text>()
  for order, railway in railways(0, 300) {
    for take_back in listed_by_t(busy_desk(railway, order, edit rng).app) {
      kinds.add(match take_back {
        :allowed(saves, _) => "{saves.sign()}"
        :clash(misfit) => "{misfit.role.name} {misfit.clash.reason is :still_on(_)}"
        :over_hours(people) => people[0].role.name
      })
    }
  }

  // A cost, a saving and neither, and for each role, two kinds of clash and hours.
  expect kinds.size == 3 + 2 * 3
}

fn is_restored(app: App, before: App) -> Bool {
  (now, was) = (app.day(), before.day())
  now.plan.rosters == was.plan.rosters
    and (now.trips == was.trips and now.shares == was.shares and now.order == was.order)
    and (app.sendings() == before.sendings() and app.handovers() == before.handovers())
}

test "sendings and takings back in any order give the model's day, and u undoes each" (seed: u64) {
  var rng = random.new(seed)
  for order, railway in railways(seed, 3) {
    var desk = Desk.new(railway, order), past = List<App>()
    for _ in 0..12 {
      before = copy desk.app
      has_changed = if rng.chance(0.7) {
        desk.send_any(edit rng) is not none
      } else {
        desk.take_back_any(edit rng)
      }

      if has_changed {
        desk.expect_in_step()
        past.push(before)
      } else {
        expect is_restored(desk.app, before)
      }
    }

    for before in reverse past {
      desk.app.undo()
      expect is_restored(desk.app, before)
    }

    expect desk.app.snapshots.is_empty()
  }
}

// Whoever last had the train before its present worker, going by the sendings that stand.
fn Desk.relieved_on(self, at: Size, role: Role) -> Text? {
  workers = List.filled_by(
    @sent.size + 1,
    count => copy keeping(@booked, @sent[..count]).runs[at].worker(role),
  )
  copy try workers.last_where(name => name != @railway.runs[at].worker(role))
}

test "whatever is taken back, it's known who covers for whom, and who takes their duty back" (
  seed: u64,
) {
  var rng = random.new(seed)
  for order, railway in railways(seed, 3) {
    desk = busy_desk(railway, order, edit rng)
    (plan, handovers) = (desk.app.day().plan, desk.app.handovers())
    for at, run in railway.runs {
      train = position_of(plan, run.name)
      for role in Role.all {
        relieved = find_cover(handovers, role, train)
          .map(found => desk.name_of(Person { role, member: handovers[found].relieved }))
        expect relieved == desk.relieved_on(at, role)
        if relieved is not none { continue }

        // A booked person is back just if a spare has their train before this one.
        last = railway.runs[..at].find_last_where(each => each.worker(role) == run.worker(role))
        expect is_resumed(handovers, plan, role, train)
          == (last is some(before) and desk.relieved_on(before, role) is not none)
      }
    }
  }
}
