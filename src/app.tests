import random
import ./blame { Origin }
import ./drawn { Railway, Worker, position_of, railways }
import ./load { load }
import ./model { expect_as_modeled, first_choice, minutes_lost, relieved, saving }
import ./roster { Role }
import ./sketch { cover, plan_of, round_trip }

fn offers(app: App) -> List<Offer> {
  some(:offers(_, listed)) = app.dialog else panic("no offers are open")
  listed.value
}

fn send(edit app: App, relief: Relief) {
  app.select(relief.train)
  app.open_offers()
  app.choice = offers(app).find_where(offer => offer.relief == relief) else panic("it's offered")
  app.accept_offer()
}

test "a spare who's relieved at their first train is stood down like anyone else" {
  var app = App.new(plan_of([round_trip((0, 40), (0, 0, 0))]))
  send(edit app, Relief { train: 0, driver: cover(1, last: 0) })
  send(edit app, Relief { train: 0, driver: cover(2, last: 0) })
  expect app.spares().drivers == [3, 4]
  app.undo_relief()
  expect app.spares().drivers == [2, 3, 4]
}

// The planner at work on a drawn day, beside what the model takes that day to be.
type Desk { app: App, railway: Railway, standing_by: List<Worker> }

fn Desk.new(railway: Railway, order: Int) -> Desk {
  standing_by =
    railway.workers.filter(worker => not railway.runs.any(run => run.team.has(worker.name)))
  Desk { app: App.new(load(railway.files(order))), railway, standing_by }
}

// Returns the model's position for the relief's train, and the people who are sent.
fn Desk.named(self, relief: Relief) -> (Size, List<Worker>) {
  plan = @app.day().plan
  train = @railway.runs.find_where(run => run.name == plan.trains[relief.train].name)
    else panic("it's booked")
  var names = List<Text>()
  if relief.driver?.spare is some(spare) { names.push(plan.rosters.drivers.members[spare].name) }
  if relief.conductor?.spare is some(spare) {
    names.push(plan.rosters.conductors.members[spare].name)
  }

  (train, names.map(name => copy @railway.worker(name)))
}

// Goes to any departure, and accepts any of its offers. Returns none if there's nobody there.
fn Desk.send_any(edit self, edit rng: random.Rng) -> Relief? {
  @app.go_to(rng.below(@railway.runs.size))
  @app.open_offers()
  relief = (try rng.choice(offers(@app))).relief
  (train, spares) = @named(relief)
  send(edit @app, relief)
  @railway = relieved(@railway, train, spares)
  @standing_by.retain(worker => not spares.has(worker))
  relief
}

test "drivers, conductors and whole crews, one after another, give the model's day" (seed: u64) {
  var rng = random.new(seed)
  for order, railway in railways(seed, 5) {
    var desk = Desk.new(railway, order)
    for _ in 0..5 {
      if desk.send_any(edit rng) is none { continue }
      day = desk.app.day()
      expect_as_modeled(day, desk.railway)
      for run in desk.railway.runs {
        train = position_of(day.plan, run.name)
        expect Role.all.map(role => day.plan.rosters.of(role).member_on(train).name) == run.team
      }
    }
  }
}

test "no spare changes a train that was due before, and each undo restores the day" (seed: u64) {
  var rng = random.new(seed)
  for order, railway in railways(seed) {
    var desk = Desk.new(railway, order), past = List<(Day, Spares)>()
    for _ in 0..8 {
      (before, spares) = (copy desk.app.day(), desk.app.spares())
      relief = desk.send_any(edit rng) else continue
      after = desk.app.day()
      for position, train in before.plan.trains.value {
        if train.departs < before.plan.trains[relief.train].departs {
          expect after.trips[position] == before.trips[position]
          expect after.shares[position] == before.shares[position]
        }
      }

      past.push((before, spares))
    }

    for (day, spares) in reverse past {
      desk.app.undo_relief()
      now = desk.app.day()
      expect now.plan.rosters == day.plan.rosters and desk.app.spares() == spares
      expect now.trips == day.trips and now.shares == day.shares and now.order == day.order
    }

    expect desk.app.trials.is_empty()
  }
}

// A drawn day, on which up to two spares have been sent in already.
fn desk_under_way(railway: Railway, order: Int, edit rng: random.Rng) -> Desk {
  var desk = Desk.new(railway, order)
  for _ in 0..rng.below(3) { _ = desk.send_any(edit rng) }
  desk
}

// Spares of one role who sign on together at one station are interchangeable.
fn sign_ons(spares: [Worker]) -> List<(Int, Int)> {
  spares.map(spare => (Int(spare.role), spare.signs_on))
}

test "s offers everyone who stands by at the station, and each saves what it says" (seed: u64) {
  var rng = random.new(seed)
  for order, railway in railways(seed, 3) {
    var desk = desk_under_way(railway, order, edit rng)
    at = rng.below(railway.runs.size)
    run = railway.runs[at]
    desk.app.select(position_of(desk.app.day().plan, run.name))
    desk.app.open_offers()
    listed = offers(desk.app)
    expect listed.map(offer => -offer.saves).is_sorted()

    var alone = List<Text>(), together = List<List<(Int, Int)>>()
    for offer in listed {
      (train, spares) = desk.named(offer.relief)
      expect train == at and offer.saves == saving(desk.railway, at, spares)
      expect spares.all(spare => desk.standing_by.has(spare) and spare.station == run.from)
      if spares is [spare] { alone.push(spare.name) } else { together.push(sign_ons(spares)) }
    }

    here = desk.standing_by.filter(worker => worker.station == run.from)
    expect alone.sorted() == here.map(worker => copy worker.name).sorted()
    crew = [Role.driver, :conductor].filter_map(role => first_choice(here, run, role))
    expect together == if crew.size == 2 { [sign_ons(crew)] } else { [] }
  }
}

test "the comparison and the heading show the minutes that the model loses" (seed: u64) {
  var rng = random.new(seed)
  for order, railway in railways(seed, 3) {
    var desk = desk_under_way(railway, order, edit rng)
    (before, after) = (minutes_lost(railway), minutes_lost(desk.railway))
    expect desk.app.minutes_saved() == before - after
    desk.app.open_comparison()
    some(:comparison(lines)) = desk.app.dialog else panic("it was opened")
    expect (lines.sum(line => line.before), lines.sum(line => line.after)) == (before, after)
    expect Set.of(lines.map(line => line.origin)).size == lines.size
    for line in lines.value {
      expect line.before == minutes_from(desk.app.booked.value, line.origin)
      expect line.after == minutes_from(desk.app.day(), line.origin)
    }
  }
}

fn minutes_from(day: Day, origin: Origin) -> Int {
  day.shares.sum(
    shares => shares.filter(share => share.blame.origin == origin).sum(share => share.minutes)
  )
}

// What `w` should list, found by trying the spares on every train.
fn Desk.places_that_save(self) -> List<(Int, Int, List<(Int, Int)>)> {
  var places = List<(Int, Int, List<(Int, Int)>)>()
  for train, run in @railway.runs {
    crew = [Role.driver, :conductor].filter_map(role => first_choice(@standing_by, run, role))
    var best = 0
    for spare in crew {
      saves = saving(@railway, train, [spare])
      if saves > 0 { places.push((saves, train, sign_ons([spare]))) }
      best = max(best, saves)
    }

    if crew.size == 2 and saving(@railway, train, crew) > best {
      places.push((saving(@railway, train, crew), train, sign_ons(crew)))
    }
  }

  places
}

test "w lists every place where a spare saves time, with the best first" (seed: u64) {
  var rng = random.new(seed)
  for order, railway in railways(seed, 2) {
    var desk = desk_under_way(railway, order, edit rng)
    desk.app.start_search()
    listed = offers(desk.app).map(offer => {
      (train, spares) = desk.named(offer.relief)
      (offer.saves, Int(train), sign_ons(spares))
    })

    expect listed.map(place => -place.0).is_sorted()
    expect listed.sorted() == desk.places_that_save().sorted()
  }
}
