import ./load { Files, load }
import ./drawn { railways }
import ./sample { sample_plan }
import ./sketch { cover, nearly_a_break, plan_of, round_trip }

fn sample_offers(name: Str) -> List<Offer> {
  day = Day.new(sample_plan())
  train = day.plan.trains.find_where(train => train.name == name) else panic("it's in the sample")
  Spares.new(day.plan).choices_for(day, train).offers
}

test "an offer saves what it says" {
  day = Day.new(sample_plan())
  for train in day.order {
    for offer in Spares.new(day.plan).choices_for(day, train).offers {
      expect Day.new(apply(day.plan, offer.relief)).minutes_lost()
        == day.minutes_lost() - offer.saves
    }
  }
}

test "only the spares at the train's station are offered" {
  expect sample_offers("2F05").size == 10 and sample_offers("2S12").size == 1
  expect sample_offers("2F02").is_empty()
}

test "waiting for a spare to sign on makes things worse" {
  expect sample_offers("2F01").all(offer => offer.saves < 0)
}

fn both_spares() -> Offer {
  relief = Relief { train: 1, driver: cover(1, last: 1), conductor: cover(1, last: 1) }
  Offer { relief, saves: 15, trains_covered: 2, arrivals: [80, 80] }
}

test "when both of a crew are late, it takes both spares" {
  day = Day.new(plan_of([
    round_trip((0, 40), (0, 0, 0), held: 20),
    round_trip((45, 80), (1, 0, 0)),
  ]))
  offers = Spares.new(day.plan).choices_for(day, 1).offers
  expect offers[0] == both_spares()
  expect offers[1..].all(offer => offer.saves == 0)
}

// Ann and Bo get in 15 minutes too late for the train `two`, which is due in at 9:00.
fn late_crew(spares: Str) -> Day {
  Day.new(load(Files {
    timetable: "train,vehicle,from,departs,to,arrives\none,U1,Hub,8:00,Hub,8:30\ntwo,U2,Hub,8:35,Hub,9:00",
    crew: "name,role,station,signs_on,signs_off\nAnn,driver,Hub,8:00,\nBo,conductor,Hub,8:00,\n{spares}",
    duties: "name,train\nAnn,one\nAnn,two\nBo,one\nBo,two",
    breaks: "role,max_work,break",
    delays: "train,where,minutes,reason\none,route,20,Cows",
  }))
}

test "a whole crew can be in time where neither of them would be alone" {
  day = late_crew("Sam,driver,Hub,8:00,9:00\nTess,conductor,Hub,8:00,9:00")
  expect Spares.new(day.plan).choices_for(day, 1)
    == Choices { offers: [Offer { ..both_spares(), arrivals: [540, 540] }], ruled_out: [] }
}

test "a whole crew has the second choice, if the first signs off too soon" {
  (sam, uma, chosen) = each(("8:59", "9:00", 2), ("8:59", "", 2), ("9:00", "", 1), ("", "9:00", 1))
  day = late_crew("Sam,driver,Hub,7:30,{sam}\nUma,driver,Hub,7:00,{uma}\nTess,conductor,Hub,8:00,")
  best = Spares.new(day.plan).choices_for(day, 1).offers[0]
  expect best.saves == 15 and best.relief.driver?.spare == chosen
}

test "someone who's relieved doesn't become a spare" {
  booked = plan_of([round_trip((0, 40), (0, 0, 0))])
  day = send_in(Day.new(booked), Relief { train: 0, driver: cover(2, last: 0) })
  expect Spares.new(booked)
      .choices_for(day, 0).offers
      .filter_map(offer => offer.relief.driver?.spare)
    == [1, 3, 4]
}

fn best_places(day: Day, slice: Size = 5) -> List<Offer> {
  var search = Search.new()
  loop {
    if search.advance(Spares.new(day.plan), day, slice) is some(offers) { return offers }
  }
}

test "the best place is as good as any offer on any train" {
  day = Day.new(sample_plan())
  spares = Spares.new(day.plan)
  offers = day.order.flat_map(train => spares.choices_for(day, train).offers)
  places = best_places(day)
  expect places[0].saves == offers.map(offer => offer.saves).max()
  expect places.all(place => place.saves > 0 and offers.has(place))
  expect places.map(place => -place.saves).is_sorted()
}

test "a crew that's late together is relieved together" {
  day = Day.new(plan_of([
    round_trip((0, 40), (0, 0, 0), held: 20),
    round_trip((45, 80), (1, 0, 0)),
  ]))

  // Spares can also work the held train, and leave the booked crew to be ready for the next.
  held = Relief { train: 0, driver: cover(1, last: 0), conductor: cover(1, last: 0) }
  expect best_places(day)
    == [Offer { ..both_spares(), relief: held, arrivals: [60, 60] }, both_spares()]
}

test "no spare helps a train that waits for its vehicle" {
  day = Day.new(plan_of([
    round_trip((0, 40), (0, 0, 0), held: 20),
    round_trip((45, 80), (0, 0, 0)),
  ]))
  expect best_places(day).is_empty()
}

test "waiting for a spare saves time if it gives someone else their break" {
  expect best_places(Day.new(nearly_a_break("Sam,driver,Hub,9:20\n"))) == [
    Offer {
      relief: Relief { train: 1, driver: cover(1, last: 1) },
      saves: 24,
      trains_covered: 1,
      arrivals: [9 * 60 + 31],
    },
  ]
}

test "the search tries that spare even when another is there in time" {
  day = Day.new(nearly_a_break("Sam,driver,Hub,9:20\nUma,driver,Hub,8:00\n"))
  expect best_places(day).map(place => place.saves) == [24]
}

test "on drawn days, the best place is as good as any offer, however it's sliced" (seed: u64) {
  for order, railway in railways(seed) {
    day = Day.new(load(railway.files(order)))
    places = best_places(day)
    expect best_places(day, slice: 1) == places and best_places(day, slice: 99) == places
    for offer in day.order.flat_map(train => Spares.new(day.plan).choices_for(day, train).offers) {
      expect offer.saves <= (places.first()?.saves else 0)
    }
  }
}
