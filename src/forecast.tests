import ./covers { Cover, Relief }
import ./drawn { railways }
import ./load { load }
import ./replay { replay }

test "a forecast has the replay's times, whoever takes over any train" (seed: u64, pick: u8) {
  for order, railway in railways(seed) {
    day = Day.new(load(railway.files(order)))
    train = pick % day.trips.size
    for spare in 0..day.plan.rosters.drivers.members.size {
      for last in day.plan.rosters.drivers.duty_from(train) {
        plan = day.plan.with_relief(Relief { train, driver: Cover { spare, last } }) catch _ {
          continue
        }

        expect forecast(day, plan.rosters.drivers, plan.rosters.conductors)
          == replay(plan).map(trip => Trip { ..trip, waits: [] })
      }
    }
  }
}
