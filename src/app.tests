import ./sketch { plan_of, round_trip }

fn offers(app: App) -> List<Offer> {
  some(:offers(_, listed)) = app.dialog else panic("no offers are open")
  listed.value
}

fn send(edit app: App, relief: Relief) {
  app.select(relief.train)
  app.open_offers()
  app.choice = offers(app).find_where(offer => offer.relief == relief) else panic("it's offered")
  app.accept_offer()
}

test "a spare who's relieved at their first train is stood down like anyone else" {
  var app = App.new(plan_of([round_trip((0, 40), (0, 0, 0))]))
  send(edit app, Relief { train: 0, driver: 1 })
  send(edit app, Relief { train: 0, driver: 2 })
  expect app.spares().drivers == [3, 4]
  app.undo_relief()
  expect app.spares().drivers == [2, 3, 4]
}
