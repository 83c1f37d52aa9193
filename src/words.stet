// Puts a day's events into the planner's words.
import ./app { App, Scope }
import ./blame { Blame, Origin }
import ./day { Day, Place }
import ./handover { Handover, covers_left, find_cover, is_resumed }
import ./layout { Part }
import ./plan { Plan }
import ./roster { Role }
import ./sending { SentCover }
import ./spares { Offer, Person, RuledOut }
import ./take_back { Misfit, TakeBack }
import ./timetable { clock }
import ./waiting { Cause, Need }

pub table role_title(role: Role) -> Str {
  :vehicle   => "Vehicle"
  :driver    => "Driver"
  :conductor => "Conductor"
}

fn cause_name(cause: Cause) -> Str {
  match cause {
    :delay(_) => "own delay"
    :member(role, _) => role.name
  }
}

// Lists the kinds of thing that made the train late, as in "vehicle, driver".
pub fn causes(day: Day, train: Size) -> Text {
  var names = List<Text>()
  for share in day.shares[train] { names.push_unique(cause_name(share.blame.cause)) }
  names.join(", ")
}

pub fn booking(day: Day, position: Size) -> Text {
  train = day.plan.trains[position]
  "{train.name}  {train.from} {clock(train.departs)} → {train.to} {clock(train.arrives)}"
}

pub fn outcome(day: Day, train: Size) -> Text {
  if day.lateness(train) == 0 { return "Ran on time." }
  trip = day.trips[train]
  "Left at {clock(trip.departs)} and arrived at {clock(trip.arrives)}, {day.lateness(train)} min late."
}

// Says where the train's member in this role had come from.
pub fn whereabouts(day: Day, train: Size, role: Role) -> List<Part> {
  roster = day.plan.rosters.of(role)
  member = roster.member_on(train)
  match roster.jobs[train].previous {
    some(last) => [
      layout.name("off {day.plan.trains[last].name},"),
      layout.detail("in at {clock(day.trips[last].arrives)}"),
    ]
    none if role is :vehicle => [layout.detail("starts the day here")]
    none => [layout.detail("signs on here at {clock(member.starts)}")]
  }
}

// Says whom the train's member in this role is covering for, and if they're taking their duty back.
pub fn cover_note(
  handovers: [Handover],
  booked: Plan,
  plan: Plan,
  role: Role,
  train: Size,
) -> Text? {
  roster = plan.rosters.of(role)
  var doings = List<Text>()
  if is_resumed(handovers, plan, role, train) { doings.push("taking their duty back") }
  if find_cover(handovers, role, train) is some(at) {
    relieved = roster.members[handovers[at].relieved].name
    owner = booked.rosters.of(role).member_on(train).name
    doings.push(
      if relieved == owner {
        "covering for {owner}"
      } else {
        "covering for {relieved}, on {owner}'s duty"
      }
    )
  }

  if doings.is_empty() { return none }
  "{roster.member_on(train).name} is {doings.join(", and ")}."
}

// Says why the train lost the minutes that have this blame.
pub fn reason(day: Day, train: Size, blame: Blame) -> List<Part> {
  match blame.cause {
    :delay(position) => {
      delay = day.plan.trains[train].delays[position]
      match delay.stage {
        :start => [layout.detail("Held at {day.plan.trains[train].from}: {delay.reason}")]
        :route => [layout.detail("Slowed on the way: {delay.reason}")]
      }
    }
    :member(role, need) => {
      name = day.plan.rosters.of(role).member_on(train).name

      // The words between the names say more than the role does, so they rank with the names.
      phrases = member_reason(day, role, need, blame).map(phrase => layout.name(phrase))
      [layout.detail(role_title(role)), layout.name(name)] + phrases
    }
  }
}

fn member_reason(day: Day, role: Role, need: Need, blame: Blame) -> List<Text> {
  if need is :start { return ["hadn't signed on"] }
  link = blame.link.map(train => copy day.plan.trains[train].name)
  if need is :rest(position) and not day.plan.rosters.of(role).rules[position].is_changeover() {
    rest = "{day.plan.rosters.of(role).rules[position].rest} min break"
    return match link {
      some(name) if blame.is_extra_break => ["needed an extra {rest}, as", name, "was late"]
      none if blame.is_extra_break => ["needed an extra {rest}, as this train was held"]
      some(name) => ["began a {rest} late, off", name]
      none => ["needed a {rest} that the plan has no room for"]
    }
  }

  if link is some(name) {
    ["came in late on", name]
  } else {
    ["has too little time between trains"]
  }
}

pub fn origin_title(day: Day, origin: Origin) -> Str {
  position = origin.delay else return "Tight plan"
  day.plan.trains[origin.train].delays[position].reason
}

pub fn origin_name(day: Day, origin: Origin) -> List<Part> {
  train = day.plan.trains[origin.train]
  [
    layout.detail(origin_title(day, origin)),
    layout.name("on {train.name},"),
    layout.detail(clock(train.departs)),
    layout.aside("from {train.from}"),
  ]
}

// Says where a share's minutes began, and who carried them from there.
pub fn history(day: Day, place: Place) -> Text {
  chain = day.chain(place)
  if chain.size == 1 { return "It began on this train." }
  origin = layout.in_full(origin_name(day, day.blame_at(place).origin))
  distance = (chain.size - 1).with_noun("train", "trains")
  "From {origin}, {distance} back, by way of {carriers(day, chain).join(" → ")}."
}

// A vehicle and its crew are often late together. So to keep the list short, whoever was named last
// stands for them for as long as they stay with the chain. The last link is always named, as it's
// on the screen.
fn carriers(day: Day, chain: [Place]) -> List<Text> {
  var names = List<Text>(), carrier: Role? = none
  for step in 1..chain.size {
    (from, to) = (chain[step - 1].train, chain[step].train)
    has_stayed = carrier is some(last) and day.plan.rosters.of(last).jobs[to].previous == from
    if has_stayed and step < chain.size - 1 { continue }
    role = carrier_of(day, chain[step])
    carrier = role
    names.push(day.plan.rosters.of(role).member_on(to).name)
  }

  names.dedup()
  names
}

// Who brought these minutes from the linked train. An extra break can be brought on by a wait for
// someone else, and then it wasn't the one who took the break.
fn carrier_of(day: Day, place: Place) -> Role {
  blame = day.blame_at(place)
  link = blame.link else panic("only a share with a link was carried")
  for share in reverse day.shares[place.train][..=place.share] {
    :member(role, _) = share.blame.cause else continue
    jobs = day.plan.rosters.of(role).jobs
    if jobs[link].member == jobs[place.train].member { return role }
  }

  panic("someone who was waited for worked the linked train")
}

// As in "driver Sam".
pub fn spare_name(plan: Plan, role: Role, spare: Size) -> List<Part> {
  [layout.detail(role.name), layout.name(plan.rosters.of(role).members[spare].name)]
}

// A sentence, in phrases that each have one name.
pub fn sending(plan: Plan, role: Role, cover: SentCover) -> List<Text> {
  (first, last) = (plan.trains[cover.trains[0]], plan.trains[cover.last()])
  spare = layout.in_full(spare_name(plan, role, cover.spare))
  ["Sent {spare}", "from {first.name}", "at {first.from}", "to {last.name}"]
}

// The name of someone who'd be over their hours, and when they sign off.
fn signing_off(plan: Plan, person: Person) -> (Text, Text) {
  member = plan.rosters.of(person.role).members[person.member]
  ends = member.ends else panic("only someone who signs off can be over their hours")
  (member.name, clock(ends))
}

pub const no_sending = "There is no sending to take back."
pub const nobody_sent = "No spare has been sent in."

pub fn offers_title(app: App, scope: Scope) -> Text {
  train = app.day().plan.trains[app.train]
  match scope {
    :this_train(_) => "Send a spare to {train.name} at {train.from}"
    :whole_day => "Where a spare would save most"
  }
}

// Says whose hours leave a spare with no offer, or else why there are no offers, if there are none.
pub fn why_not_offered(app: App, scope: Scope, offers: [Offer]) -> List<Text> {
  if scope is :this_train(ruled_out) and not ruled_out.is_empty() {
    return ruled_out.map(spare => no_offer(app.day().plan, spare))
  }

  if not offers.is_empty() { return [] }
  match scope {
    :whole_day => ["No cover that can be sent would save any time."]
    :this_train(_) if app.sendings().is_empty() => ["Nobody is standing by at this station."]
    // Once spares have been sent, one may be at the station and not be free.
    :this_train(_) => ["No spare is here and free to cover this train."]
  }
}

fn no_offer(plan: Plan, ruled_out: RuledOut) -> Text {
  hours = ruled_out.hours_of.map(person => {
    (name, time) = signing_off(plan, person)
    "{name}'s hours (off at {time})"
  })

  spare = plan.rosters.of(ruled_out.spare.role).members[ruled_out.spare.member]
  "No offer for {spare.name}, because of {hours.join(" and ")}."
}

pub fn spare_list(app: App) -> List<Text> {
  lines = Role.all.flat_map(role => {
    app.spares.of(role).map(spare => standby(app.handovers(), app.day().plan, role, spare))
  })

  if lines.is_empty() { ["There are no spares."] } else { lines }
}

// As in "Tess, conductor at Marlow, 10:00 to 18:30: covers 2F05 to 2F06, 2S11, then at Saltby".
fn standby(handovers: [Handover], plan: Plan, role: Role, spare: Size) -> Text {
  member = plan.rosters.of(role).members[spare]
  hours: Text = match member.ends {
    some(ends) => "{clock(member.starts)} to {clock(ends)}"
    none => "from {clock(member.starts)}"
  }

  who = "{member.name}, {role.name} at {member.station}, {hours}"
  covers = covers_left(handovers, role, spare).map(((first, last)) => {
    (from, to) = (plan.trains[first].name, plan.trains[last].name)
    if first == last { copy from } else { "{from} to {to}" }
  })

  if covers.is_empty() { return who }
  station = plan.rosters.of(role).station_before(plan.trains.value, spare, plan.trains.size)
  then: Text = if station == member.station { "" } else { ", then at {station}" }
  "{who}: covers {covers.join(", ")}{then}"
}

pub fn saving(minutes: Int) -> Text {
  match minutes.sign() {
    1 => "saves {minutes} min"
    0 => "saves nothing"
    else => "costs {-minutes} min"
  }
}

pub fn taking_back(take_back: TakeBack) -> Text {
  match take_back {
    :allowed(0, _) => "costs nothing"
    :allowed(saves, _) => saving(saves)
    :clash(_) | :over_hours(_) => "not possible"
  }
}

// Says why a sending can't be taken back, unless it can.
pub fn refusal(plan: Plan, take_back: TakeBack) -> Text? {
  harms: List<Text> = match take_back {
    :allowed(_, _) => return none
    :clash(misfit) => [misfit_reason(plan, misfit)]
    :over_hours(people) => people.map(person => {
      (name, time) = signing_off(plan, person)
      "{name} would arrive after signing off at {time}"
    })
  }

  "Without this sending, {harms.join(", and ")}."
}

fn misfit_reason(plan: Plan, misfit: Misfit) -> Text {
  name = plan.rosters.of(misfit.role).members[misfit.clash.member].name
  train = plan.trains[misfit.clash.train]
  match misfit.clash.reason {
    :still_on(other) => "{name} would be on {plan.trains[other].name} and {train.name} at once"
    :elsewhere(station) => "{name} would be at {station} when {train.name} leaves {train.from}"
  }
}
