// Puts a day's events into the planner's words.
import ./blame { Blame }
import ./day { Day }
import ./roster { Role }
import ./timetable { clock }
import ./waiting { Cause, Need }

pub table role_title(role: Role) -> Str {
  :vehicle   => "Vehicle"
  :driver    => "Driver"
  :conductor => "Conductor"
}

fn cause_name(cause: Cause) -> Str {
  match cause {
    :delay(_) => "own delay"
    :member(role, _) => role.name
  }
}

// Lists the kinds of thing that made the train late, as in "vehicle, driver".
pub fn causes(day: Day, train: Size) -> Text {
  var names = List<Text>()
  for share in day.shares[train] { names.push_unique(cause_name(share.blame.cause)) }
  names.join(", ")
}

pub fn booking(day: Day, position: Size) -> Text {
  train = day.plan.trains[position]
  "{train.name}  {train.from} {clock(train.departs)} → {train.to} {clock(train.arrives)}"
}

pub fn outcome(day: Day, train: Size) -> Text {
  if day.lateness(train) == 0 { return "Ran on time." }
  trip = day.trips[train]
  "Left at {clock(trip.departs)} and arrived at {clock(trip.arrives)}, {day.lateness(train)} min late."
}

// Says where the train's member in this role had come from.
pub fn whereabouts(day: Day, train: Size, role: Role) -> Text {
  roster = day.plan.rosters.of(role)
  member = roster.member_on(train)
  match roster.jobs[train].previous {
    some(last) => "off {day.plan.trains[last].name}, in at {clock(day.trips[last].arrives)}"
    none if role is :vehicle => "starts the day here"
    none => "signs on here at {clock(member.starts)}"
  }
}

// Says why the train lost the minutes that have this blame.
pub fn reason(day: Day, train: Size, blame: Blame) -> Text {
  match blame.cause {
    :delay(position) => {
      delay = day.plan.trains[train].delays[position]
      match delay.stage {
        :start => "Held at {day.plan.trains[train].from}: {delay.reason}"
        :route => "Slowed on the way: {delay.reason}"
      }
    }
    :member(role, need) => {
      name = day.plan.rosters.of(role).member_on(train).name
      "{role_title(role)} {name} {member_reason(day, role, need, blame)}"
    }
  }
}

fn member_reason(day: Day, role: Role, need: Need, blame: Blame) -> Text {
  if need is :start { return "hadn't signed on" }
  link = blame.link.map(train => copy day.plan.trains[train].name)
  if need is :rest(position) and not day.plan.rosters.of(role).rules[position].is_changeover() {
    rest = "{day.plan.rosters.of(role).rules[position].rest} min break"
    return match link {
      some(name) if blame.is_extra_break => "needed an extra {rest}, as {name} was late"
      none if blame.is_extra_break => "needed an extra {rest}, as this train was held"
      some(name) => "began a {rest} late, off {name}"
      none => "needed a {rest} that the plan has no room for"
    }
  }

  if link is some(name) { "came in late on {name}" } else { "has too little time between trains" }
}
