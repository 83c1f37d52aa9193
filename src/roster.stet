// Who works each train in one role. Vehicles follow the same rules as people, so they have a roster
// too. Trains are known by their positions in the timetable, which is in order of departure.
import ./covers { Cover }
import ./timetable { Minutes, Time, Train }

pub type Role = vehicle | driver | conductor

// A vehicle or a person, where and when their day begins, and when they sign off, if they do.
pub data Member { name: Text, station: Text, starts: Time, ends: Time? = none }

// Nobody sets off on a train that would take them past `max_work` minutes without a break of `rest`
// minutes. With a `max_work` of 0, that's the time needed between any two trains.
pub data Rule { max_work: Minutes, rest: Minutes }

pub fn Rule.is_changeover(self) -> Bool { @max_work == 0 }

// The member who works a train, and the train that they worked last before it.
pub data Job { member: Size, previous: Size? }

// There's a job for each train.
pub data Roster { members: List<Member>, rules: List<Rule>, jobs: List<Job> }

// Why a member can't work a train, even if everything runs on time.
pub data Clash { train: Size, member: Size, reason: ClashReason }
pub type ClashReason = still_on(Size) | elsewhere(Text)

// The job's `previous` really is its member's last train, and the member is left at this train's
// station, by that train or by starting the day there.
pub spec fn follows_on(trains: [Train], members: [Member], jobs: [Job], train: Int) -> Bool {
  if not (0 <= train < jobs.size <= trains.size) { return false }
  member = jobs[train].member
  member < members.size and match jobs[train].previous {
    some(last) => last < train
      and jobs[last].member == member
      and trains[last].to == trains[train].from
      and every between in last + 1..train { jobs[between].member != member }
    none => members[member].station == trains[train].from
      and every earlier in 0..train { jobs[earlier].member != member }
  }
}

pub spec fn is_workable(trains: [Train], roster: Roster) -> Bool {
  roster.jobs.size == trains.size
    and every train in 0..trains.size { follows_on(trains, roster.members, roster.jobs, train) }
}

// `after` can be worked, by the same members under the same rules.
pub spec fn is_reworked(trains: [Train], before: Roster, after: Roster) -> Bool {
  is_workable(trains, after) and after.members == before.members and after.rules == before.rules
}

pub spec fn works_both(roster: Roster, sooner: Int, later: Int) -> Bool {
  0 <= sooner < later < roster.jobs.size and roster.jobs[sooner].member == roster.jobs[later].member
}

// `assigned` has the position in `members` of whoever works each train.
pub fn Roster.new(
  trains: [Train],
  take members: List<Member>,
  take rules: List<Rule>,
  assigned: [Size],
) -> Roster {
  require assigned.size == trains.size
  claim if succeeds { is_workable(trains, result) }
  claim if succeeds {
    every train, job in result.jobs { job.member == assigned[train] }
  }

  claim if succeeds { result.members == members and result.rules == rules }

  var jobs = List<Job>(), latest: List<Size?> = List.filled(members.size, none)
  for train, member in assigned {
    invariant every done in 0..train { jobs[done].member == assigned[done] }

    // `latest` has each member's last train so far.
    invariant every done in 0..train { latest[assigned[done]] is some(last) and done <= last }
    invariant every who, seen in latest {
      if seen is some(last) { last < train and assigned[last] == who }
    }

    previous = latest[member]
    if previous is some(last) and trains[last].arrives > trains[train].departs {
      fail Clash { train, member, reason: :still_on(last) }
    }

    station = if previous is some(last) { trains[last].to } else { members[member].station }
    if station != trains[train].from { fail Clash { train, member, reason: :elsewhere(station) } }
    jobs.push(Job { member, previous })
    latest[member] = train
  }

  Roster { members, rules, jobs }
}

pub fn Roster.member_on(self, train: Size) -> read Member { @members[@jobs[train].member] }

// Where the member's earlier trains leave them, or where they begin if there are none.
pub fn Roster.station_before(self, trains: [Train], member: Size, train: Size) -> Str {
  match @jobs[..train].find_last_where(job => job.member == member) {
    some(last) => trains[last].to
    none => @members[member].station
  }
}

pub spec fn is_idle(roster: Roster, member: Int) -> Bool {
  0 <= member < roster.members.size and every job in roster.jobs { job.member != member }
}

// The members who work no train.
pub fn Roster.idle_members(self) -> List<Size> {
  claim every member: Size { result.has(member) == is_idle(self, member) }

  var is_working = List.filled(@members.size, false), idle = List<Size>()
  for train, job in @jobs {
    invariant every member, works in is_working {
      works == any done in @jobs[..train] { done.member == member }
    }

    is_working[job.member] = true
  }

  for member, works in is_working {
    if not works { idle.push(member) }
  }

  idle
}

// The train `first`, and the later ones of whoever works it.
pub fn Roster.duty_from(self, first: Size) -> List<Size> {
  claim every train, job in @jobs {
    result.has(train) == (first <= train and job.member == @jobs[first].member)
  }

  var duty = List<Size>()
  for train in first..@jobs.size {
    if @jobs[train].member == @jobs[first].member { duty.push(train) }
  }

  duty
}

// The spare has the train `first`, and those of whoever was to work that up to the cover's last.
// Every other train has the member that it had.
pub spec fn is_relieved(before: Roster, after: Roster, first: Int, cover: Cover) -> Bool {
  0 <= first < before.jobs.size
    and after.jobs.size == before.jobs.size
    and every train, job in before.jobs {
      is_taken_over = first <= train <= cover.last and job.member == before.jobs[first].member
      after.jobs[train].member == if is_taken_over { cover.spare } else { job.member }
    }
}

// The rosters have the same members and rules, and the same jobs on the first `count` trains.
pub spec fn starts_alike(one: Roster, other: Roster, count: Int) -> Bool {
  one.members == other.members
    and one.rules == other.rules
    and count <= min(one.jobs.size, other.jobs.size)
    and every train in 0..count { one.jobs[train] == other.jobs[train] }
}

// Fails unless both the spare's trains and those of the person relieved still join up.
pub fn Roster.relieved(self, trains: [Train], first: Size, cover: Cover) -> Roster {
  claim if succeeds { is_workable(trains, result) }
  claim if succeeds { result.members == @members and result.rules == @rules }
  claim if succeeds { is_relieved(self, result, first, cover) }
  claim if succeeds and is_workable(trains, self) { starts_alike(self, result, first) }

  relieved = @jobs[first].member
  var assigned = @jobs.map(job => job.member)
  for edit member in assigned[first..=cover.last] {
    if member == relieved { member = cover.spare }
  }

  Roster.new(trains, @members, @rules, assigned)
}
