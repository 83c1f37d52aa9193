// Decides whether a break is extra, and what's charged with it if it is.
//
// A break that a member needs before a train is either usual or extra. It's extra if lateness made
// it due, which is judged by comparing the day as it ran with two others: the day `as_booked`, on
// which every train is on time, and the day `with_no_delays`, on which only a tight plan holds any.
part extra_break_proof

import ./blame { Blame, Context, Origin, Share }
import ./blame_spec { is_fair, leads_back, minutes_from }
import ./extra_break_spec {
  besides_own_plan, cut_short, exactly, is_brought_on_by, is_culprit, is_due, is_no_scapegoat,
  is_over, is_passed_over, is_to_blame, is_traced, is_usual, put_off, slack_for, usual_rest,
}
import ./replay { Trip, spell_first }
import ./roster { Role, Roster, Rule, works_both }
import ./waiting { Need }

// The break that one rule asks of the member off the train `last`, before the context's train.
pub type Break { context: read Context, role: Role, position: Size, rule: Rule, last: Size }
  claim @context.last_train(@role) == @last
  claim @context.plan.rosters.of(@role).rules.get(@position) == @rule

// `position` is the rule's.
pub fn Break.new(context: Context, role: Role, position: Size, last: Size) -> Break {
  proved require context.last_train(role) == last

  Break { context, role, position, rule: context.plan.rosters.of(role).rules[position], last }
}

fn Break.roster(self) -> read Roster { @context.plan.rosters.of(@role) }
fn Break.train(self) -> Size { @context.earlier.size }

// Returns when the member off the train `last` was ready but for any extra break, and the need that
// lasted till then. That's after their arrival, their changeover, and any usual break that they
// needed.
pub fn usually_ready(context: Context, role: Role, last: Size) -> (Need, Int) {
  spec rule_count = context.plan.rosters.of(role).rules.size

  proved require context.last_train(role) == last
  claim result.1
    == context.trips[last].arrives
      + usual_rest(context.plan, context.trips, role, last, context.earlier.size, rule_count)

  roster = context.plan.rosters.of(role)
  trips = context.trips
  train = context.earlier.size
  booked = context.plan.trains[train]
  arrived = trips[last].arrives
  var need = Need.arrival, ready = arrived
  for position, rule in roster.rules {
    rested = arrived + rule.rest
    if not (ready < rested <= trips[train].departs) { continue }
    began = trips[spell_first(roster, trips, rule.rest, last)].departs
    was_needed = rested - 1 + booked.running_time() - began > rule.max_work
    if was_needed and Break.new(context, role, position, last).is_usual() {
      (need, ready) = (:rest(position), rested)
    }
  }

  (need, ready)
}

// A break is usual if it's due both as booked and with no delays. One that's only due as booked is
// usual too if there's no lateness to charge it to. Any other is extra.
fn Break.is_usual(self) -> Bool {
  claim result == is_usual(@rule, @roster(), @last, @train(), @context.plan, @context.trips)

  if not @is_due(@context.as_booked) { return false }
  @is_due(@context.with_no_delays) or (@slack() < 0 and @cut_short(@context.with_no_delays) is none)
}

// Charges an extra break to the lateness that made it due, so a minute's delay can cost a long
// break. `so_far` has the train's shares before the break. The first case that applies decides.
pub fn Break.blame(self, so_far: [Share]) -> Blame {
  proved require every share in so_far {
    leads_back(share.blame, @context.earlier) and is_fair(share.blame, @context.plan, @train())
  }

  claim leads_back(result, @context.earlier) and is_fair(result, @context.plan, @train())
  claim result.is_extra_break and result.cause == :member(@role, :rest(@position))
  claim is_traced(result, so_far, @context.plan, @context.trips, @context.earlier)

  // 1. The member couldn't even have left on time, so a late train had cut their last break short.
  // That's their last booked break, unless this one is due as booked too.
  slack = @slack()
  if slack < 0 {
    times = if @is_due(@context.as_booked) { @context.with_no_delays } else { @context.as_booked }
    return @brought_on_by(@cut_short(times) else panic("lateness cut their last break short"))
  }

  // 2. They could have, so it was this train's own lateness. But its own tight plan isn't enough of
  // a reason for a break that isn't due with no delays.
  culprit = so_far[find_culprit(so_far, slack)].blame
  own_plan = Origin { train: @train(), delay: none }
  if culprit.origin != own_plan or @is_due(@context.with_no_delays) { return @pushed_by(culprit) }

  // 3. That tight plan is passed over, and uses up the slack first. If it's more than the slack, an
  // earlier train may have cut the member's last break short, or put off someone else's.
  others = so_far.filter(share => share.blame.origin != own_plan)
  prove others == besides_own_plan(so_far, @train())
  left = slack - (so_far.sum(share => share.minutes) - others.sum(share => share.minutes))
  overrun = @cut_short(@context.with_no_delays) else @put_off(culprit)
  blame = if left < 0 and overrun is some(late) {
    @brought_on_by(late)
  } else if not others.is_empty() {
    // 4. Otherwise it's the rest of this train's lateness.
    @pushed_by(others[find_culprit(others, left)].blame)
  } else {
    // 5. With no other lateness to charge, the tight plan keeps the blame.
    @pushed_by(culprit)
  }

  prove is_passed_over(blame, so_far, slack, exactly(overrun), @context.earlier)
  blame
}

// Whether the member needs the break on a day that runs at these times.
fn Break.is_due(self, times: [Trip]) -> Bool {
  proved require times.size == @context.trips.size
  claim result == is_due(@rule, @roster(), times, @last, @train())

  times[@train()].arrives - times[@spell_first(times)].departs > @rule.max_work
}

// How late the train could have left without the member needing the break.
fn Break.slack(self) -> Int {
  claim result == slack_for(@rule, @roster(), @context.trips, @last, @context.plan.trains[@train()])

  began = @context.trips[@spell_first(@context.trips)].departs
  @rule.max_work - (@context.plan.trains[@train()].arrives - began)
}

// The member's first train since their last such break, on a day that runs at these times.
fn Break.spell_first(self, times: [Trip]) -> Size {
  spell_first(@roster(), times, @rule.rest, @last)
}

// The earlier train `link` made a break due by being more than `slack` minutes late.
pub data Overrun { link: Size, slack: Int }

// Returns the train before the last break that the member has on a day with these times, if its
// lateness cut that break short.
fn Break.cut_short(self, times: [Trip]) -> Overrun? {
  proved require times.size == @context.trips.size
  claim exactly(result) == cut_short(@rule, @roster(), times, @last, @context.plan, @context.trips)
  claim if result is some(overrun) { works_both(@roster(), overrun.link, @train()) }

  trips = @context.trips
  first = @spell_first(times)
  link = try @roster().jobs[first].previous
  if @spell_first(trips) >= first { return none }

  // If they left sooner after it, the break had to begin sooner, unless that was never possible.
  sooner = trips[first].departs - @rule.rest
  later = times[first].departs - @rule.rest
  latest = if times[link].arrives <= sooner < later { sooner } else { later }
  if trips[link].arrives <= latest { return none }
  Overrun { link, slack: latest - @context.plan.trains[link].arrives }
}

// If the blame is for another extra break, this returns the train that made that one begin later
// than it does with no delays.
fn Break.put_off(self, blame: Blame) -> Overrun? {
  claim exactly(result) == put_off(blame, @train(), @context.plan, @context.trips)

  :member(role, _) = blame.cause else return none
  link = try @context.last_train(role)
  undelayed = @context.with_no_delays[link].arrives
  if not blame.is_extra_break or @context.trips[link].arrives <= undelayed { return none }
  Overrun { link, slack: undelayed - @context.plan.trains[link].arrives }
}

// Charges the break to an earlier train's lateness.
fn Break.brought_on_by(self, overrun: Overrun) -> Blame {
  claim is_brought_on_by(result, exactly(overrun), @context.earlier)
  claim leads_back(result, @context.earlier)

  shares = @context.earlier[overrun.link]
  @pushed_by(Blame { ..shares[find_culprit(shares, overrun.slack)].blame, link: overrun.link })
}

// Gives the break the culprit's origin and link.
fn Break.pushed_by(self, culprit: Blame) -> Blame {
  Blame { ..culprit, cause: :member(@role, :rest(@position)), is_extra_break: true }
}

// The first `slack` minutes of the shares would have brought on no break. Of the origins that the
// rest came from, this finds the one with most minutes in all, and returns its newest share.
fn find_culprit(shares: [Share], slack: Int) -> Size {
  claim is_to_blame(shares, result, slack)

  var totals = Map<Origin, Int>()
  for at, share in shares {
    invariant every origin: Origin {
      (totals.get(origin) else 0) == minutes_from(shares[..at], origin)
    }

    totals.get_or_insert(share.blame.origin, 0) += share.minutes
  }

  var culprit: Size? = none, most = 0, end = 0
  for at, share in shares {
    invariant end == shares[..at].sum(done => done.minutes)
    invariant if culprit is some(best) {
      best < at
        and is_over(shares, best, slack)
        and most == minutes_from(shares, shares[best].blame.origin)
    } else {
      most == 0
    }

    invariant every other in 0..at {
      if is_over(shares, other, slack) {
        culprit is some(best)
          and minutes_from(shares, shares[other].blame.origin) + (if other > best { 1 } else { 0 })
            <= most
      }
    }

    end += share.minutes
    total = totals[share.blame.origin]
    if end > slack and total >= most { (culprit, most) = (at, total) }
  }

  found = culprit else panic("an extra break only follows lateness that goes over the slack")
  proof culprit_is_no_scapegoat(shares, found, slack)
  found
}
