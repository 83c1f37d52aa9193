# Notes
[README.md](README.md) explains the terms that are used here.

## Rules that must always hold
1. No train leaves before it is due, or before its vehicle, its driver and its conductor are all there and have had the breaks that the rules require, over all their trains.
2. A train leaves as soon as it can, and is only said to wait for something that really wasn't ready.
3. Nobody works two trains at once, or starts from a station that they haven't reached.
4. Every late minute is attributed exactly once, and every link leads to a train that had minutes from the same origin.
5. Passing lateness on never makes it grow. Apart from an extra break, a train takes over no more minutes from an origin than one of the trains that it waited for had from that origin.
6. A break is never the waiting train's own "Tight plan" if it wouldn't have been needed with no delays and lateness made it due.
7. Sending in a spare doesn't change the trains that were due before.
8. No spare ever arrives after signing off, whatever is sent or taken back later.
9. Sending an offer, or taking a sending back, changes the minutes lost by just what was shown.
10. Undoing a change restores the day and its sendings as they were, and so does taking a sending straight back.
11. Every list shows an offer or a sending whole or not at all, so a saving or a cost is never beside only part of its crew.

## Other rules

### The files
- Rows can be in any order, which only matters for settling a tie. Names of trains, people and stations have to match exactly, apart from spaces around them.
- A service that changes crew on the way has to be listed as two trains.
- A train that by itself runs longer than a rule's `max_work` is refused. A rule with a break of 0 asks for nothing.
- In a crew.csv with no `signs_off`, a further column counts as empty if all its cells below the heading are blank. One that's refused and has no heading is named by its number.
- Only the first mistake is reported. The timetable is checked first, then the delays, the crew, the duties and the spares' stations, and last each role's trains and rules in turn.

### When trains run
- Each person and vehicle works their trains in the booked order. Nothing is canceled or swapped, no train makes up time on the way, and nobody travels except on a train that they work.
- A vehicle is ready from 00:00 at the station where its first train starts.
- Work is counted from a departure to a later arrival. Any gap between an arrival and the next departure is a break if it's long enough, even one spent waiting for a late train or changing trains. Standing by isn't work.
- Whether a break is due is judged at departure. Someone whom a delay on the route takes over the limit rests before their next train.
- Two delays at the start of one train overlap, and the first in delays.csv is charged with the minutes that they share. Two on its route add up, and the later in the file is the newer.
- When several things aren't ready, the train waits out the first of its own delay, its vehicle, its driver and its conductor, and then looks again. The others are only charged with what's left, and show as "also not ready" if that's nothing.

### Which minutes are passed on
- Waiting for a changeover or a break that's booked too short, or for someone to sign on, is "Tight plan". Within one wait, those minutes come before any that are passed on.
- Slack absorbs a late train's oldest minutes. Whoever is waited for brings the newest minutes of their own last train that nobody has brought already, by that train or by another. Minutes count as the same if they have the same origin.
- Those who come off the same train pass on what they bring together, from oldest to newest, in the order in which they're waited for. If there are too few minutes, the rest of the wait is "Tight plan", charged to whoever is waited for later.
- Following a link goes to that train's newest share from the same origin.

### Extra breaks
A break is needed on a day if without it that train would take the person over the limit, at the times that it then runs. The day with no delays has the same people on the trains. An extra break only counts from when the person would have been ready without it, after their changeover and any shorter break that was due anyway. All of it is charged by the first of these cases that applies.
1. If they couldn't even have left on time, it goes to the lateness of the train that cut their last break short. That's their last booked break, unless this one is due on time, and then it's the last that they have with no delays. If they left sooner after that break than with no delays, its slack runs to when they really left, unless that leaves no time for it.
2. It goes to this train's own lateness, unless that would charge its own "Tight plan" with a break that isn't needed with no delays.
3. If that "Tight plan" is more than the slack by itself, it goes to a train that cut short their last break of the day with no delays. Failing that, it goes to one that made someone later than on that day for an extra break that this "Tight plan" brought on.
4. It goes to this train's other minutes, with its "Tight plan" using up the slack first.
5. With no lateness to charge, the break stays "Tight plan". That happens when a delay lets someone start earlier, and so reach their limit sooner.

Within a train's lateness, the oldest minutes use up the slack that the break rule had. Of the origins that the rest came from, the one with most minutes on that train is charged, and the newer wins a tie.

### Covers and offers
- A spare stands by at their own station until they're sent, and again if they lose all their trains to another. They keep the same changeovers and breaks as booked crew, and a train waits for them to sign on. Someone who's relieved doesn't become a spare.
- A cover takes trains from whoever now works the first of them, who may be another spare, and passes over any that this person no longer has. It ends where their next train leaves from the station where it began, or with their last train.
- A spare can be sent again, earlier or later in the day, if all their trains still join up, from station to station and with no overlap by the timetable.
- Hours are judged on the day as it would run with the offer. Arriving in the minute of signing off is fine, at any station. If hours alone leave a spare with no offer, even in a whole crew, `s` names everyone whose hours one of their covers would break.
- `s` lists every cover that each spare could take, with its last train and when that would be in. It adds the best whole crew if that saves more than every offer of one spare, or if there's no other offer. A whole crew can have a cover that hours would rule out alone.
- The largest saving comes first, and a tie goes to fewer trains covered, where a train that both spares work counts twice. Then drivers come before conductors, and whoever signs on soonest comes first, but of those who have signed on in time, whoever did so last. Whole crews that still tie go by their driver, then their conductor, and then the shorter cover for the driver. `w` has the same order, and a tie that's left there goes to the train that's due first.

### Sendings
- A sending keeps just the trains that it took. Each train is worked by the spare of the latest standing sending that took it, or else by its booked person. A sending still stands when later ones have taken all its trains.
- To take a sending back, only the day that's left is judged, and not whether the other sendings could have been sent in that order.
- Sending, taking back and `u` each go to the first train of that sending.
- A spare is said to cover for the person whom they took that train from, going by the sendings that stand, and never for themselves.
- `c` and `t` list the standing covers as they were sent, in the order of sending, and the list of spares shows what's left of them. There a cover is in pieces if a taking back has left it with trains that aren't in a row, or aren't all from one person.

### The screen
- The minutes lost so far count each train that has left, with all the lateness that it arrives with.
- A list cuts nothing while it has room, and its columns go by the rows in sight. Stations give way first, and "Lost to" with them. Then come roles, reasons, headings and the times within a phrase, then names, and last the other times and the minutes. Among equals the widest gives way first, and what has no room left is dropped.
