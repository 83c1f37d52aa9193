# Notes

## Open questions about the spec
- **When several delays lead up to an extra break, which is charged with it?** Here the largest of those that took the train over the limit is charged with all of it, going by their minutes on that train. So if slack has absorbed 19 minutes of a 20-minute fault, a later one of 2 can still take a break that the first would have made due alone. The break could instead be split between them, or the day replayed without each.
- **Should `w` try every spare who signs on late?** Here it tries one only if nobody of that role is there in time, so on about 1 drawn day in 2,500, `s` shows a larger saving than `w` finds. Trying them all would make the search several times slower at a station with many spares.

## Rules that must always hold
1. No train leaves before it is due, or before its vehicle, its driver and its conductor are all there.
2. No train leaves until its crew has had the breaks that the rules require.
3. Nobody works two trains at once.
4. Nobody starts from a station that they haven't reached.
5. Every late minute is attributed exactly once, and every link leads to a train that had minutes from the same origin.
6. A train is only said to wait for something that really wasn't ready, and it leaves as soon as it can.
7. Sending in a spare doesn't change the trains that were due before, and taking the spare back restores the day.
8. Passing lateness on never makes it grow. Apart from an extra break, a train takes over no more minutes from an origin than one of the trains that it waited for had from that origin.

## Other rules
- A train is one run from one station to another with one vehicle, one driver and one conductor. A service that changes crew on the way has to be listed as two trains.
- A late minute is a minute by which a train arrives late.
- A break rule says "no more than so many minutes from a departure to a later arrival without a break of so many minutes". There is no limit on the length of a whole duty, and nobody signs off, so a spare can be used at any time after signing on.
- Each person and vehicle works their trains in the booked order. Nothing is canceled or swapped, and no train makes up time on the way.
- Any gap between an arrival and the member's next departure counts as a break if it's long enough, even one spent waiting for a late train. Changing trains happens within it. Standing by isn't work.
- Whether a break is due is judged at departure, by the train's booked running time. A delay on the route can still carry someone over the limit, and they then rest before their next train.
- A train that by itself runs longer than a rule's `max_work` is refused. A rule with a break of 0 asks for nothing.
- A changeover or a break that's booked too short isn't refused. The train waits, and those minutes have the origin "Tight plan", as do those spent waiting for someone to sign on.
- A vehicle is ready from 00:00 at the station where its first train starts.
- Two delays at the start of one train overlap, and the first in delays.csv is charged with the minutes that they share. Two on its route add up, and the later in the file is the newer.
- When several things aren't ready, the train waits out the first of its own delay, its vehicle, its driver and its conductor, and then looks again. The others are only charged with what's left, and show as "also not ready" if that's nothing.
- Slack absorbs a late train's oldest minutes, so its newest are the ones passed on.
- Those who come off the same late train pass its newest minutes on together: once, and from oldest to newest, in the order in which they're waited for. If it has too few, the rest of the wait is "Tight plan", charged to whoever is waited for later. Within one wait, those minutes come before any that are passed on.
- A break that wouldn't have been due on time is charged to the lateness that made it due. So a delay of one minute can cost thirty. It only counts from when the member would have been ready without it, after their changeover and any shorter break that was due anyway.
- That lateness is the train's own, or if the member couldn't even have left on time, that of the train which cut their last booked break short. Its oldest minutes use up the slack that the break rule had. Of the origins that the rest came from, the one with most minutes on that train is charged with the whole break, and the newer wins a tie.
- Following a link goes to that train's newest share from the same origin.
- The minutes lost "so far" count each train that has left, with all the lateness that it arrives with.
- Spares don't travel: a spare can only take over at the station where they stand by. Nobody rides as a passenger or takes a taxi, in a booked duty either.
- A spare takes over all that is left of the duty. The person relieved is stood down.
- Each spare is sent once, even if another then takes all of their trains. They keep the same break rules, and the train waits for them if they haven't signed on.
- Spares build on each other. One who's sent in before another on the same duty works up to where the other takes over.
- `w` tries one spare of each role for a train: of those at its station in time, the one who signed on last, or else the next to sign on. It lists a whole crew only where that beats either alone. Waiting for a spare to sign on can save time, by giving someone else their break, so `s` can now and then show a larger saving from a spare whom `w` doesn't try.
- Names of trains, people and stations have to match exactly, apart from spaces around them.
