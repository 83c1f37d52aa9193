# Notes

## Rules that must always hold
1. No train leaves before it is due, or before its vehicle, its driver and its conductor are all there.
2. No train leaves until its crew has had the breaks that the rules require, over all their trains.
3. Nobody works two trains at once.
4. Nobody starts from a station that they haven't reached.
5. Every late minute is attributed exactly once, and every link leads to a train that had minutes from the same origin.
6. A train is only said to wait for something that really wasn't ready, and it leaves as soon as it can.
7. Sending in a spare doesn't change the trains that were due before, and taking the spare straight back restores the day.
8. Passing lateness on never makes it grow. Apart from an extra break, a train takes over no more minutes from an origin than one of the trains that it waited for had from that origin.
9. No spare ever arrives after signing off, whatever is sent or taken back later.
10. An offer's saving is just what sending it takes off the day.
11. Taking a sending back changes the minutes lost by just what `t` showed.
12. Pressing `u` straight afterwards restores the day and its sendings as they were.
13. A break is never the waiting train's own "Tight plan" if it wouldn't have been needed with no delays and lateness made it due.
14. A saving or a cost is never shown beside only part of the crew that it belongs to. Every list shows an offer or a sending whole or not at all.

## Other rules
- A train is one run from one station to another with one vehicle, one driver and one conductor. A service that changes crew on the way has to be listed as two trains.
- A late minute is a minute by which a train arrives late.
- A break rule says "no more than so many minutes from a departure to a later arrival without a break of so many minutes". There is no limit on the length of a booked duty, whenever its person signs off.
- Each person and vehicle works their trains in the booked order. Nothing is canceled or swapped, and no train makes up time on the way.
- Any gap between an arrival and the member's next departure counts as a break if it's long enough, even one spent waiting for a late train. Changing trains happens within it. Standing by isn't work.
- Whether a break is due is judged at departure, by the train's booked running time. A delay on the route can still carry someone over the limit, and they then rest before their next train.
- A train that by itself runs longer than a rule's `max_work` is refused. A rule with a break of 0 asks for nothing.
- A changeover or a break that's booked too short isn't refused. The train waits, and those minutes have the origin "Tight plan", as do those spent waiting for someone to sign on.
- A vehicle is ready from 00:00 at the station where its first train starts.
- Two delays at the start of one train overlap, and the first in delays.csv is charged with the minutes that they share. Two on its route add up, and the later in the file is the newer.
- When several things aren't ready, the train waits out the first of its own delay, its vehicle, its driver and its conductor, and then looks again. The others are only charged with what's left, and show as "also not ready" if that's nothing.
- Slack absorbs a late train's oldest minutes, so its newest are the ones passed on.
- Those who come off the same late train pass its newest minutes on together: once, and from oldest to newest, in the order in which they're waited for. If it has too few, the rest of the wait is "Tight plan", charged to whoever is waited for later. Within one wait, those minutes come before any that are passed on.
- A break is extra if it wouldn't have been due on time, or wouldn't have been needed there in the day with no delays and the same people on the trains. It's needed on a day if without it that train would take the member over the limit, at the times that it then runs.
- An extra break is charged to the lateness that made it due. So a delay of one minute can cost thirty. It only counts from when the member would have been ready without it, after their changeover and any shorter break that was due anyway.
- That lateness is the train's own, or if the member couldn't even have left on time, that of the train which cut their last break short. That's their last booked break, unless this one is due on time, and then it's the last that they have with no delays. If they left sooner after that one than with no delays, its slack runs to when they really left, unless that leaves no time for it.
- The oldest minutes of that lateness use up the slack that the break rule had. Of the origins that the rest came from, the one with most minutes on that train is charged with the whole break, and the newer wins a tie. It can be an earlier train's "Tight plan".
- If it would be the waiting train's own "Tight plan", and the break isn't needed with no delays, those minutes use up the slack first, and the train's other minutes are charged. If they're more than the slack by themselves, two others come before those: a train that cut short the member's last break of the day with no delays, and then one that made someone later than on that day for an extra break that this "Tight plan" brought on.
- Following a link goes to that train's newest share from the same origin.
- The minutes lost "so far" count each train that has left, with all the lateness that it arrives with.
- Spares don't travel: a spare stands by at their own station, and after a cover, where it ended. Nobody rides as a passenger or takes a taxi, in a booked duty either.
- A cover takes one or more trains in a row from whoever now works the first of them, who may be another spare. The row is among the trains that this person has now, so it passes over any that are covered already.
- The person relieved waits at that station, and takes their duty back after the cover. So a cover ends where their next train leaves from that station, or with their last train. Booked crew never become spares.
- A spare can be sent again, earlier or later in the day, if all their trains still join up, from station to station and with no overlap by the timetable. One who has lost all their trains to another stands by at their own station again.
- Spares keep the same changeovers and breaks as booked crew, and the train waits for them if they haven't signed on.
- Nothing is offered that would have any spare arrive after signing off, in the day as it would then run. Arriving in that minute is fine, at any station.
- If hours alone leave a spare with no offer, `s` names everyone whose hours one of their covers would break. A spare who's in the whole crew has an offer.
- `s` lists every cover that each spare could take. It adds the best whole crew if that saves more than every offer of one spare, or if there's no other offer. A whole crew can have a cover that hours would rule out alone.
- The largest saving comes first, and a tie goes to fewer trains covered, where a train that both spares work counts twice. Then drivers come before conductors, and whoever signs on soonest comes first, but of those who have signed on in time, whoever did so last. Whole crews that still tie go by their driver, then their conductor, and then the shorter cover for the driver.
- `w` lists the first offer of `s` for each departure where that saves time, in the same order. A tie that's left goes to the train that's due first.
- A sending keeps just the trains that it took. Each train is worked by the spare of the latest standing sending that took it, or else by its booked person. A sending still stands when later ones have taken all its trains.
- A sending can be taken back just if everyone's trains would still join up, and no spare would arrive after signing off. Only the day that's left is judged, and not whether the other sendings could have been sent in that order.
- A spare is said to cover for the person whom they took that train from, going by the sendings that stand, and never for themselves.
- `c` and `t` list the standing covers as they were sent, and the list of spares shows what's left of them. There a cover is in pieces if a taking back has left it with trains that aren't in a row, or aren't all from one person.
- `u` undoes the latest sending or taking back, and goes to that sending's first train. Once every sending has been taken back, the screen is as it was before any, but for the keys `t` and `u`.
- Names of trains, people and stations have to match exactly, apart from spaces around them.
- In a crew.csv with no `signs_off`, a further column counts as empty if all its cells below the heading are blank, whatever that heading is. One that's refused and has no heading is named by its number.
- A list's columns go by the rows in sight. Stations give way first, and "Lost to" with them. Then come roles, reasons, headings and the times within a phrase, then names, and last the other times and the minutes. Among equals the widest gives way first, and what has no room left is dropped.
