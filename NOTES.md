# Notes

## Open questions about the spec
- **What form do the break rules take?** Here a rule says "no more than so many minutes from a departure to a later arrival without a break of so many minutes". There is no limit on the length of a whole duty, and nobody signs off, so a spare can be used at any time after signing on.
- **What is a late minute?** Here it is a minute by which a train arrives late. A train is one run from one station to another with one vehicle, one driver and one conductor. A service that changes crew on the way has to be listed as two trains.
- **How does a spare get to the train?** Here they don't travel: a spare can only take over at the station where they stand by. Nobody rides as a passenger or takes a taxi, in a booked duty either.
- **How much does a spare take over?** Here, all that is left of the duty. The person relieved is stood down.

## Rules that must always hold
1. No train leaves before it is due, or before its vehicle, its driver and its conductor are all there.
2. No train leaves until its crew has had the breaks that the rules require.
3. Nobody works two trains at once.
4. Nobody starts from a station that they haven't reached.
5. Every late minute is attributed exactly once.
6. A train is only said to wait for something that really wasn't ready, and it leaves as soon as it can.
7. Sending in a spare doesn't change the trains that were due before, and taking the spare back restores the day.
