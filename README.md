# The Delay Changed Trains

Replays a railway day in the terminal, to show lateness passing between trains through their vehicles, drivers and conductors, and where a spare crew would have stopped it.

    stet build
    tmp/main sample

In the sample, points fail at Fellside at 07:18, and the 19:20 to Saltby leaves late. Press End and then ← four times to reach it, and `o` to go back to the fault. Then press `w`, Enter and `c`: one spare conductor covers eight trains, and saves 673 of the day's 814 minutes.

| Key | What it does |
|-|-|
| → ↓ Space | Step to the next departure, in the order in which the trains really left |
| ← ↑ | Rewind. Home, End, Page Up and Page Down go further |
| Enter | Follow the link to the train that passed the lateness on. A ● marks the trains on the way |
| `o` | Follow the links all the way to the origin |
| Backspace | Come back along a link |
| Tab | Trace another share of this train's lateness |
| `s` | List the covers that the spares could take from this departure, and send one |
| `w` | List each departure's best offer, where that saves time, and send one |
| `t` | List the sendings that stand, and take one back |
| `u` | Undo the latest sending or taking back |
| `c` | Compare the minutes lost with and without the spares, and list the covers sent |
| → ← in a list | Scroll the spares or the covers below it, if there are too many to fit |
| Esc | Close a list, or stop `w` |
| `q` | Close a list, or quit |

It's laid out for 80 columns by 24 rows or more, and it changes no file. A list cuts nothing while it has room, and then stations, roles and reasons give way before the name of a train or a person does. At 80 columns, **trains' names of up to 14 characters and people's of up to 16 always fit** in the departures, `s`, `w`, `t` and `c`, short of a day that runs past 99:59 or loses a million minutes. A wide character, as in Chinese, counts as two. A whole crew is shown whole or not at all, so a list may end in a blank row.

**The minutes charged to a delay aren't what removing it would save.** They say where each late minute came from. Without that delay, another may have held the same train, and a delay can even help the day by giving someone a break. Only an offer's saving and the figures in `t` are worked out by running the day again.

## Covers
A spare covers one or more trains in a row for whoever works them, who may be another spare. That person waits at the station and takes their duty back, so a cover ends where their next train leaves from that station, or with their last train. The spare then stands by where it ended, and can be sent again, earlier or later in the day, as long as all their trains join up. In the sample, Tess can cover 2F05 to 2F06 and then 2S11 to 2S12, and save the same 673 minutes with four trains.

Each offer shows its last train, when that would be in, and the saving. A whole crew is offered if it beats every spare alone. Nothing is offered that would bring any spare in after they sign off, and `s` says whose hours leave a spare with no offer. Below the offers is every spare's station, hours and covers.

## Taking a sending back
`t` lists the sendings that stand, in the order in which they were sent, with what taking each back would cost or save over the day as it stands. A whole crew is one sending. ↑ and ↓ choose one, and Enter takes it back and goes to its first train. The others keep just the trains that they took, so each train is then worked by the spare of the latest remaining sending that took it, or else by its booked person. In the sample, send Sam from 2F05 to 2S06 and then Tess to 2F12, and `t` shows that Sam's costs nothing to take back.

A sending is marked "not possible" if without it someone would be at the wrong station or on two trains at once, or a spare would arrive after signing off. Select it to see who and why. Taking back the sending that depends on it may free it, and `u` always works.

## Your own day
Put five CSV files in a folder, as in [sample/](sample). Their rows can be in any order, which only matters for settling a tie. Times run from 00:00 to 47:59, so ten past midnight is 24:10, and minutes run from 0 to 1440.

| File | Columns | A row is |
|-|-|-|
| timetable.csv | train, vehicle, from, departs, to, arrives | One run between two stations, with a name of its own |
| crew.csv | name, role, station, signs_on, signs_off | A `driver` or a `conductor`. Anyone with no duty is a spare. `signs_off` only limits spares, and can be empty or left out |
| duties.csv | name, train | A train that this person works. Each train needs one driver and one conductor |
| breaks.csv | role, max_work, break | A rule. `driver,250,30` means no more than 250 minutes without a break of 30. `driver,,5` means 5 minutes between any two trains, and `vehicle,,5` is a turnaround. A role can have several |
| delays.csv | train, where, minutes, reason | An original delay. At the `start`, it holds the train until that long after it was due. On the `route`, it lengthens the journey |

A plan that books someone on two trains at once, or from a station where they won't be, is refused with the reason. So is a spare at a station that no train leaves from or arrives at. Other columns are ignored, but if crew.csv has no `signs_off` it's refused for any other column with something in it, which could be the hours under a misspelled heading. An empty `signs_off` column will do if nobody has hours. [NOTES.md](NOTES.md) has the finer rules, such as who is charged when two things are late at once.

## When two bring the same delay
Those who come off the same late train pass its newest minutes on together, once and in order, as if one person had carried them all.

A delay can also reach a train by way of two different trains. Then **whoever is waited for first brings it, and whoever is waited for later brings the newest minutes of their own last train that haven't been brought already.** Minutes count as the same if they have the same origin. Say that two trains each have 20 minutes from a door fault and then 2 from a signal, and a third waits 17 minutes for its vehicle off one and 5 more for its driver off the other. The vehicle brings 15 from the door and the signal's 2, and the driver brings the door's other 5. If there aren't enough left, the plan gave that person too little time, and the rest is "Tight plan".

## Extra breaks
Lateness can make a break due that wouldn't have been needed on time, or in the day with no delays and the same people on the trains. That's an extra break, and it's charged and linked to the lateness that made it due. That lateness can be an earlier train's "Tight plan", even if the day with no delays doesn't need the break.

**Where there's no lateness to charge, the break stays "Tight plan",** though the day with no delays doesn't need it. That happens when a delay lets someone start earlier, say by giving another person a break that the train would have waited for. They then reach their limit sooner, even if all their own trains are on time.

## What's proved
These hold for any plan that's accepted, through every sending and taking back. The proofs begin after the files have been read, and stop short of the screen. They don't show that the program never panics.

When trains run:
- No train leaves before it's due, or before its vehicle, driver and conductor have arrived or signed on, and have had any break that's due. A break is judged by the train's booked running time, so a delay on the route can still take someone over their limit.
- A train leaves in the first minute that it can, and whatever it waited for really wasn't ready.
- When several things aren't ready, it waits for them in this order: its own delays, its vehicle, its driver, its conductor. After each wait it starts again from the first.
- Nobody works two trains at once, or starts from a station that they haven't reached.

Where the late minutes came from:
- A train's shares of lateness add up to exactly the minutes that it arrived late. A day's totals by origin add up to the minutes that it lost.
- Each late minute is charged to the delay, vehicle or person that the train was waiting for in that minute, or to the delay that slowed it.
- Each late minute has the origin and the link that NOTES.md and "When two bring the same delay" give it. So those who come off a late train pass on its newest minutes, once and in order.
- A link leads to an earlier train that has lateness from the same origin. It's the last train of the vehicle or person who is charged.
- Passing lateness on never makes it grow. A train takes over no more minutes from an origin than one of the trains that it waited for had from that origin.
- A wait for someone off another train is only charged to this train's "Tight plan" if the timetable leaves too little time between the two for a changeover or a break. They need that one in the day with no delays too, unless they've left sooner on one of their trains than they do on that day.
- An extra break is the exception to the last three. It can cost more than the lateness that caused it, and can link to any earlier train of this one's vehicle, driver or conductor. If one delay on the train that it's traced to was enough by itself to make it due, it isn't charged to another there that wasn't.
- An extra break is only charged to this train's "Tight plan" if it's needed in the day with no delays too, or if the train has so far lost time to nothing else.

Spares:
- A cover takes one person's trains, from the chosen one to the cover's last, and nothing else changes hands. The trains that were due before it run as they did, and wait for the same things.
- No spare ever arrives after signing off. A spare is anyone with no booked duty, and booked crew can be kept past their hours.
- An offer's saving, in `s` or `w`, is just what sending it takes off the day as it stands.
- Each train is worked by the spare of the latest standing sending that took it, or else by its booked person. So taking a sending back changes nobody on a train that it didn't take.
- Taking a sending back removes just that one, and changes the minutes lost by just the figure in `t`. Choosing one that's "not possible" changes nothing.
- `u` straight after a sending or a taking back restores the day and its sendings as they were.

## What's only tested
Most of this is tested on days that are drawn at random and written out as the five files. They have up to 14 trains and three stations, their own rules for each role, turnarounds, and hours for each person. The results are compared with a plain model that goes a minute at a time (src/model.tests), which also checks the proved rules from the files onward.
- That each train, delay, duty, rule and time of signing on or off in the files reaches the right train or person, that each person has one role, and that a plan is accepted just if it can be worked, its spares are at stations that trains go to, and no heading could have lost anyone's hours.
- That a train's own "Tight plan" is never charged with a break that isn't needed on that day, until a delay has let some train leave sooner.
- That a spare leaves the shares of earlier trains alone.
- Who is offered: that only spares are, that `s` leaves out no cover that could be taken, that its whole crew is the best, and whose hours it names. So are the order of the offers, and the arrival times that they show.
- That `w` lists the first offer of `s` for every departure where that saves time.
- That Enter sends the very spares and trains of the selected offer, and adds them to the end of the list in `t` with the other sendings unchanged.
- That `t` only refuses a sending that the others can't do without, and whom it names.
- Who is said to be covering for whom or taking their duty back, and the lists of covers. The lists, and a spare's taking their own duty back, are only tested on set cases.
- That `c` compares the booked day with the day as it stands, and that each line has its own origin's minutes.
- The heading's saving and its minutes lost so far, and each "ready", "also not ready" or "waited" in a panel.
- Whether a share names an arrival, a changeover or a break, which share a link leads to, and who is said to have carried a delay.
- The screen, its wording and its keys. That includes showing a whole crew whole, and which names fit, both of which are tested on drawn screens and names.

## What's checked as it runs
The program panics, and doesn't show a wrong answer, if a share would have no minutes, if nothing is found to have brought on an extra break, or if a cover is sent that leaves someone's trains not joining up. No test has made any of those happen.

## Speed
`w` searches 500 trains, in duties of ten, with six spares in one or two seconds. It takes up to about six if every spare could take every cover and none has signed on in time. A day of 2,000 trains in duties of twenty, all of them late, opens at once, and `w` searches it with two spares in about three seconds. At 8,000 trains that search takes about 45 seconds, and Esc stops it. `t` runs the day once for each sending, which takes about a tenth of a second for a dozen on 8,000 trains.
