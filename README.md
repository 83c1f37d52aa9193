# The Delay Changed Trains

This is a terminal program for a depot planner who wants to know why a train was late. It replays a railway day one departure at a time, and shows how lateness passed from train to train through their vehicles, drivers and conductors. The planner can then send in a spare crew member, and see how many minutes that would have saved.

## Try it
Build the program, and open the sample day in a terminal of at least 80 columns by 24 rows. It changes no file.

    stet build
    tmp/main sample

In the sample, points fail at Fellside at 07:18, and the 19:20 to Saltby leaves late. Press End and then ← four times to reach that train, and `o` to go back to the fault. Now press `w` to find where a spare would save most, Enter to send her, and `c` to compare the two days:

    Where it began                                             Booked Now Saved
    The whole day                                                 814 141   673
    Points failure on 2F02, 07:18 from Fellside                   602 124   478
    Sheep on the line on 2F12, 16:36 from Fellside                206  11   195
    Sticking door on 2N03, 10:54 from Marlow                        6   6     0

    Sent conductor Tess from 2F05 at Marlow to 2F12

Press `q` twice to quit.

## Reading a late train
The minutes by which a train arrives late are divided into **shares**, each of which has one reason, such as waiting for the driver. A share's **origin** is where its minutes began. If an earlier train passed them on, the share has a **link** to that train, and following the links leads to the origin.

An origin is usually one of the delays that you supplied. But if the plan itself gives a vehicle or a person too little time before a train, that train waits, and the origin is called **Tight plan**.

Lateness can also make someone need a break that they wouldn't have needed on time, or on the same day with no delays. That is an **extra break**, and it's charged to the lateness that made it due, so a delay of one minute can cost thirty. That lateness can be an earlier train's Tight plan, even if the day with no delays doesn't need the break.

The minutes charged to a delay aren't what removing it would save, since something else may have held the same trains. Only the figures for spares are worked out by running the day again.

## Sending spares
A **spare** is anyone with no booked duty. In a **cover**, a spare takes over one or more trains in a row from the person who works them. That person waits at the station, and takes their duty back afterwards. The spare stands by where the cover ends, and can be sent again.

An **offer** is a cover that could be sent, with what it would save. It can also be a **whole crew**, which is a driver and a conductor together. An offer that you accept becomes a **sending**. You can take any sending back and keep the others, unless that would leave someone at the wrong station, on two trains at once, or a spare working after signing off. It's then marked "not possible", and selecting it says why.

## Keys
| Key | What it does |
|-|-|
| → ↓ Space | Step to the next departure, in the order in which the trains really left |
| ← ↑ | Rewind. Home, End, Page Up, Page Down and the mouse go further |
| Enter | Follow the link of the share that's marked ▸. A ● marks the trains on the way |
| `o` | Follow the links all the way to the origin |
| Backspace | Come back along a link |
| Tab | Mark another share of this train's lateness |
| `s` | List the offers for this departure, and below them each spare's station, hours and covers |
| `w` | List each departure's best offer, where that saves time |
| `t` | List the sendings, with what taking each back would cost or save |
| ↑ ↓ Enter in a list | Choose an offer and send it, or choose a sending and take it back |
| → ← in a list | Scroll the spares or the covers below it, if there are too many to fit |
| `u` | Undo the latest sending or taking back |
| `c` | Compare the minutes lost with and without the spares, and list the covers sent |
| Esc | Close a list, or stop `w` |
| `q` | Close a list, or quit |

## Your own day
Put five CSV files in a folder, as in [sample/](sample), and give the program that folder.

| File | Columns | What a row is |
|-|-|-|
| timetable.csv | train, vehicle, from, departs, to, arrives | One run between two stations, with a name of its own |
| crew.csv | name, role, station, signs_on, signs_off | A `driver` or a `conductor`. `signs_off` only limits spares, and can be empty or left out |
| duties.csv | name, train | A train that this person works. Each train needs one driver and one conductor |
| breaks.csv | role, max_work, break | A rule. `driver,250,30` means no more than 250 minutes without a break of 30. `driver,,5` is a changeover of 5 minutes between any two trains, and `vehicle,,5` is the same for vehicles. A role can have several |
| delays.csv | train, where, minutes, reason | An original delay. At the `start`, it holds the train until that long after it was due. On the `route`, it lengthens the journey |

The program refuses, with the reason, a plan that books someone on two trains at once or from a station where they won't be, and a spare at a station that no train uses. It ignores other columns. But if crew.csv has no `signs_off`, any other column there has to be empty, in case it holds the hours under a misspelled heading.

## Limits
- Times run from 00:00 to 47:59, so ten past midnight is 24:10. A delay, a break or a limit on work is from 0 to 1440 minutes.
- A break is judged by a train's booked running time, so a delay on the route can still take someone over their limit. Booked crew can also be kept past their hours.
- At 80 columns, the lists show trains' names of up to 14 characters and people's of up to 16 in full, unless the day runs past 99:59 or loses a million minutes. A wide character, as in Chinese, counts as two.
- Only `w` is slow on a large day. With six spares, it searches 500 trains in one to six seconds. With two, it takes about three seconds for 2,000 trains, and about 45 for 8,000.

[NOTES.md](NOTES.md) has the finer rules, such as who is charged when two things are late at once.

## What's proved
`stet prove` shows that these hold for any plan that's accepted, through every sending and taking back. The proofs begin after the files have been read, and stop short of the screen. They don't show that the program never panics.

- A train leaves in the first minute in which it's due, its own delays are over, and its vehicle, driver and conductor are there and have had any break that's due. Whatever it waited for really wasn't ready, and it waited for things in the order that NOTES.md gives.
- Nobody works two trains at once, or starts from a station that they haven't reached.
- A train's shares add up to exactly the minutes that it arrived late, and the totals by origin add up to the minutes that the day lost.
- Each late minute is charged to what the train was waiting for in that minute, or to the delay that slowed it. It has the origin and the link that NOTES.md gives it, and a link leads to an earlier train that has minutes from the same origin.
- Apart from an extra break, passing lateness on never makes it grow.
- Apart from an extra break, a wait for someone off another train is only this train's Tight plan if the timetable leaves too little time for a changeover or a break. They need that one with no delays too, unless a delay let them leave sooner on one of their trains.
- An extra break is only this train's own Tight plan if it's needed with no delays too, or if the train has so far lost time to nothing else.
- A cover moves one person's trains to the spare and changes nobody else. The trains that were due before it run as they did.
- No spare ever arrives after signing off.
- Sending an offer, or taking a sending back, changes the minutes lost by just the figure that was worked out for it.
- Taking a sending back removes just that one, and changes nobody on a train that it didn't take. Choosing one that's "not possible" changes nothing.
- `u` straight after a sending or a taking back restores the day and its sendings.

Three more things are checked as the program runs, and it panics sooner than show a wrong answer. Every share has some minutes, every extra break has something that brought it on, and everyone's trains still join up when an offer is sent. No test has made any of those fail.

## What's only tested
`stet test --scripts` runs the tests. Many of them draw days at random, and compare the results with a plain model that goes a minute at a time.

- Reading the five files is only tested, and so is which days are refused.
- So is the choice of offers: who is offered, that none is left out, that a whole crew is the best one, their order and their arrival times, and whose hours rule a spare out. So is that Enter sends the very spares and trains of the selected offer.
- So is that `t` only refuses a sending that the others can't do without, and that a spare leaves the shares of earlier trains alone.
- So is that a train's own Tight plan is never charged with a break that isn't needed with no delays, until a delay has let some train leave sooner.
- So is everything on the screen. That includes the keys, the wording, which names fit, the heading, each line of `c`, which share a link goes to, who is said to have carried a delay, and who is said to be covering for whom.
