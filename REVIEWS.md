# Reviews

## 2027-01-07, at 691c515
One small bug, in what the lists show. No wrong time, saving or cost was found, and no panic.

### Bug
**Long train names hide who is offered, and which trains a cover has.**
- Input: the sample, with "Northern " before each train's name (as in `Northern 2F05`), Marlow renamed `Manchester Piccadilly`, and `Vic,conductor,Manchester Piccadilly,10:00` added to crew.csv. At 80 by 24, press `s` at Northern 2F05. Then press Enter and `t`.
- Right answer: she can tell whom each offer sends, and to which train. README.md says that each offer shows its last train, and sets no limit on names. The ticket says that `t` shows each sending's first and last train, readably at 80 by 24.
- What it did: no offer shows a spare's name, so Tess's and Vic's are the same row twice, and she only learns whom she chose after Enter:

      10:28 Northern 2F… Manchester … conductor… Northern 2F… 17:19 saves 673 min
      10:28 Northern 2F… Manchester … conductor… Northern 2F… 17:19 saves 673 min

  `t` gives both 2F05 and 2F12 as `Northern 2F…`, and every departure in the main list is `Norther…`. At 160 columns the spares' names appear, but the trains' are cut just as short, beside a wide empty space.

### For the owner to decide
These follow README.md or NOTES.md, but could hurt a planner.
1. **A delay on the route can take someone far past their work limit, and nothing says so.** With `driver,60,30`, trains 06:00 to 06:25 and 06:30 to 06:55, and 90 minutes on the second one's route, the driver goes 145 minutes without a break. The panel only says "ready". Should it warn?
2. **Booked crew can be kept past `signs_off`, and nothing says so.** In that day both sign off at 07:00 and arrive at 08:25. Offers aren't checked against booked crew's hours either.
3. **A misspelled `signs_off` heading drops every spare's hours.** With the heading `signs off` and Tess off at 12:00, `w` offers her first, to arrive at 17:19. The only sign is "from 10:00" in the list of spares. Should an unknown column be mentioned?
4. **The same delay entered twice counts twice if it's on the route.** With the sample's three rows of delays.csv pasted in again, the day loses 891 and not 814, with no warning.
5. **Some sendings can't be taken back,** which is the open question in NOTES.md. In the sample, send Uma from 2S06 to 2F12, and then from 2S11 to 2S12. The first is "not possible", with the right reason.

### What was tried
All of it was in the built program, on a pseudo-terminal.
- 160 random days of up to 22 trains, with about 3,000 sendings, 1,270 takings back and 80 refusals, and `u` in between. Times, totals, savings, costs, refusals and crews agreed with a separate model that goes a minute at a time, as did whether a panel speaks of a cover, or of booked crew taking their duty back.
- On 40 of those days `t` was never pressed, and the screen above the keys matched the build from before the ticket (aab80f3) after every step.
- Files with a byte order mark, CR LF, blank rows, spare commas, spaces, repeated rows and columns, control characters and Latin-1. Files that were empty, cut short, reached by a link or removed while the program ran. Delays of ten days.
- Sixteen sendings at 80 by 24, Enter twice, other keys while a list is open, the mouse, and resizing from 1 by 1 to 300 by 100 with each list open.
- Speed, with twelve spares on staggered hours. `w` took 3 seconds on 960 trains in duties of twelve, 14 on 480 in duties of 48, and 27 on 1,920 in duties of 24. Esc stopped it within 2 seconds, and `s` took under half a second.

## 2027-01-07, second review, at 4e58054
One bug, in where late minutes are said to come from. No wrong time or total was found, and no panic. The code hasn't changed since the first review, so its bug and its five points stand.

### Bug
**After one break that's booked a little short, a later break that only a delay made due is blamed on "Tight plan".**
- Input: Ann (driver) and Kofi (conductor) sign on at A at 05:00, and both work all four trains below. The only rule is `driver,100,30`, and the only delay is `T3,route,13,Cow`. Press End, and then `c`.

      train,vehicle,from,departs,to,arrives
      T1,V,A,06:00,B,07:00
      T2,V,B,07:28,A,08:10
      T3,V,A,08:15,B,08:35
      T4,V,B,08:45,A,09:08

- Right answer: all 33 of T4's late minutes come from the cow, with a link to T3. So `c` has 46 for the cow, and 2 for "Tight plan" on T2, which waits until 07:30 for Ann to finish her break. From there she has 98 minutes of work, and with delays.csv emptied the program itself runs T4 on time. NOTES.md charges a break that wouldn't have been due on time "to the lateness that made it due". README.md, under "What's proved", says that a wait is only this train's "Tight plan" if the person would "have kept it waiting even had that train been on time", and with T3 on time Ann doesn't.
- What it did: `c` has 26 for the cow, 2 for T2, and 20 for "Tight plan on T4". Those 20 are T4's largest share, so the panel opens on them, and Enter and `o` lead nowhere:

      ▸   20 min Driver Ann needed a 30 min break that the plan has no room f… 2/3
      It began on this train.

  The planner is sent to mend a gap before T4 that's long enough. Book T2 from 07:30 to 08:12, and every train runs at the same times as before, but the cow has all 46.
- It happens with a train's own delay too. With `T4,start,3,Cow` as the only delay, 17 of T4's 20 minutes are "Tight plan".
- Of 200 random days with tight bookings, two blamed "Tight plan" for a break on a train that leaves on time when there are no delays.

### For the owner to decide
1. **A spare at a misspelled station is never offered, and nothing warns of it.** In the sample with Tess at `marlow`, the best saving in `w` is 404 and not 673. NOTES.md does say that names must match exactly. Should a station that no train uses be refused?
2. **`w` takes minutes if duties are very long.** With 1,600 one-minute trains in duties of 100, all delayed, and six spares on staggered hours, `w` took 264 seconds, Esc took 11 to stop it, and `s` took 4. A shuttle of 214 trains in duties of 72, with twelve spares, took 11 seconds. Does any depot have days like the first?
3. **More is cut short at 80 columns than train names.** A delay's reason of over 50 characters hides its train in `c`. After a sending on a day of 8,000 trains, the heading reads `Departure 8000 of 80…    Relief saves nothi…`.

### What was tried
All of it was in the built program, on a pseudo-terminal. The first review checked times, savings and takings back, so this one checked the explanations.
- 400 random days of 8 to 22 trains with no spares, half of them with breaks, changeovers or signings on that are booked too tight. Tab went to each of about 7,400 shares, Enter along 8,300 links, and Backspace back again.
- On those days, the order of departures, the minutes lost so far, and who "waited" or was "also not ready" agreed with a separate model that goes a minute at a time. The shares added up, and each history named the origin that its links led to, the right number of trains, and people or vehicles that were on them.
- Every departure of the sample at 80 by 24, with and without a spare. Page Up and Down, Tab in a list, and keys typed ahead of `w`.
- Stray and unclosed quotes, a reason with a line break, a comma or wide characters, semicolons, a repeated header, short rows, and odd numbers and times. Each was read rightly or refused with the file and the reason.
- No terminal, a file in place of the folder, piping it into itself, SIGTERM, SIGINT, SIGHUP, and closing the terminal.
- 8,000 trains that each have a delay, with 200 shares on a train. It opened in half a second and used 250 MB. Stepping, `o`, `c`, `s` and `t` each took 0.2 seconds or less, and `w` took 87 with four spares.
