# Reviews

## 2027-01-07, at 691c515
One small bug, in what the lists show. No wrong time, saving or cost was found, and no panic.

### Bug
**Long train names hide who is offered, and which trains a cover has.**
- Input: the sample, with "Northern " before each train's name (as in `Northern 2F05`), Marlow renamed `Manchester Piccadilly`, and `Vic,conductor,Manchester Piccadilly,10:00` added to crew.csv. At 80 by 24, press `s` at Northern 2F05. Then press Enter and `t`.
- Right answer: she can tell whom each offer sends, and to which train. README.md says that each offer shows its last train, and sets no limit on names. The ticket says that `t` shows each sending's first and last train, readably at 80 by 24.
- What it did: no offer shows a spare's name, so Tess's and Vic's are the same row twice, and she only learns whom she chose after Enter:

      10:28 Northern 2F… Manchester … conductor… Northern 2F… 17:19 saves 673 min
      10:28 Northern 2F… Manchester … conductor… Northern 2F… 17:19 saves 673 min

  `t` gives both 2F05 and 2F12 as `Northern 2F…`, and every departure in the main list is `Norther…`. At 160 columns the spares' names appear, but the trains' are cut just as short, beside a wide empty space.

### For the owner to decide
These follow README.md or NOTES.md, but could hurt a planner.
1. **A delay on the route can take someone far past their work limit, and nothing says so.** With `driver,60,30`, trains 06:00 to 06:25 and 06:30 to 06:55, and 90 minutes on the second one's route, the driver goes 145 minutes without a break. The panel only says "ready". Should it warn?
2. **Booked crew can be kept past `signs_off`, and nothing says so.** In that day both sign off at 07:00 and arrive at 08:25. Offers aren't checked against booked crew's hours either.
3. **A misspelled `signs_off` heading drops every spare's hours.** With the heading `signs off` and Tess off at 12:00, `w` offers her first, to arrive at 17:19. The only sign is "from 10:00" in the list of spares. Should an unknown column be mentioned?
4. **The same delay entered twice counts twice if it's on the route.** With the sample's three rows of delays.csv pasted in again, the day loses 891 and not 814, with no warning.
5. **Some sendings can't be taken back,** which is the open question in NOTES.md. In the sample, send Uma from 2S06 to 2F12, and then from 2S11 to 2S12. The first is "not possible", with the right reason.

### What was tried
All of it was in the built program, on a pseudo-terminal.
- 160 random days of up to 22 trains, with about 3,000 sendings, 1,270 takings back and 80 refusals, and `u` in between. Times, totals, savings, costs, refusals and crews agreed with a separate model that goes a minute at a time, as did whether a panel speaks of a cover, or of booked crew taking their duty back.
- On 40 of those days `t` was never pressed, and the screen above the keys matched the build from before the ticket (aab80f3) after every step.
- Files with a byte order mark, CR LF, blank rows, spare commas, spaces, repeated rows and columns, control characters and Latin-1. Files that were empty, cut short, reached by a link or removed while the program ran. Delays of ten days.
- Sixteen sendings at 80 by 24, Enter twice, other keys while a list is open, the mouse, and resizing from 1 by 1 to 300 by 100 with each list open.
- Speed, with twelve spares on staggered hours. `w` took 3 seconds on 960 trains in duties of twelve, 14 on 480 in duties of 48, and 27 on 1,920 in duties of 24. Esc stopped it within 2 seconds, and `s` took under half a second.
