#!/usr/bin/env python3
"""Times w and t on 500 trains, in duties of ten, with six spares.

The argument is the hour from which the spares sign on. It's slowest if that's after most trains.
"""
import sys
import time

from day_files import clock, write
from terminal import Terminal

DUTIES = 50
HOUR = int(sys.argv[1]) if len(sys.argv) > 1 else 5

# Every train ends where it began, so each spare can take every cover and there's most to try. The
# teams are mixed afresh for each round of trains, so a change reaches much of the day.
timetable, duties, delays = [], [], []
for leg in range(10):
    for slot in range(DUTIES):
        train, departs = f"T{leg}-{slot}", 360 + 60 * leg + slot % 10
        timetable.append(f"{train},V{slot},Hub,{clock(departs)},Hub,{clock(departs + 45)}")
        duties += [f"D{(slot + 7 * leg) % DUTIES},{train}", f"C{(slot + leg * leg) % DUTIES},{train}"]
        if (slot + 3 * leg) % 7 == 0:
            delays.append(f"{train},route,{5 + slot % 30},Leaves")

roles = ["driver", "conductor"]
crew = [f"{role[0].upper()}{number},{role},Hub,5:00," for role in roles for number in range(DUTIES)]
spares = [f"Spare {role} {hour},{role},Hub,{hour}:00,23:00" for role in roles for hour in range(HOUR, HOUR + 3)]
rules = [f"{role},{rule}" for role in roles for rule in (",5", "240,20", "330,40")]

write("timetable.csv", "train,vehicle,from,departs,to,arrives", timetable)
write("crew.csv", "name,role,station,signs_on,signs_off", crew + spares)
write("duties.csv", "name,train", duties)
write("breaks.csv", "role,max_work,break", rules + ["vehicle,,5"])
write("delays.csv", "train,where,minutes,reason", delays)

terminal = Terminal(".")
terminal.press("w", then="Trying the spares")
began = time.monotonic()
terminal.escape(then="q quit")
stopped = time.monotonic() - began
print(f"stopped after {stopped:.1f} s")

began = time.monotonic()
terminal.press("w", then="Where a spare would save most")
searched = time.monotonic() - began
print(f"searched in {searched:.1f} s")
assert stopped < 2 and searched < 10

terminal.press("\r", then="Relief saves")

# The spares relieve each other until a dozen sendings stand.
terminal.press("s\r" * 11 + "c", then="Minutes lost")
began = time.monotonic()
terminal.press("qt", then="Take back a sending")
listed = time.monotonic() - began
print(f"listed the sendings in {listed:.1f} s")
assert listed < 2

terminal.press("\r", then="q quit")
terminal.quit()
