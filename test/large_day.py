#!/usr/bin/env python3
"""Runs a day of 2,000 trains, or as many lines of 20 as the argument says, through the program."""
import sys
import time

from day_files import clock, write
from terminal import Terminal

LINES = int(sys.argv[1]) if len(sys.argv) > 1 else 100

# Each line's crew works out and back ten times with no slack, and has a fresh vehicle each time. So
# its first train's delay reaches all twenty, and a whole spare crew can save the last eighteen.
timetable, crew, duties = [], [], []
for line in range(LINES):
    crew += [f"D{line},driver,Hub,5:00", f"C{line},conductor,Hub,5:00"]
    for leg in range(20):
        train, departs = f"L{line}-{leg}", 360 + line % 30 + 45 * leg
        start, end = ("Hub", f"End {line}") if leg % 2 == 0 else (f"End {line}", "Hub")
        timetable.append(f"{train},V{line}-{leg // 2},{start},{clock(departs)},{end},{clock(departs + 40)}")
        duties += [f"D{line},{train}", f"C{line},{train}"]

write("timetable.csv", "train,vehicle,from,departs,to,arrives", timetable)
write("crew.csv", "name,role,station,signs_on", crew + ["Sam,driver,Hub,5:00", "Tess,conductor,Hub,5:00"])
write("duties.csv", "name,train", duties)
write("breaks.csv", "role,max_work,break", ["driver,,5", "conductor,,5", "vehicle,,5", "driver,1200,30"])
write("delays.csv", "train,where,minutes,reason", [f"L{line}-0,route,10,Leaves" for line in range(LINES)])

began = time.monotonic()
terminal = Terminal(".")
terminal.press("\x1b[F", then=f"{200 * LINES} of {200 * LINES} min lost")
terminal.press("o", then="Slowed on the way: Leaves")
print(f"loaded and traced after {time.monotonic() - began:.1f} s")

# A search can be given up, and begun again.
terminal.press("w", then="Trying the spares")
terminal.press("q", then="It began on this train")
terminal.press("w", then="saves 180 min")
print(f"searched after {time.monotonic() - began:.1f} s")
terminal.press("\r", then="Relief saves 180 min")
terminal.press("t", then="costs 180 min")
terminal.press("\rc", then="No spare has been sent in")
terminal.press("qu", then="Relief saves 180 min")
terminal.quit()
