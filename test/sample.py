#!/usr/bin/env python3
"""Steps through the sample day in the built program."""
from pathlib import Path

from terminal import Terminal

terminal = Terminal(Path(__file__).resolve().parent.parent / "sample")
terminal.press("  ", then="Departure 3 of 42 51 of 814 min lost")
terminal.quit()
