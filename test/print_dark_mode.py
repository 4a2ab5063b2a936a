#!/usr/bin/env python3
"""Prints every screen with dark mode off and on, and expects the same picture both times.

It's a script because a page test can take a picture, but can't look at one.
"""
import pathlib
import subprocess
import sys

# Each has its name, its address, and the steps to take before printing.
VIEWS = [
    ("day", "/", ""),
    ("week", "/week", ""),
    ("cafes", "/cafes", ""),
    ("cafe", "/cafes/1", ""),
    ("breads", "/breads", ""),
    ("holidays", "/holidays", ""),
    ("statements", "/statements", ""),
    ("statement", "/statements?cafe=5", ""),
    ("logbook", "/logbook", ""),
    ("not-found", "/pies", ""),
    ("explanation", "/", 'tab.click("Why 36 Brioche roll for The Lark?"); '),
]

MODES = {"light": "false", "dark": "true"}


def picture(name, mode):
    return pathlib.Path(f"tmp/screenshots/print-{name}-{mode}.png")


lines = []
for name, address, steps in VIEWS:
    for mode, is_dark in MODES.items():
        picture(name, mode).unlink(missing_ok=True)
        lines.append(
            f'tab = open_blank_tab(); tab.set_dark_mode({is_dark}); tab.visit("{address}"); {steps}'
            f'tab.set_printing(true); wait(1s); tab.screenshot("print-{name}-{mode}", whole_page: true)'
        )

subprocess.run(
    ["stet", "eval", "site/src/app.stet"],
    input="\n".join(lines), text=True, stdout=subprocess.DEVNULL, check=True,
)
unlike = [
    name for name, _, _ in VIEWS
    if picture(name, "light").read_bytes() != picture(name, "dark").read_bytes()
]
if unlike:
    sys.exit(f"Dark mode changes the printout of: {', '.join(unlike)}. See tmp/screenshots.")
