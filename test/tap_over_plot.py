#!/usr/bin/env python3
"""Taps the triangle on a phone, while a plot waits behind an open route.

The plot's panel comes back under the finger, and a browser sends a tap's click to whatever is there
when the finger lifts. A page test's finger sends no such click.
"""
import time

from browser import begin, new_profile, open_until_killed

TAKE_BACK = ".plotting .row button:last-child"


def press(tab, selector, then_shows):
    tab.run(f"document.querySelector('{selector}').click()")
    tab.wait_for(then_shows)


def middle_of(tab, selector):
    box = tab.run(f"document.querySelector('{selector}').getBoundingClientRect().toJSON()")
    return {"x": box["x"] + box["width"] / 2, "y": box["y"] + box["height"] / 2}


def tap(tab, place):
    for kind, fingers in [("touchStart", [place]), ("touchEnd", [])]:
        tab.call("Input.dispatchTouchEvent", type=kind, touchPoints=fingers)
        time.sleep(0.1)


def check(tab):
    tab.wait_for("Best at this balance")
    tab.call("Emulation.setDeviceMetricsOverride", width=390, height=800, deviceScaleFactor=1, mobile=True)
    tab.call("Emulation.setTouchEmulationEnabled", enabled=True)
    press(tab, ".choice .primary", "Saved as A")
    press(tab, "#plot", "Where to?")
    for hour in ["03", "06"]:
        press(tab, ".plotting .row button", f"It's Mon {hour}:00.")

    # Opening scrolls the page, so the button's place is taken after that.
    press(tab, ".saved header button", "Saved route A")
    press(tab, ".choice > button", "Where to?")
    place = middle_of(tab, TAKE_BACK)
    press(tab, ".saved header button", "Saved route A")
    assert tab.run("!!document.elementFromPoint({x}, {y}).closest('.balances')".format(**place))

    tap(tab, place)
    tab.wait_for("Where to?")
    time.sleep(1)
    assert "It's Mon 06:00." in tab.text(), "The tap took a step back."

    # A tap that's meant for the button still works.
    tap(tab, middle_of(tab, TAKE_BACK))
    tab.wait_for("It's Mon 03:00.")


url = begin()
with new_profile() as profile, open_until_killed(profile, url) as tab:
    check(tab)
