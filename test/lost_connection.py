#!/usr/bin/env python3
"""Runs the built site in Chromium, and takes its server away.

Each change of conditions loads a new worker. A page test has no real one, so it can't see that fail.
"""
from browser import Site, begin, new_profile, open_until_killed

NOTICE = "The search couldn't be loaded."


def set_limit(tab, meters):
    tab.run(f"""{{
      const field = document.querySelector('.settings label:last-child select');
      field.value = '{meters}';
      field.dispatchEvent(new Event('change', {{ bubbles: true }}));
    }}""")
    tab.wait_for(f"Over the {meters} m limit")


def press_in_triangle(tab, key):
    event = f"new KeyboardEvent('keydown', {{ key: '{key}', bubbles: true }})"
    tab.run(f"document.querySelector('.balances').dispatchEvent({event})")


def check(tab):
    tab.wait_for("Best at this balance", "338.6 t")
    tab.run("document.querySelector('.choice .primary').click()")
    tab.wait_for("Saved as A")
    Site.is_down = True

    # Nothing has been found for the first limit, and the second has its routes from before.
    for meters in [8, 7]:
        set_limit(tab, meters)
        tab.wait_for(NOTICE)

        # Wherever the point goes, nothing says that a search is at work, or offers one.
        for key in ["ArrowDown", "ArrowLeft", "ArrowUp", "ArrowRight"]:
            for _ in range(10):
                press_in_triangle(tab, key)
            tab.wait_for(NOTICE)
            for words in ["Searching…", "Looking…", "Reading the forecast…"]:
                assert words not in tab.text(), f"The page still says {words}"
            assert tab.run("document.querySelectorAll('.searching, .progress :enabled').length") == 0


url = begin()
with new_profile() as profile, open_until_killed(profile, url) as tab:
    check(tab)
