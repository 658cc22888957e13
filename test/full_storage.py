#!/usr/bin/env python3
"""Fills the storage of a real Chromium, and has two tabs save routes before and after there's room.

A page test's storage only pretends to be full, and its tabs hear of each other at once.
"""
import time

from browser import Tab, begin, click, new_profile, open_until_killed, save_corner

FILL = """{
  let text = '';
  for (let size = 1 << 23; size >= 1; size >>= 1) {
    try {
      localStorage.setItem('filler', text + 'x'.repeat(size));
      text += 'x'.repeat(size);
    } catch {}
  }
}"""


def expect_shelf(tab, cards):
    """Each card is its letter, its fuel and any mark that it isn't stored."""
    script = """[...document.querySelectorAll('.saved')].map(card =>
      ['.letter', 'dd', '.unstored-mark']
        .flatMap(part => card.querySelector(part)?.textContent ?? []).join(', '))"""
    tab.call("Page.bringToFront")
    deadline = time.monotonic() + 20
    while tab.run(script) != cards:
        assert time.monotonic() < deadline, f"The shelf has {tab.run(script)}, and not {cards}."
        time.sleep(0.1)


url = begin()
with new_profile() as profile, open_until_killed(profile, url) as first:
    first.wait_for("Best at this balance")
    second = Tab(first.browser, url)
    second.wait_for("Best at this balance")
    first.run(FILL)
    save_corner(first, "time", "Not stored")
    click(first, "Dismiss")
    expect_shelf(first, ["A, 358.9 t, Not stored"])

    second.run("localStorage.removeItem('filler')")
    save_corner(second, "fuel", "Saved as A")
    expect_shelf(first, ["A, 123.7 t", "B, 358.9 t, Not stored"])
    save_corner(first, "calm", "Saved as C")
    all_three = ["A, 123.7 t", "B, 358.9 t", "C, 166.7 t"]
    for tab in [first, second, Tab(first.browser, url)]:
        expect_shelf(tab, all_three)
