#!/usr/bin/env python3
"""Runs the built site in Chromium, and kills the browser two seconds after the adviser's last step.

A page test's storage never goes to a disk, so it can't see what a real crash takes.
"""
import json
import time

from browser import begin, click, new_profile, open_until_killed, save_corner

PLOT = ["111.4 t", "63 h", "56.2 pts"]


def plot(tab):
    click(tab, "Plot your own")
    tab.wait_for("Where to?")
    for x, y in [(8, 14), (16, 15)]:
        tab.run(f"""{{
          const chart = document.querySelector('.plot-chart'), box = chart.getBoundingClientRect();
          chart.dispatchEvent(new PointerEvent('click', {{
            clientX: box.x + box.width * {x + 0.5} / 30,
            clientY: box.y + box.height * {y + 0.5} / 18,
            bubbles: true,
          }}));
        }}""")


def expect_work(tab, letters, figures):
    """The page comes to have just these saved routes and this plot, and goes on having them."""

    def work():
        script = "[...document.querySelectorAll('{}')].map(it => it.textContent)"
        return [tab.run(script.format(it)) for it in [".saved .letter", ".plotting dd"]]

    tab.wait_for("Saved routes")
    deadline = time.monotonic() + 20
    while work() != [letters, figures] and time.monotonic() < deadline:
        time.sleep(0.1)
    time.sleep(2)
    assert work() == [letters, figures], f"The page has {work()}, and not {[letters, figures]}."


def check_changes(profile):
    with open_until_killed(profile, url) as tab:
        save_corner(tab, "time", "Saved as A")

        # Chromium writes its first change within seconds, and then puts off the next for a minute.
        time.sleep(7)
        save_corner(tab, "fuel", "Saved as B")
        save_corner(tab, "calm", "Saved as C")
        click(tab, "Remove B")
        plot(tab)
        time.sleep(2)

    with open_until_killed(profile, url) as tab:
        expect_work(tab, ["A", "C"], PLOT)
        time.sleep(5)
        click(tab, "Remove A")
        click(tab, "Discard")
        time.sleep(2)

    with open_until_killed(profile, url) as tab:
        expect_work(tab, ["C"], [])


def check_older_page(profile):
    """The crash leaves only what an older page stored, so the page starts to take that in again."""
    entries = [{"letter": "a", "orders": ["wait"]}, {"letter": "b", "orders": ["wait", "wait"]}]
    stored = {"logbooks": {"entries": entries}, "plots": [["wait"]]}
    with open_until_killed(profile, url + "no-page") as tab:
        tab.wait_for("404")
        for key, value in stored.items():
            text = json.dumps({"by_voyage": [["crossing", value]]})
            tab.run(f"localStorage.setItem('{key}', '{text}')")
        time.sleep(7)
        tab.call("Page.navigate", url=url)
        tab.wait_for("Plotted by hand", "It's Mon 03:00.")
        click(tab, "Remove A")
        click(tab, "Discard")
        time.sleep(2)

    with open_until_killed(profile, url) as tab:
        expect_work(tab, ["B"], [])
        tab.call("Page.reload")
        expect_work(tab, ["B"], [])


url = begin()
for check in [check_changes, check_older_page]:
    with new_profile() as profile:
        check(profile)
