#!/usr/bin/env python3
"""Has one room in the makers of two real tabs, which can miss a change or make one at once."""
import sys
import time

sys.dont_write_bytecode = True
from chromium import Tab, doomed_tab, with_site

MESSAGE = "This room was changed in another tab."


def edit(tab):
    for label in ["Rooms", "Edit My room", "Take out"]:
        tab.press(label)


def toy_in(tab):
    return tab.value("document.querySelector('.toys :checked')?.ariaLabel")


def play(profile, url):
    with doomed_tab(profile, url) as first:
        first.copy_room(2)
        first.press("Take out")
        second = Tab(first.browser, url)
        edit(second)

        first.call("Page.setWebLifecycleState", state="frozen")
        second.press("F4")
        second.expect(".verdict", "Par 3")
        time.sleep(0.5)
        first.call("Page.setWebLifecycleState", state="active")
        first.expect(".verdict", "Par 3")
        first.expect(".elsewhere", MESSAGE)

        # Back either finds the page as it was left, or loads it afresh, with no maker.
        first.call("Page.navigate", url=f"{url}/elsewhere")
        first.wait_for("!document.querySelector('main')")
        second.click(".tools button")
        second.expect(".verdict", "Par 2")
        time.sleep(0.5)
        first.wait_for("history.back(), true")
        first.wait_for("document.querySelector('.brief') != null")
        if not first.value("document.querySelector('.verdict') != null"):
            edit(first)
        first.expect(".verdict", "Par 2")

        # Either may win, but both have to end with the one that's kept.
        for toys in [("Rocket", "Boat"), ("Rabbit", "Robot"), ("Teddy", "Duck")] * 2:
            moment = int(time.time() * 1000) + 100
            for tab, toy in zip([first, second], toys):
                tab.wait_for(f"""setTimeout(() => {{
                  while (Date.now() < {moment});
                  document.querySelector('[aria-label={toy}]').click() }}), true""")
            deadline = time.monotonic() + 30
            while not toy_in(first) == toy_in(second) in toys:
                assert time.monotonic() < deadline, (toy_in(first), toy_in(second))
                time.sleep(0.1)

        third = Tab(first.browser, url)
        edit(third)
        assert toy_in(first) == toy_in(second) == toy_in(third)


if __name__ == "__main__":
    with_site(play)
