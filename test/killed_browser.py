#!/usr/bin/env python3
"""Kills Chromium in mid-game, which a page test can't do, and expects all that's kept back."""
import sys

sys.dont_write_bytecode = True
from chromium import doomed_tab, with_site


def play(profile, url):
    with doomed_tab(profile, url) as tab:
        tab.press("3 cartwheels to the right")
        tab.choose_room(2)
        tab.press("1 cartwheel to the left")
        tab.expect(".score dd", "1")

    with doomed_tab(profile, url) as tab:
        tab.press("Rooms")
        tab.expect(".picker header p", "3 of 54 stars")
        tab.press("Close")
        tab.choose_room(2)
        tab.expect(".score dd", "1")
        tab.press("2 cartwheels to the right")
        tab.expect(".victory p", "You have 6 of 54 stars.")

    with doomed_tab(profile, url) as tab:
        tab.choose_room(2)
        tab.expect(".score dd", "0")
        tab.press("Rooms")
        tab.expect(".picker header p", "6 of 54 stars")
        tab.press("Close")
        tab.copy_room(2)
        tab.press("Take out")
        tab.press("F4")
        tab.expect(".verdict", "Par 3")
        tab.click(".tools .primary")
        tab.press("1 cartwheel to the left")
        tab.expect(".score dd", "1")

    with doomed_tab(profile, url) as tab:
        tab.press("Rooms")
        tab.expect(".my-rooms .try", "1 run so far")
        tab.click(".my-rooms .plain")
        tab.expect(".score div:last-child dd", "3")


if __name__ == "__main__":
    with_site(play)
