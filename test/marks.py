#!/usr/bin/env python3
"""Looks at the marks that the style sheet draws, which a page test can't see."""
import sys

sys.dont_write_bytecode = True
from killed_browser import doomed_tab, with_site

RINGED = """[...document.querySelectorAll('.squares button')].filter(square => {
  const style = getComputedStyle(square)
  return style.outlineStyle != 'none' || style.boxShadow != 'none'
}).map(square => square.ariaLabel).join(' ')"""


def point_at(tab, selector):
    box = tab.value(f"document.querySelector({selector!r}).getBoundingClientRect().toJSON()")
    x, y = box["x"] + box["width"] / 2, box["y"] + box["height"] / 2
    tab.call("Input.dispatchMouseEvent", type="mouseMoved", x=x, y=y)


def press_key(tab, key):
    for kind in ["keyDown", "keyUp"]:
        tab.call("Input.dispatchKeyEvent", type=kind, key=key)


def copy_room_one(tab):
    tab.press("Rooms")
    tab.click(".heading button")
    tab.click(".rooms ~ .rooms button")
    tab.wait_for("document.querySelector('.squares') != null")


def check_ring(tab):
    """The canvas marks the square that's aimed at, so the keys' ring has to be there too."""
    copy_room_one(tab)
    tab.press("Take out")
    for step, ringed in [
        (lambda: press_key(tab, "ArrowUp"), "A2"),
        (lambda: point_at(tab, "[aria-label=B1]"), "B1"),
        (lambda: press_key(tab, "ArrowRight"), "C1"),
        (lambda: point_at(tab, "[aria-label=F5]"), "F5"),
        (lambda: point_at(tab, "h1"), "C1"),
        (lambda: tab.value("document.querySelector('.naming input').focus()"), ""),
    ]:
        step()
        tab.wait_for(f"{RINGED} == {ringed!r}")


def look(profile, url):
    with doomed_tab(profile, url) as tab:
        tab.call("Emulation.setDeviceMetricsOverride",
                 width=1280, height=800, deviceScaleFactor=1, mobile=False)
        check_ring(tab)


if __name__ == "__main__":
    with_site(look)
