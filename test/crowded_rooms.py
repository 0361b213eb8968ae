#!/usr/bin/env python3
"""Checks, opens and plays the slowest rooms that a search could find, and times the page's pauses."""
import base64
import json
import sys
import zlib

sys.dont_write_bytecode = True
from killed_browser import doomed_tab, with_site

SHAPES = {"*": "toy_shelf", "#": "cupboard", "b": "books", "c": "cushion", "d": "drum"}

# Each has nearly 2,000 scenes. Before it are its par, and what the panel says after wandering.
PLAYABLE = [
    (12, "How many cartwheels?",
     "#..d#.... .##c####. .cb#..d#. .#cc.dd#. c#c##bb#. d###.d#.. c#.#.d#.. ##.#####. @.....*.."),
    (12, "She's stuck",
     ".#c.*.... .##..###. .#.cb#..# .#.#d.##. #bd##c.bd .cc.#dbbc bb##c#bbb #####.b#b @....##d#"),
]
TANGLED = "..#...#.b .##..b#.c #.d.bbdb* ..#cc###. bc#cdbd#c #b.dcbdcc #bbccbc#b .######## @........"

# Every square is taken, but for hers and the next.
FULL = "*cbdcbdcb " + "cbdcbdcbd " * 6 + "##bdcbdcb @.cbdcbdc"

WATCH = """window.pauses = []; new PerformanceObserver(list =>
  pauses.push(...list.getEntries().map(task => task.duration))
).observe({type: "longtask", buffered: true}), true"""


def fragment(picture):
    rows = reversed(picture.split())
    squares = [(letter, x, y) for y, row in enumerate(rows) for x, letter in enumerate(row)]
    [child] = [[x, y] for letter, x, y in squares if letter == "@"]
    pieces = [[SHAPES[letter], x, y] for letter, x, y in squares if letter in SHAPES]
    design = {"name": "Crowded", "toy": "duck", "layout": {"size": 9, "child": child, "pieces": pieces}}
    body = base64.urlsafe_b64encode(json.dumps(design).encode()).rstrip(b"=")
    return f"#room={body.decode()}.{zlib.crc32(body):08x}"


class LongPause(Exception):
    pass


def expect_no_long_pause(tab, step):
    result = tab.call("Runtime.evaluate", awaitPromise=True, expression="""
      new Promise(done => setTimeout(() => done(Math.max(0, ...pauses.splice(0))), 200))""")
    longest = result["result"]["value"]
    print(f"{step}: {longest} ms")
    if longest >= 1000:
        raise LongPause(f"{step} held the page up for {longest} ms")


def play(profile, url):
    for par, heading, picture in PLAYABLE:
        with doomed_tab(profile, f"{url}/{fragment(picture)}") as tab:
            tab.expect(".score div:last-child dd", str(par))
            tab.wait_for(WATCH)
            expect_no_long_pause(tab, "Opening a link")
            for run in range(1, 4):
                tab.click(".tools button:last-child")
                tab.click(".landings .aimed")
                tab.expect(".score dd", str(run))
            expect_no_long_pause(tab, "Following hints")
            tab.click(".made-tools button")
            tab.expect(".verdict", f"Par {par}")
            expect_no_long_pause(tab, "Checking")
            tab.press("Rocket")
            expect_no_long_pause(tab, "Choosing a toy")
            tab.click(".tools .primary")
            tab.expect(".score dd", "3")
            expect_no_long_pause(tab, "Going back to play")

            # The longest run to the right, and then to the left, and so on.
            for run in range(4, 24):
                tab.wait_for(f"""[...document.querySelectorAll('.landings :not(.refused):has(> .count)')]
                  .at({-(run % 2)}).click(), true""")
                tab.expect(".score dd", str(run))
            tab.expect(".message h3", heading)
            expect_no_long_pause(tab, "Wandering")

    for picture, verdict in [(TANGLED, "Too tangled to check"), (FULL, "The toy can't be reached")]:
        with doomed_tab(profile, f"{url}/{fragment(picture)}") as tab:
            tab.wait_for(f"document.querySelector('.toast').textContent.includes({verdict!r})")
            tab.wait_for(WATCH)
            expect_no_long_pause(tab, "Refusing a link")


if __name__ == "__main__":
    # Other work on the machine can lengthen a pause, but can't shorten one.
    try:
        with_site(play)
    except LongPause as pause:
        print(f"{pause}, so this tries once more")
        with_site(play)
