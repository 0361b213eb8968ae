#!/usr/bin/env python3
"""Checks, opens and plays the slowest rooms that a search could find, and times the page's pauses."""
import base64
import json
import sys
import zlib

sys.dont_write_bytecode = True
from chromium import doomed_tab, with_site

SHAPES = {"*": "toy_shelf", "#": "cupboard", "b": "books", "c": "cushion", "d": "drum"}

# Each has nearly 2,000 scenes. Before it are its par, and what the panel says after wandering.
PLAYABLE = [
    (12, "How many cartwheels?",
     "#..d#.... .##c####. .cb#..d#. .#cc.dd#. c#c##bb#. d###.d#.. c#.#.d#.. ##.#####. @.....*.."),
    (12, "She's stuck",
     ".#c.*.... .##..###. .#.cb#..# .#.#d.##. #bd##c.bd .cc.#dbbc bb##c#bbb #####.b#b @....##d#"),
]
TANGLED = "..#...#.b .##..b#.c #.d.bbdb* ..#cc###. bc#cdbd#c #b.dcbdcc #bbccbc#b .######## @........"

# Every square is taken, but for hers and the next.
FULL = "*cbdcbdcb " + "cbdcbdcbd " * 6 + "##bdcbdcb @.cbdcbdc"

# Where the shelf could go in the first of the playable rooms.
NUMBERS = "A7=1 C1=1 E1=1 F1=2 G1=12 H9=2 I2=2 I3=1 I5=1 I6=2 I7=11"

WATCH = """window.pauses = []; new PerformanceObserver(list =>
  pauses.push(...list.getEntries().map(task => task.duration))
).observe({type: "longtask", buffered: true}), true"""


def fragment(picture):
    rows = reversed(picture.split())
    squares = [(letter, x, y) for y, row in enumerate(rows) for x, letter in enumerate(row)]
    [child] = [[x, y] for letter, x, y in squares if letter == "@"]
    pieces = [[SHAPES[letter], x, y] for letter, x, y in squares if letter in SHAPES]
    design = {"name": "Crowded", "toy": "duck", "layout": {"size": 9, "child": child, "pieces": pieces}}
    body = base64.urlsafe_b64encode(json.dumps(design).encode()).rstrip(b"=")
    return f"#room={body.decode()}.{zlib.crc32(body):08x}"


class LongPause(Exception):
    pass


def expect_no_long_pause(tab, step):
    longest = tab.value("""
      new Promise(done => setTimeout(() => done(Math.max(0, ...pauses.splice(0))), 200))""")
    print(f"{step}: {longest} ms")
    if longest >= 1000:
        raise LongPause(f"{step} held the page up for {longest} ms")


def expect_refusal(tab, verdict):
    """Times the refusal of a link, and the opening of the room last played, which follows it."""
    tab.wait_for(f"document.querySelector('.toast').textContent.includes({verdict!r})")
    tab.wait_for("document.querySelector('.score') != null")
    tab.wait_for(WATCH)
    expect_no_long_pause(tab, "Refusing a link")


def expect_numbers(tab):
    tab.wait_for("document.querySelector('.scouting') && !document.querySelector('.trying')")
    numbers = tab.value("""[...document.querySelectorAll('.par')]
      .map(par => par.parentNode.ariaLabel.slice(0, 2) + "=" + par.textContent).sort().join(" ")""")
    assert numbers == NUMBERS, numbers


def number_squares(profile, url, is_offline):
    """A page test has no real workers, to be stopped halfway or to fail to load."""
    with doomed_tab(profile, f"{url}/{fragment(PLAYABLE[0][2])}") as tab:
        tab.expect(".score div:last-child dd", "12")
        tab.wait_for(WATCH)
        expect_no_long_pause(tab, "Opening a link")
        if is_offline:
            tab.call("Network.enable")
            tab.call("Network.setCacheDisabled", cacheDisabled=True)
            tab.call("Network.emulateNetworkConditions",
                     offline=True, latency=0, downloadThroughput=-1, uploadThroughput=-1)
        tab.click(".made-tools button")
        expect_numbers(tab)
        has_workers = any(t["type"] == "worker" for t in tab.call("Target.getTargets")["targetInfos"])
        assert has_workers != is_offline

        # This makes another room, and undoes it as soon as that has a number.
        for label in ["Take out", "A9", "Toy's shelf"]:
            tab.press(label)
        tab.wait_for("document.querySelector('.par') != null")
        tab.click(".tools button")
        expect_numbers(tab)
        expect_no_long_pause(tab, "Numbering the squares" + " offline" * is_offline)


def play(profile, url):
    for par, heading, picture in PLAYABLE:
        with doomed_tab(profile, f"{url}/{fragment(picture)}") as tab:
            tab.expect(".score div:last-child dd", str(par))
            tab.wait_for(WATCH)
            expect_no_long_pause(tab, "Opening a link")
            for run in range(1, 4):
                tab.click(".tools button:last-child")
                tab.click(".landings .aimed")
                tab.expect(".score dd", str(run))
            expect_no_long_pause(tab, "Following hints")
            tab.click(".made-tools button")
            tab.expect(".verdict", f"Par {par}")
            expect_no_long_pause(tab, "Checking")
            tab.press("Rocket")
            expect_no_long_pause(tab, "Choosing a toy")
            tab.click(".tools .primary")
            tab.expect(".score dd", "3")
            expect_no_long_pause(tab, "Going back to play")

            # The longest run to the right, and then to the left, and so on.
            for run in range(4, 24):
                tab.wait_for(f"""[...document.querySelectorAll('.landings :not(.refused):has(> .count)')]
                  .at({-(run % 2)}).click(), true""")
                tab.expect(".score dd", str(run))
            tab.expect(".message h3", heading)
            expect_no_long_pause(tab, "Wandering")

            # A killed browser may forget which room was open, so this one stays. The query makes
            # the page load afresh.
            tab.call("Page.navigate", url=f"{url}/?again{fragment(TANGLED)}")
            expect_refusal(tab, "Too tangled to check")
            tab.expect(".score dd", "23")
            tab.expect(".message h3", heading)

    for picture, verdict in [(TANGLED, "Too tangled to check"), (FULL, "The toy can't be reached")]:
        with doomed_tab(profile, f"{url}/{fragment(picture)}") as tab:
            expect_refusal(tab, verdict)

    for is_offline in [False, True]:
        number_squares(profile, url, is_offline)


if __name__ == "__main__":
    # Other work on the machine can lengthen a pause, but can't shorten one.
    try:
        with_site(play)
    except LongPause as pause:
        print(f"{pause}, so this tries once more")
        with_site(play)
