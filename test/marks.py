#!/usr/bin/env python3
"""Looks at the marks that the style sheet draws, which a page test can't see."""
import glob
import re
import sys

sys.dont_write_bytecode = True
from chromium import doomed_tab, with_site

RINGED = """[...document.querySelectorAll('.squares button')].filter(square => {
  const style = getComputedStyle(square)
  return [style.outlineStyle, style.boxShadow, style.borderStyle].some(line => line != 'none')
}).map(square => square.ariaLabel).join(' ')"""

# Turns a screenshot into its pixels. Two colors are far apart if anyone could tell them apart.
TOOLS = """window.pixelsOf = async png => {
  const image = await createImageBitmap(new Blob([Uint8Array.from(atob(png), c => c.charCodeAt())]))
  const pen = new OffscreenCanvas(image.width, image.height).getContext('2d')
  pen.drawImage(image, 0, 0)
  return pen.getImageData(0, 0, image.width, image.height)
}
window.colorAt = (pixels, at) => pixels.data.slice(4 * at, 4 * at + 3)
window.areFarApart = (one, other) => one.some((part, i) => Math.abs(part - other[i]) > 100), true"""

# A mark is a class that a view turns on and off, unless it colors words that say the same, or
# lays out the whole screen.
MARKS = sorted({name for path in glob.glob("site/src/*.stet")
                for name in re.findall(r"\bclass\.([\w-]+)=", open(path).read())}
               - {"primary", "danger", "ready", "making"})


def point_at(tab, selector):
    box = tab.value(f"document.querySelector({selector!r}).getBoundingClientRect().toJSON()")
    x, y = box["x"] + box["width"] / 2, box["y"] + box["height"] / 2
    tab.call("Input.dispatchMouseEvent", type="mouseMoved", x=x, y=y)


def press_key(tab, key):
    for kind in ["keyDown", "keyUp"]:
        tab.call("Input.dispatchKeyEvent", type=kind, key=key)


def check_ring(tab):
    """The canvas marks the square that's aimed at, so the keys' ring has to be there too."""
    tab.copy_room(1)
    tab.press("Take out")
    for step, ringed in [
        (lambda: press_key(tab, "ArrowUp"), "A2"),
        (lambda: point_at(tab, "[aria-label=B1]"), "B1"),
        (lambda: press_key(tab, "ArrowRight"), "C1"),
        (lambda: point_at(tab, "[aria-label=F5]"), "F5"),
        (lambda: point_at(tab, "h1"), "C1"),
        (lambda: tab.value("document.querySelector('.naming input').focus()"), ""),
    ]:
        step()
        tab.wait_for(f"{RINGED} == {ringed!r}")
    tab.value("document.activeElement.blur()")


def set_theme(tab, theme):
    """The theme is "dark" or "light" for forced colors, or None for the ordinary look."""
    features = {"forced-colors": "active", "prefers-color-scheme": theme} if theme else {}
    tab.call("Emulation.setEmulatedMedia",
             features=[{"name": name, "value": value} for name, value in features.items()])


def picture(tab, **part):
    """An expression for the window's pixels as they are now."""
    tab.wait_for("document.getAnimations().every(motion => motion.playState != 'running')")
    png = tab.call("Page.captureScreenshot", optimizeForSpeed=True, **part)["data"]
    return f"await pixelsOf({png!r})"


def expect_filled(tab, selector, across, down, expected):
    """At this point of each match, a # has to stand out from the page's color, and a dot not."""
    for theme, page in [("dark", [0, 0, 0]), ("light", [255, 255, 255])]:
        set_theme(tab, theme)
        seen = tab.value(f"""(async () => {{
          const pixels = {picture(tab)}
          return [...document.querySelectorAll({selector!r})].map(element => {{
            const {{x, y, width, height}} = element.getBoundingClientRect()
            const row = Math.floor(y + height * {down}), column = Math.floor(x + width * {across})
            return areFarApart(colorAt(pixels, row * pixels.width + column), {page}) ? '#' : '.'
          }}).join('') }})()""")
        assert seen == expected, f"in a {theme} theme, {selector} is {seen}, and not {expected}"


def unseen_marks(tab):
    """Takes off each kind of mark that's on the screen, and gives those that only the ordinary look
    shows. To be seen, a mark has to change about as many pixels as a line down each side."""
    kinds = tab.value(f"""(() => {{
      window.marks = {{}}
      for (const name of {MARKS}) for (const element of document.getElementsByClassName(name))
        marks[`.${{element.parentNode.closest('[class]').classList[0]}} .${{name}}`] ??=
          [element, is_on => element.classList.toggle(name, is_on)]
      for (const input of document.querySelectorAll(':checked'))
        marks[`the chosen ${{input.name}}`] = [input, is_on => input.checked = is_on]
      return Object.keys(marks) }})()""")

    def is_seen(kind, theme):
        set_theme(tab, theme)
        box = tab.value(f"marks[{kind!r}][0].getBoundingClientRect().toJSON()")
        clip = {"x": box["x"] - 4, "y": box["y"] - 4,
                "width": box["width"] + 8, "height": box["height"] + 8, "scale": 1}
        pictures = []
        for is_on in ["false", "true"]:
            tab.value(f"marks[{kind!r}][1]({is_on})")
            pictures.append(picture(tab, clip=clip))
        if not theme:
            return pictures[0] != pictures[1]
        changed = tab.value(f"""(async () => {{
          const [off, on] = [{", ".join(pictures)}]
          return [...Array(on.width * on.height).keys()]
            .filter(at => areFarApart(colorAt(off, at), colorAt(on, at))).length }})()""")
        return changed >= 2 * min(box["width"], box["height"])

    return [f"{kind} in a {theme} theme" for kind in kinds if is_seen(kind, None)
            for theme in ["dark", "light"] if not is_seen(kind, theme)]


def check_every_mark(tab):
    tab.choose_room(1)
    point_at(tab, "#column-6")
    tab.expect(".refused.aimed .count", "6")
    unseen = unseen_marks(tab)
    point_at(tab, "#column-2")
    tab.expect(".aimed .count", "2")

    # This mark only comes with motion, which would spoil the pictures.
    tab.value("document.querySelector('.forecast li').classList.add('current')")
    unseen += unseen_marks(tab)
    point_at(tab, "h1")
    tab.press("3 cartwheels to the right")
    tab.wait_for("document.querySelector('.victory') != null")
    unseen += unseen_marks(tab)
    tab.copy_room(1)
    tab.press("Drum")
    unseen += unseen_marks(tab)
    tab.press("Rooms")
    tab.wait_for("document.querySelector('.picker') != null")
    unseen += unseen_marks(tab)
    tab.press("Close")
    assert not unseen, unseen


def check_forced_colors(tab):
    tab.press("3 cartwheels to the right")
    tab.choose_room(2)
    for run in ["1 cartwheel to the right", "1 cartwheel to the right", "2 cartwheels to the left"]:
        tab.press(run)
    tab.expect(".victory p", "You have 5 of 54 stars.")
    expect_filled(tab, ".victory .stars svg", 0.5, 0.5, "##.")
    tab.press("Rooms")
    tab.expect(".picker header p", "5 of 54 stars")
    expect_filled(tab, ".rooms .stars svg", 0.5, 0.5, "###" + "##." + "..." * 16)
    tab.press("Close")

    tab.choose_room(9)
    point_at(tab, "#column-1")
    tab.expect(".aimed .count", "1")
    expect_filled(tab, ".count", 0.2, 0.5, "#.......")

    tab.copy_room(1)
    for choice in ["Drum", "Rocket"]:
        tab.press(choice)
    expect_filled(tab, ".choices label", 0.5, 0.04, ".....#........." + "..#...")


def look(profile, url):
    with doomed_tab(profile, url) as tab:
        tab.call("Emulation.setDeviceMetricsOverride",
                 width=1280, height=1000, deviceScaleFactor=1, mobile=False)
        tab.wait_for("document.querySelector('.score') != null")
        tab.wait_for(TOOLS)
        check_forced_colors(tab)
        check_every_mark(tab)
        for theme in [None, "dark", "light"]:
            set_theme(tab, theme)
            check_ring(tab)


if __name__ == "__main__":
    with_site(look)
