# Dizzy After Cartwheels

A puzzle on a 2D canvas. A child cartwheels across a playroom to reach a toy on a high shelf. Each cartwheel stores a quarter turn of dizziness, and when she stops, the room spins by that much and the furniture falls. Choose distances that tumble it into steps. There are 18 rooms, which take from one run to seven.

It's written in Stet, whose pages are experimental, and has only been tried in Chromium.

    stet run --watch    # serves it at http://127.0.0.1:8080, and needs Node 22.15 or later
    stet test           # the page tests need Chromium
    stet prove

## How to play

Point at a column to see her trail, and a picture of each quarter that would follow. Click to go. With a finger, tap once to look and again to go. With keys, ← and → aim, Enter goes, Z undoes, R starts over and H gives a hint.

Par is the fewest runs that solve a room. It earns three stars, up to two runs more earn two, and any win earns one. Undo and hints cost nothing, and the page says so when the toy can no longer be reached. The browser remembers your stars and your room, but not a try that's half done. If your device asks for reduced motion, the room isn't seen to spin.

## The rules

From the brief:

- The room turns exactly one quarter for each completed cartwheel, opposite to her spin.
- Everything loose settles before the next quarter begins.
- Furniture never overlaps.
- A run that would drop something on her is refused, with the reason shown.

Where the brief is silent, this page has decided:

- A cartwheel takes her one square along. She can go up one step if there's headroom, or down any drop. A run that she has no room to finish is refused.
- She stays where she is while the room turns behind her, and after each quarter comes down on whatever is under her. A quarter that would end with something in her square is refused, like a fall.
- Furniture falls straight down, and doesn't tip. Cupboards and the toy's shelf are screwed to the wall, so they turn with the room. The toy stays in its shelf.
- She takes the toy from beside its shelf or on top of it, as a cartwheel lands or once the room has stopped. The winning run spins the room too, so it can be refused like any other.

## What's proved

For every room and every move:

- No two pieces ever share a square or leave the room, and none is lost. A piece only moves by turning with the room or, if it's loose, by falling straight down. The falling always ends.
- A run that's accepted moves her one column for each cartwheel, and turns the room one right angle for each, against her spin.
- Before each quarter, and after the last, every loose piece is on the floor or on another piece.
- In a run that's accepted, no piece is in her square at the end of a turn, or at any point in its fall.
- A run is only refused if a piece would reach her, or a wall or a piece is straight in front of her. A refused run changes nothing, and isn't counted.
- Recording a win never makes a best score worse.

## What's only tested

- That going right is a clockwise spin, which steps she can climb, and when she gets the toy. Runs are also compared with a separate, plain model in generated rooms.
- That a refusal names the first piece to reach her, and the right quarter.
- That each room can be solved, its par, the hints and the warning that she's stuck. These all rest on one solver.
- The animation: nothing jumps, and nothing overlaps in mid-fall, along the best solution of each room.
- The page: its controls, words and saved stars, and some of its pictures, which are read back from the canvas.

Nobody has listened to the sound. Tests only run its code, and check that the switch is remembered.

## The code

It's all in site/src.

| Part | Files |
|-|-|
| The rules, each built on the last | grid, furniture, room, scene, run, game |
| The puzzles | levels, layout, solver, scores |
| A run as frames, words and notes | frame, show, wording, tunes |
| The state | play, saved |
| The views | app, stage, panel, forecast, snapshot, victory, picker, controls, sound |
| The drawing | art/ |

To add a room, draw it in letters in levels.stet. The tests then check its par.

Of Stet's own parts, it uses the look, icons, dialog, tooltips, shortcuts and undo. It leaves out toasts, since a refusal has to stay over the room for as long as that run is aimed at, and a toast goes by the clock. It also leaves out the shortcuts' palette and help sheet, since its few keys are shown where they're used.
