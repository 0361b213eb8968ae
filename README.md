# Dizzy After Cartwheels

This is a puzzle game for a web browser. A child cartwheels across a playroom to reach a toy on a high shelf. Each cartwheel stores a quarter turn of dizziness, and when she stops, the room spins by that much and the furniture falls. You choose how many cartwheels she does in each run, so that the furniture tumbles into steps.

There are 18 rooms, which take from one run to seven. You can also make your own rooms, and share them by link.

## Start it, and play a room

The game is written in Stet, whose pages are experimental, and it has only been tried in Chromium. With Stet and Node 22.15 or later, run this in the project's folder, and open http://127.0.0.1:8080:

    stet run --watch

There's a number under each column of the room, which is how many cartwheels take her there. Point at one to see her trail, and a picture of each quarter turn that would follow. Click it to go. She gets the toy from beside its shelf, or on top of it.

Try the second room. Press Rooms, which is the button at the top right, and choose "2. Wrong Way First". Here she is `@`, the shelf is `*`, and the other letters and the `#` are furniture:

    At the start     After the first run
    ......           ......
    ...*..           ......
    b....#           ......
    c.....           AA..*.
    A.....           A..b..
    AA@c..           c@c#..

1. Click the 1 on her left. She cartwheels one square, the room turns a quarter clockwise, and the furniture falls into steps.
2. Click the 2 on her right. She goes up two steps, and lands beside the shelf.

Once the room has stopped, the page says "She got the duck!" and "That took 2 runs, and it can't be done in fewer." That earns three stars.

With a finger, tap a number once to look and again to go. With keys, ← and → aim, Enter or Space goes, Z or Ctrl+Z undoes, R starts over and H gives a hint.

## What's proved, and what's only tested

    stet prove
    stet test --scripts   # This needs Chromium and Python.

These rules are proved for every room, with pieces of any shape, and every move:

- **Furniture.** No two pieces ever share a square or leave the room, and none is lost. A piece only moves by turning with the room or, if it's loose, by falling straight down. It never falls through anything, and the falling always ends.
- **Settling.** Before each quarter, and after the last, nothing can fall any further. There's only one way for the pieces to land.
- **Turning.** A run that's accepted moves her one column for each cartwheel, and turns the room a quarter for each, against her spin.
- **Landing.** A cartwheel takes her across and down to the first thing under her, or else up one step if there's headroom. After a quarter, too, she comes down on the first thing under her.
- **Safety.** In a run that's accepted, no piece is in her square at the end of a quarter, or falls through it.
- **Refusals.** A run is only refused if a cartwheel has nowhere to land, or a piece would reach her, and the reason is the first thing that would go wrong. A refused run changes nothing, and isn't counted.
- **The toy.** She gets it exactly when an accepted run has her beside its shelf or on top of it, as a cartwheel lands or once the room has stopped. A game that's won takes no more runs.
- **Hints and dead ends.** The solver's runs do get the toy, no fewer would, and it only gives up if no runs would. When she's stuck, undoing the number of runs that's worked out brings the toy back in reach, and no fewer would.
- **Tries.** She and the furniture are just where a try's runs leave them, and every run is counted. A try is resumed whole, unless one of its runs is refused or gets the toy, and then not at all. Taking back a run leaves just the runs before it.
- **Scores.** Recording a win keeps the better score, and changes no other room's. With an earlier version's scores, each room gets the better of the two. A score earns the stars that the rules give.

These are proved for every made room:

- **Changes.** A change that's allowed puts in or takes out just what was asked for. The pieces then only fall, until they're at rest. Nothing is in her square or falls through it, and she comes down on the first thing under her.
- **Verdicts.** "Add the toy's shelf" and "She can already reach the toy" are given exactly when they apply. "The toy can't be reached" is only given if no runs would get it, and a par only if that many runs win and no fewer do.
- **The shelf's numbers.** A square that has been tried has the par that the verdict gives with the shelf there, or no number if that would be refused or leave a draft. One room's numbers are never given for another, "No square gives a par" is only concluded when it's true, and working them out saves nothing.
- **Playing.** However a room arrived, it can only be played if it's at rest with nothing overlapping. It then has the layout, name and toy that it was made with, and its par is the fewest runs that win it.
- **Links and layouts.** Reading a room's link gives back exactly its layout, name and toy. Two different layouts never get the same key, which is what a try and stars are saved under.

Two more are proved for every click, tap and key, if Stet's experimental model of a page is right. The page never takes a run without first checking that none is playing out. It only records a win after a run that got the toy, and with the runs that the game counted.

The proofs say nothing about code that panics or never ends, and the solver isn't proved to end. Every other rule is only tested, including some that the proofs rely on:

- **The page.** That it asks about the right room and move, draws and says the answer that it gets, knows when a run is playing out, and records every win is only tested. So are its controls, its animation, what's in sight in small windows, and contrast themes.
- **The furniture and the 18 rooms.** Which kinds of furniture are loose, which squares each covers, the words of a refusal and each room's written par are only tested, mostly against a plain model that shares no code with the game.
- **What's kept.** That tries, stars and made rooms are saved, come back for the right room and aren't overwritten is only tested. So are which room opens, keeping made rooms apart from the 18, two tabs, damaged or full storage, and a killed browser.
- **The maker.** Which changes are refused and why, Undo, names, the marked square, "Too tangled to check", and that every square is tried for the shelf are only tested. So is that a good room isn't turned away, and that the order of placing doesn't matter.
- **Links.** A link's trip through the address, refusing a damaged one, and adding its room to My rooms are only tested.
- **Speed.** The one-second limit is tested on the slowest made rooms that a search could find, where the longest pause has been up to three quarters of a second. Numbering such a room's squares takes about two seconds in the background on four cores, or four seconds offline.

No real phone or contrast theme has been tried, and nobody has listened to the sound.

## The rules

Squares are named as on a chessboard, with A1 at the bottom left. A *try* is the runs taken so far in a room, and a room's *par* is the fewest runs that solve it. A made room's *layout* is its size, and where she and each piece start.

### Rules that must always hold

- The room turns exactly one quarter for each completed cartwheel, opposite to her spin.
- Everything loose settles before the next quarter begins, and furniture never overlaps.
- A run that would drop something on her is refused, with the reason shown.
- Every room that can be played starts at rest with nothing overlapping, and its par is the fewest runs that win it.
- A try that you come back to is exactly what your runs make of the room's start, with every run counted.
- Stars are never lowered, and only a win gives any.
- A reload opens the room last played.
- Nothing that's made, edited, deleted or opened changes the 18 rooms, or their stars and tries.
- A link opens exactly the room that was shared.
- A tab that was left open never overwrites changes to a made room that it hasn't shown.
- In the maker, a key never acts on another square than the marked one.
- A square's number is always the par that the room gets when the shelf is put there. Seeing the numbers changes nothing in the room, its Undo or what's kept.

### Runs

- A cartwheel takes her one square along, and going right is a clockwise spin. She can go up one step if there's headroom, or down any drop. A run that she has no room to finish is refused.
- She stays where she is while the room turns, and furniture may pass behind her. Once each quarter's furniture has landed, she comes down on whatever is under her. A quarter that would end with something in her square is refused, like a fall. A wall that swings by is drawn nudging her aside, but she's back in her square before anything falls.
- Furniture falls straight down, and doesn't tip. Pieces that only rest on each other fall together. Cupboards and the toy's shelf are screwed to the wall, so they turn with the room. The toy stays in its shelf.
- She takes the toy from beside its shelf or on top of it, as a cartwheel lands or once the room has stopped. A run that reaches the toy still spins the room, and can be refused.
- There's no run while another is playing out, or once she has the toy.
- When the toy can no longer be reached, the page says that she's stuck, and gives the fewest runs that must be undone. Runs can still be taken.

### Stars, hints and Undo

- A win at par earns three stars, up to two runs more earn two, and any other win earns one. Only the 18 rooms count toward the total of 54.
- Undo and hints cost nothing. Undo can take back a win, and it can take back a Start over until the room is left or reloaded.
- No hint, and no check of a made room, holds the page up for a second.

### Screens

- On an upright phone, a run's last picture comes first. If the window is at least 640 pixels high, the room is drawn small enough to leave space for it.
- In a small window, the page scrolls to the room for each run, and to the top when a room opens.
- If the device asks for reduced motion, the room isn't seen to spin.
- With a high-contrast theme, dark or light, a star that's earned is solid and the others are hollow. The chosen number stays gold. It, the open room, and the maker's chosen piece and toy have a thick border.

### Making a room

- "Make a room", in the list of rooms, starts from an empty room 6 to 9 squares wide with her at A1, or from a copy of any room's start. A copy has its original's toy, and is called "My room". The wallpaper's color goes with the toy.
- Choose her, the toy's shelf, a piece or "Take out", and then a square. Pieces go in upright, with their bottom left on that square. Placing her or the shelf again moves it.
- After each change, what's loose falls, and then she comes down. A change that would overlap her or a piece, stick out of the room, or drop something on her is refused with the reason, and changes nothing.
- The maker shows the first of these that applies: "Add the toy's shelf", "She can already reach the toy", "Too tangled to check", "The toy can't be reached", or the par. Only a room with a par can be played or shared, and the rest are drafts.
- A room is too tangled if play could reach more than 2,000 scenes. That counts the start, and each scene that some runs lead to without getting the toy.
- A name has 1 to 30 Unicode code points, and is kept as it's typed. One that's too long or all spaces is refused, and the room keeps the name that it had before that typing.
- Undo takes back a new toy or name too, and one spell of typing is one change. Playing the room, or opening another, ends what can be undone.

### The maker's keys

- Tab goes between the pieces and the room, and the arrows move within each. Enter or Space places, Delete or Backspace takes out, and Z or Ctrl+Z undoes.
- The pointer and the arrows each mark a square, even one with nothing on it to take out, and two are never marked at once. A change or an Undo ends the mark, and so does the pointer's leaving the room.
- While the focus is in the room, a key acts on the marked square, or on the one with the focus if none is marked. The key takes the focus to that square. Pointing doesn't move the focus, so it never takes the keys from the name's field.

### Where the shelf could go

- While the toy's shelf is the chosen piece, each square where it would give the room a par shows that par, and a screen reader hears it with the square's name. A square has no number if putting the shelf there would be refused, or would leave a draft. None is ever left over from before a change or an Undo, or from another room.
- If no square gives a par, the maker says "No square gives a par. Change the furniture, or move her."
- The numbers and that message go when another piece, she or "Take out" is chosen, but stay when a toy is chosen or a name is typed. They're never shown in play, or in the list of rooms.
- The squares are tried in the background, and each number appears as it's found. Until the last, the panel says "Trying each square…", and the shelf can be placed meanwhile. If the page went offline before it could start a worker, it tries one square between each two frames.
- While the shelf is chosen, the reason for a refusal is at the foot of the room, where it hides no number. If that's out of the window, it's at the foot of the window.

### Links

- A link adds its room to My rooms, unless one there has the same layout, name and toy. It's taken out of the address once it has been read.
- A link that's cut short, can't be read, or holds a room that the maker wouldn't share is refused with the reason, and adds nothing. It has a checksum, so one with a wrong character is refused too.

### Which room opens

- A room becomes the last played whenever, in any tab, it's opened to play, is chosen from the list to play though it's already open, or has a run, an Undo or a Start over in play. That goes for made rooms too, and for a room that comes back into play when the open one is deleted. A hint or a refused run doesn't count.
- A reload leaves the maker. If the room last played has been deleted or has become a draft, the reload opens the one of the 18 that was last played.
- A room opens with its kept try. Nothing plays out again, and Undo goes back through those runs. A room that was left won opens afresh, with its stars.
- Choosing a draft from the list opens it in the maker. Choosing the draft that's already there, or the Edit of the room that's there, closes the list and leaves the maker as it was.

### What's kept

- Each room keeps its own try, and the list of rooms marks each one that has a try with its number of runs. A run is kept as soon as it's taken, and so is what Undo or Start over leaves.
- A made room is kept as soon as it's begun, and at each change. Its try and stars belong to its layout, whatever the name, the toy or the order of placing. Deleting the room leaves them, and they come back with that layout.
- Stars, tries and made rooms are on disk a moment after they change, and then outlast a browser that's killed. Which room was last played may not, if that changed in the last minute.
- A kept try that can't be read, can't be played from the room's start, or gets the toy is dropped whole, and earns nothing. A made room that can't be read is left out. The other tries and rooms stay.
- The stars and the room that earlier versions of the page saved carry over.

### Two tabs

- Two tabs that play or make different rooms keep both.
- Two tabs that play the same room each go on with their own try, and the later change is the one kept. Choosing that room from the list opens the kept one.
- When another tab changes the room that's in the maker, the maker takes up that layout, name and toy within a moment, with their verdict and numbers, and its Undo begins afresh. It says "This room was changed in another tab." until the room is changed here or left. A change that's refused, or that leaves the room as it was, doesn't take that message away.
- A change to a made room that couldn't be saved, as when storage is full, gives way to a later one that another tab does save.
- A room that's being played goes on as it was opened, whatever another tab does to it. One that another tab has deleted can still be edited, and its next change keeps it again.

### Limits

- If two tabs change a made room in the same moment, the later may win. Both then show the one that's kept.
- A link that's opened in two tabs at once may add its room twice.
- A bad link's notice stays until it's closed.
- A damaged score may cost other rooms' stars.
- The shelf's numbers wait for a stalled connection.
- A name that's too long is refused whole.
- The one-second limit is for an ordinary computer, and not a slow phone.

## The code

The page is in site/src, and app.stet is its top. Tests are in the .tests files there.

| Part | Files |
|-|-|
| The rules, each built on the last | grid, furniture, room, scene, run, game |
| The puzzles | levels, letters, solver, scene_set, scores |
| The rules of made rooms | blueprint, changes, verdict, shelf_pars, design, edits, cursor, link |
| A run as frames, words and notes | frame, show, wording, tunes |
| Which room is open, and which a reload opens | opening |
| The state of play | play |
| The state of the maker | making, aiming, falling, scouting |
| What's saved | saved, yielding |
| The views of play | stage, panel, forecast, victory, controls, made_buttons |
| The views of the maker | maker, board, toolbox |
| The list of rooms | picker, my_rooms, starts |
| What those views share | motion, snapshot, progress, sharing, sound |
| The drawing | art/ |
| The lemmas that the claims rest on | proofs/ |
| The tests' helpers, and their plain model of the rules | helpers.tests, page_helpers.tests, model.tests |

The scripts in test/ try the built page in a real browser, which they drive through test/chromium.py. The spec functions, the model, and the tests' own records and tables are there to check the code, so keep each apart from what it checks.

To add a room, draw it in letters in levels.stet. The tests then check its par.

Of Stet's own parts, the page uses the look, icons, dialog, toasts, tooltips, shortcuts, worker and undo. These are left out in some places:

- Undo is only for the maker and Start over, since a kept try has to take back its own runs.
- A toast only tells of a bad link, since the other messages have to stay for as long as they apply.
- The shelf's numbers aren't tooltips, since they need no pointing.
- There's no shortcuts' palette or help sheet, since the few keys are shown where they're used.
- The maker has radio buttons in place of menus, so that its choices are all in sight. It doesn't use list_keys, which moves along one axis and not over a grid.
