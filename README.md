# Dizzy After Cartwheels

A puzzle on a 2D canvas. A child cartwheels across a playroom to reach a toy on a high shelf. Each cartwheel stores a quarter turn of dizziness, and when she stops, the room spins by that much and the furniture falls. Choose distances that tumble it into steps. There are 18 rooms, which take from one run to seven, and players can make their own and share them by link.

It's written in Stet, whose pages are experimental, and has only been tried in Chromium.

    stet run --watch    # serves it at http://127.0.0.1:8080, and needs Node 22.15 or later
    stet test --scripts # the page tests need Chromium, and the scripts Python too
    stet prove

## How to play

Point at a column to see her trail, and a picture of each quarter that would follow. Click to go. With a finger, tap once to look and again to go. On an upright phone, the run's last picture comes first, and in a window that's at least 640 pixels high, the room is drawn small enough to leave space for it. With keys, ← and → aim, Enter or Space goes, Z undoes, R starts over and H gives a hint. In a small window, the page scrolls to the room for each run, and to the top when a room opens.

Par is the fewest runs that solve a room. It earns three stars, up to two runs more earn two, and any win earns one. Undo and hints cost nothing. When the toy can no longer be reached, the page says that she's stuck, and the fewest runs that must be undone, though runs can still be taken. If your device asks for reduced motion, the room isn't seen to spin. With a high-contrast theme, dark or light, a star that's earned is solid and the others are hollow. The chosen number stays gold, and it, the open room and the maker's chosen piece and toy have a thick border.

## The rules

From the brief:

- The room turns exactly one quarter for each completed cartwheel, opposite to her spin.
- Everything loose settles before the next quarter begins.
- Furniture never overlaps.
- A run that would drop something on her is refused, with the reason shown.

From the owner:

- Furniture may pass behind her during a turn.
- She comes down after it has landed.
- A run that reaches the toy still spins the room, and can be refused.

Where those are silent, this page has decided:

- A cartwheel takes her one square along. She can go up one step if there's headroom, or down any drop. A run that she has no room to finish is refused.
- She stays where she is while the room turns behind her, and once each quarter's furniture has landed, comes down on whatever is under her. A quarter that would end with something in her square is refused, like a fall. A wall that swings by is drawn nudging her aside, but she's back in her square before anything falls.
- Furniture falls straight down, and doesn't tip. Pieces that only rest on each other fall together. Cupboards and the toy's shelf are screwed to the wall, so they turn with the room. The toy stays in its shelf.
- She takes the toy from beside its shelf or on top of it, as a cartwheel lands or once the room has stopped.
- There's no run while another is playing out, or once she has the toy. Undo can take back a win.

## Making and sharing rooms

"Make a room", in the list of rooms, starts from an empty room 6 to 9 squares wide, with her at A1, or from a copy of any room's start. Choose her, the toy's shelf, a piece or "Take out", and then a square. With keys, Tab goes between the pieces and the room, the arrows move within each, Enter or Space places, Delete takes out and Z undoes.

From the owner:

- Pieces go in upright, with their bottom left on the chosen square. Placing her or the shelf again moves it.
- After each change, what's loose falls, and then she comes down. A change that would overlap her or a piece, stick out of the room, or drop something on her is refused with the reason, and changes nothing.
- The maker shows the first of these that applies: "Add the toy's shelf", "She can already reach the toy", "Too tangled to check" if play could reach more than 2,000 scenes, "The toy can't be reached", or the par. Only a room with a par can be played or shared. The rest are drafts.
- When another tab changes the room that's in the maker, the maker takes up that layout, name and toy within a moment, with their verdict and numbers. It says "This room was changed in another tab." until the room is changed here or left, and its Undo begins afresh. So a tab that was left open never overwrites changes that it hasn't shown.
- Choosing the draft that's in the maker from the list, or the Edit of the room that's there, closes the list and leaves the maker as it was. Playing the room, or opening another, ends what can be undone.
- While the focus is in the room, Enter, Space, Delete and Backspace act on the marked square, whether the pointer or the arrows marked it, and never on another. Two squares are never marked at once. With none marked, they act on the one that has the focus. Pointing never takes the keys from the name's field.
- No check or hint holds the page up for a second.
- Every room that can be played starts at rest with nothing overlapping, and its par is the fewest runs that win it.
- Among made rooms, a try and stars belong to the layout, whatever the name, the toy or the order of placing. They don't count toward the 54, and nothing that's made, edited, deleted or opened changes the 18 rooms, or their stars and tries.
- A link opens exactly the room that was shared, and adds it to My rooms unless one there has the same layout, name and toy. A link that's cut short, can't be read, or holds a room that the maker wouldn't share is refused with the reason, and adds nothing.

Where those are silent, this page has decided:

- The scenes that are counted are the start, and each that some runs lead to without getting the toy.
- A copy has its original's toy, and is called "My room". A new room is kept as soon as it's begun.
- Undo takes back a new toy or name too, and one spell of typing is one change.
- A name is kept as it's typed, and its characters are Unicode code points. One that's too long or all spaces is refused, and the room keeps the name that it had before that typing.
- The square that's pointed at counts as marked even if there's nothing on it to take out. Pointing doesn't move the focus, but a key takes it to the square that it acts on. A change or an Undo ends the mark, and so does the pointer's leaving the room.
- The wallpaper's color goes with the toy.
- Choosing a draft from the list opens it in the maker.
- A reload leaves the maker, and opens the room last played. If that has been deleted or has become a draft, it opens the one of the 18 that was last played.
- A link has a checksum, so one with a wrong character is refused too. It's taken out of the address once it has been read.
- Deleting a room leaves its layout's try and stars, which come back with that layout.
- A change that's refused, or that leaves the room as it was, doesn't take away the message about another tab.
- A change that couldn't be saved, as when storage is full, gives way to a later one that another tab does save.
- A room that's being played goes on as it was opened, whatever another tab does to it. One that another tab has deleted can still be edited, and its next change keeps it again.

## Where the shelf could go

From the owner:

- While the toy's shelf is the chosen piece, each square where it would give the room a par shows that par, and a screen reader hears it with the square's name. A square has no number if putting the shelf there would be refused, or would leave a draft.
- A square's number is always the par that the room gets when the shelf is put there. None is ever left over from before a change or an Undo, or from another room.
- If no square gives a par, the maker says "No square gives a par. Change the furniture, or move her."
- The numbers and that message go when another piece, she or "Take out" is chosen. They're never shown in play, or in the list of rooms.
- Seeing the numbers changes nothing in the room, its Undo or what's kept.

Where those are silent, this page has decided:

- Trying every square of a tangled room takes seconds, so it's done in the background, and each number appears as it's found. Until the last, the panel says "Trying each square…", and the shelf can be placed meanwhile. If the page has gone offline before it could start a worker, it tries one square between each two frames instead.
- Choosing a toy or typing a name leaves the shelf chosen, so the numbers stay.
- While the shelf is chosen, the reason for a refusal is at the foot of the room, where it hides no number. If that's out of the window, it's at the foot of the window.

## What's kept

- Each room keeps its own try. A try that you come back to is exactly what your runs make of the room's start, with every run counted. Nothing plays out again, and Undo goes back through those runs.
- A reload opens the room last played. A room becomes that whenever, in any tab, it's opened to play, is chosen from the list to play though it's already open, or has a run, an Undo or a Start over in play. That goes for made rooms too. A room that comes back into play when the open one is deleted counts as opened. A hint or a refused run doesn't count.
- A run is kept as soon as it's taken, and so is what Undo or Start over leaves. A Start over can be undone until the room is left or reloaded.
- A room that was left won opens afresh, with its stars.
- The list of rooms marks each room that has a try, with its number of runs.
- A kept try that can't be read, can't be played from the room's start, or gets the toy is dropped whole. It earns nothing, and other rooms' tries stay.
- Two tabs in different rooms keep both tries. In the same room, each tab goes on with its own, and the later change is the one kept. Choosing that room from the list opens the kept one.
- Stars are never lowered, and only a win gives any.
- Stars and tries are on disk a moment after they change, and then outlast a browser that's killed. Which room was last played may not, if that changed in the last minute.
- Each change to a made room is kept as a try is, and two tabs that make different rooms keep both. A saved room that can't be read is left out, and the others stay.
- The stars and the room that earlier versions of the page saved carry over.

## Limits

The owner has accepted these:

- If two tabs change a made room in the same moment, the later may win. Both then show the one that's kept.
- A link that's opened in two tabs at once may add its room twice.
- A bad link's notice stays until it's closed.
- A damaged score may cost other rooms' stars.
- The shelf's numbers wait for a stalled connection.
- A name that's too long is refused whole.
- The one-second limit is for an ordinary computer, and not a slow phone.

## What's proved

The proofs are about the rules, and what's worked out from them. Three things that they all rely on are only tested:

- That the page asks about the right room and move, and draws and says the answer that it gets.
- That tries, stars and made rooms are saved, and come back for the right room.
- Which kinds of furniture are loose, and which squares each covers.

For every room, with pieces of any shape, and every move:

- **Furniture.** No two pieces ever share a square or leave the room, and none is lost. A piece only moves by turning with the room or, if it's loose, by falling straight down. It never falls through anything, and the falling always ends.
- **Settling.** Before each quarter, and after the last, nothing can fall any further, alone or together with other pieces. There's only one way for the pieces to land.
- **Turning.** A run that's accepted moves her one column for each cartwheel, and turns the room one right angle for each, against her spin. Going right is a clockwise spin.
- **Landing.** If the square ahead is free, a cartwheel takes her across, and down to the first thing under her. If it isn't, she goes up onto it, so long as it's one step high and there's headroom. After a quarter, too, she comes down on the first thing under her.
- **Safety.** In a run that's accepted, no piece is in her square at the end of a quarter turn, or falls through it.
- **Refusals.** A run is only refused if one of its cartwheels has nowhere to land, or a piece would reach her. The reason is the first thing that would go wrong: which cartwheel, or else which quarter and which piece. A refused run changes nothing, and isn't counted.
- **The toy.** She gets it exactly when an accepted run has her beside its shelf or on top of it, as a cartwheel lands or once the room has stopped. A game that's won takes no more runs.
- **The solver,** which hints come from. The runs that it gives do get the toy, and no fewer would. It only gives up if no runs at all would get it.
- **Tries.** In a try, she and the furniture are just where its runs leave them, and every run is counted. A try is resumed whole, unless one of its runs is refused or gets the toy, and then not at all. Taking back a run leaves just the runs before it.
- **Dead ends.** When she's stuck, undoing the number of runs that's worked out does bring the toy back in reach, and no fewer would.
- **Scores.** Recording a win keeps the better score, and changes no other room's. With scores from an earlier version of the page, each room gets the better of the two, and none if it has neither. A score earns the stars that "How to play" gives.

For every made room:

- **Changes.** A change that's allowed puts in or takes out just what was asked for, and after that the pieces only fall, until they're at rest. Nothing is in her square or falls through it, and she comes down on the first thing under her. Which changes are refused, their reasons, and the maker's Undo are only tested.
- **Verdicts.** "Add the toy's shelf" is given exactly when there's no shelf, and "She can already reach the toy" exactly when she can. "The toy can't be reached" is only given if no runs would get it, and a par only if that many runs win and no fewer do. When a room is "Too tangled to check" is only tested.
- **Where the shelf could go.** A square's number is the par that the verdict gives once the shelf is put there. A square that has been tried has no number exactly when putting the shelf there would be refused, or leave a draft. One room's numbers are never given for another, and "No square gives a par" is only concluded when it's true. Working out the numbers saves nothing. That every square does get tried, that the message then appears when it should, and that Undo is left alone are only tested.
- **Playing.** However a room arrived, it can only be played if it's at rest with nothing overlapping. It then has the layout, name and toy that it was made with, and its par is the fewest runs that win it. That a good room isn't turned away is only tested.
- **Links.** Reading a room's link gives back exactly its layout, name and toy. Its trip through the browser's address, refusing a damaged link, and adding the room to My rooms are only tested.
- **Layouts.** Two different layouts never get the same key, which is what a try and stars are saved under. That the order of placing doesn't change the key, and that made rooms are saved apart from the 18, are only tested.

For every click, tap and key, assuming that Stet's experimental model of a page is right:

- The page never takes a run without first checking that none is playing out. That the check answers rightly is only tested.
- A win is only recorded after a run that got the toy, and with the number of runs that the game counted. That every win is recorded, and that nothing else overwrites the saved scores, is only tested.

The proofs say nothing about code that panics or never ends, and the solver isn't proved to end.

## What's only tested

Several tests use a plain model of the rules, in model.tests, which shares no code with the game.

- Which kinds of furniture are loose, and the words of a refusal: its piece, its quarter, and whether it's a fall or a swing. These are compared with the model, along with the whole scene and the toy, in generated rooms from 4 to 9 squares wide.
- That each room is read from its picture, has pieces of the shapes that are drawn, can be solved, and has the par that's written for it. The solver and the model's own search both find that par. They also agree on how far off the toy is in every scene that a player can reach in the 18 rooms.
- That the solver is quick. None of the 18 has more than 300 scenes for it to search. test/crowded_rooms.py checks, opens and plays the slowest made rooms that a search could find, with about 50 pieces and 2,000 scenes, and fails at a pause of a second. On modest servers, the longest has been from half to three quarters of that. No phone has been timed.
- The maker's changes, and the count of scenes, which are compared with the model in generated rooms. Rooms of just 2,000 and 2,001 scenes are tried too.
- The maker by mouse, keys and finger, with the room, its verdict and the pieces in sight at 390 by 700. Also Undo, names, My rooms, damaged rooms, two tabs, and that made rooms leave the 18 alone.
- Which square the maker's keys act on, in a random session that mixes the pointer, the arrows and the focus. test/marks.py checks that the keys' ring is on that square alone.
- That the maker shows its room as it's kept, which is checked after each event of every page test. A random session edits two rooms from two tabs, chooses them from the list, and compares each maker, its message and its Undo with a plain record. test/two_tabs.py has real tabs that are frozen, come back by Back, or change a room at once.
- The numbers for the shelf, which are compared with the model on every square of generated rooms, and read back from the page by mouse, keys and finger, with what a screen reader is given. test/crowded_rooms.py has the built page number a crowded room with real workers, undo a change halfway through, and do it all again offline. The slowest rooms that were tried took about two seconds to number on four cores, and four offline.
- Links that are cut short at any point, have any one character changed, or hold a draft or an impossible room, and that a link from the first version still opens.
- The animation: nothing jumps, nothing overlaps in mid-fall, she stays within the walls in a turn, she keeps her square while anything else moves unless a wall pushes her, and she's seen with the toy at the right moment. That's along the best solution of each room, and in generated rooms.
- That no column is aimed at while she can't move, and that a run which is playing out ends in the game's scene. These are checked after each event of every page test.
- That each key and click does what it says, that each try comes back after a reload or another room, and that the saved scores are right. These are compared with the model after each step of two random sessions, in the first three rooms.
- Which room a reload opens, after each step of a random session in two tabs.
- What's kept: damaged tries, two tabs, full storage, an earlier version's stars, a try of 2,001 runs, and the marks in the list of rooms. test/killed_browser.py kills Chromium two seconds after a run, and finds the stars, the try and a made room again.
- That on a touch screen of 390 by 700, a first tap has the room, its numbers and the run's last picture in sight, and doesn't move the numbers. That's for each first run of each room.
- That a touch screen 320 wide has all three buttons in sight.
- That a refusal's reason, a dead end, a win and a new room's tip are in sight, in eight windows from 300 pixels wide and 320 high.
- That forced colors, dark and light, show the stars that are earned and whatever is chosen. test/marks.py reads them from pictures of the built page. That's Chromium's emulation, and no real contrast theme has been tried.
- The page: its controls, words and saved stars, how it shows the solver's answer as a hint or as the warning that she's stuck, and some of its pictures, which are read back from the canvas.

Nobody has listened to the sound. Tests only run its code, and check that the switch is remembered.

## The code

It's all in site/src, apart from those scripts.

| Part | Files |
|-|-|
| The rules, each built on the last | grid, furniture, room, scene, run, game |
| The puzzles | levels, layout, solver, scene_set, scores |
| The rules of made rooms | blueprint, changes, verdict, shelf_pars, design, link |
| A run as frames, words and notes | frame, show, wording, tunes |
| The state | play, making, scouting, saved |
| The views | app, stage, panel, forecast, snapshot, victory, picker, controls, sound |
| The views of made rooms | maker, board, toolbox, starts, my_rooms, sharing |
| The drawing | art/ |
| The lemmas that the claims rest on | proofs/ |

To add a room, draw it in letters in levels.stet. The tests then check its par.

Of Stet's own parts, it uses the look, icons, dialog, toasts, tooltips, shortcuts, worker and undo. The last is for the maker and Start over, since a kept try has to take back its own runs. The shelf's numbers aren't tooltips, since they need no pointing. A toast only tells of a bad link, since a refused run or change has to stay over the room for as long as it's aimed at, and the message about another tab until the room is changed or left. It leaves out the shortcuts' palette and help sheet, since its few keys are shown where they're used. The maker leaves out menus, since its choices should all be in sight and radio buttons do that, and list_keys, which moves along one axis and not over a grid.
