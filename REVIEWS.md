# Reviews

## 2027-01-08, at de1f931

I found two small bugs in the page, and none in the rules, the pars or the shelf's numbers.

### Bugs

1. **Choosing the room that's already in the maker throws away its Undo.**
   - Input: with nothing saved, copy room 1, choose "Take out", and then C1. The sofa goes, and Undo is on. Open Rooms, and choose this draft's own tile. It's highlighted and has the focus, so Enter does it.
   - Right: Undo still brings back the sofa and "Par 1", as it does if the list is left by Close. The owner's rule (the ticket "Make my own rooms") is that Undo takes back changes "until the maker is left", and the player is still in the maker, on the same room.
   - Seen: Undo is off, with no warning, and the room is kept without its sofa. No earlier change can be taken back. The tile's "Edit" button does the same, for a draft or a room with a par.

2. **A link that's opened in two tabs at once adds its room twice.**
   - Input: with nothing saved, open a room's link, and open it again in a second tab before the first has loaded, as when it's clicked twice on a slow connection. I delayed the page's script by a second, and opened the tabs 0.3 s apart.
   - Right: My rooms has it once. README.md says that a link adds its room "unless one there has the same layout, name and toy".
   - Seen: My rooms lists it twice, also after a reload, in five tries out of five. Nothing is lost. With no delay, tabs that were 50 ms apart added it once.

### For the owner to decide

These are gaps or choices that README.md names, and that could hurt a player.

- **Should an older tab overwrite a made room without warning?** With one room in the maker in two tabs, I took out a cupboard in the second, and then chose a toy and undid that in the first. The kept room had the cupboard back, and neither tab said so. Any amount of work could go that way.
- **Should the numbers wait for a stalled connection?** They come at once if the worker's script is missing or the page is offline. But when I held that request for 25 s, an empty room 6 wide had no number for all that time, and said "Trying each square…". Without workers it takes about a second.
- **Is the one-second limit meant for slow phones?** With Chromium slowed four times, opening a link to a room from test/crowded_rooms.py paused the page for 0.9 s. Refusing its tangled link, when that room was the last played, paused it for 2.2 s. At full speed, the longest of these pauses was 0.45 s.
- **Should a 31st character cost the whole name?** After typing 31 letters over "Gift", the room is kept as "Gift", and not as the first 30. The page does say so.

### What I tried

All of it was on the built page in Chromium, with real workers.

- 194 random rooms, 6 to 9 wide, against a model that I wrote from the rules: 2,423 changes and Undos with their refusals and verdicts, the number on every square of each room, 154 links, and 787 runs with their hints, dead ends and wins. All agreed.
- Moving the shelf 40 times in a crowded room while it was being numbered, and going offline halfway. No number was ever wrong.
- Links with text after them, bad UTF-8, deep nesting, huge numbers and 20,000 pieces, the same link again, and Back. Names of emoji, markup and invisible characters.
- Double clicks, a double tap on Delete, keys behind a dialog, 200 rooms in the list, and touch screens of 390 by 700, 320 by 568 and 667 by 340.
- Wins, edits and deletes in two tabs, storage that won't open, and a browser that's killed a second after a run.

## 2027-01-08, at 0c279ff

A second look at the same code, where the review above didn't go. I found three small bugs in the page, none of which loses anything for good. The two above are still open.

### Bugs

1. **A reload opens the room that any tab last opened, and not the room last played.**
   - Input: with nothing saved, choose room 9. Open a friend's link in a second tab, and close that tab without playing. In the first tab, go 1 right and 2 right, and reload.
   - Right: room 9 opens, with her at D1 and 2 runs. README.md and the ticket "Make my own rooms" both say that a reload "opens the room last played".
   - Seen: the friend's room opens, with 0 runs. Choosing room 9 from the list before the reload doesn't help, and the same happens if the second tab only looked at room 2. Room 9's try is still in the list.

2. **In the maker, Delete and Enter act on another square than the one that's marked.**
   - Input: copy room 1, choose "Take out", and click D2. The cushion goes, and the books fall to D2. Point at B1, whose cushion is then outlined in red, and press Delete or Enter.
   - Right: the outlined cushion goes, since nothing else on the page is marked. The arrows go on from the square that's pointed at, and in play Enter takes the run that's shown.
   - Seen: the books on D2 go, and the cushion stays. Placing is the same: choose the drum, click G5, point at F5 and press Enter, and the second drum lands on G2, though it was shown at F5. Undo takes either back.

3. **With a high-contrast theme, every room shows three stars.**
   - Input: turn on forced colors, as Windows's contrast themes do. I used Chromium's emulation of `forced-colors: active`, both dark and light. With nothing saved, win room 1, and open Rooms.
   - Right: room 1 has three stars, and the others have none. README.md says that "only a win gives any".
   - Seen: all 18 rooms have the same three solid stars, under "3 of 54 stars", so there's no seeing which are solved. What's saved, and what a screen reader is given, are right. In the maker, the chosen piece and toy lose their marks too, though they're still named.

### For the owner to decide

- **Should a bad link's notice go when a good link opens?** I opened a link that was cut short, and then pasted the whole one over it. The room opened, but "That link can't be opened. It's been cut short." was still there 20 s later, and has to be closed by hand. At 390 by 700 it covers half of a run's last picture.
- **Should one damaged score cost every room's stars?** A damaged try or made room leaves the others alone. But when I won rooms 1 and 2, and spoiled only room 2's saved score by hand, the page showed "0 of 54 stars" with no warning, and the next win counted from there. I found no way to cause that damage by playing.

### What I tried

All of it was on the built page in Chromium, with mouse, key and touch events. Apart from the above, it all held.

- Three random sessions with motion on, 368 steps in all, that mixed playing, making, sharing, deleting and reloading. After each step I compared the open room and its runs with a record of my own, and now and then the tries and stars in My rooms.
- Two earlier versions of the page, built from 1f9e6e2 and 4f7b70b. Their stars and tries carried over, even with their tabs still in use beside today's.
- A tab that came back by Back or from being frozen, after another had saved. Site data cleared in mid-game, a reload in mid-save, three killed browsers in a row, and the try and stars of a crowded room.
- Plain HTTP under a name other than localhost, a worker's script that's answered with HTML, and links that are percent-encoded or follow a query.
- Caps Lock, an input method, Ctrl+Z in and out of the name, the order of Tab, the Sound switch in mid-run, text at 150%, and that a tapped number stays still on nine more sizes of touch screen.
- That no search is made from the scene after a win, which the limit of 2,000 doesn't count, and that 60 trips between the maker and play pile up no animations, workers or elements.

Not tried: a real phone, contrast theme or screen reader, or any browser but Chromium.

### Found by the gate, and mended

The gate then ran on a slower machine, where refusing a tangled link paused the page for 1.0 to 1.1 s, since the crowded room last played was opened in the same pause. That's the case that the first review timed at 2.2 s with Chromium slowed. The browser now gets a turn between the two, and the longest pause in that case is about 0.6 s. The question about slow phones stands, and none of the five bugs above has been mended.

## What became of them

The ticket "Stop losing my edits, and mend three slips in the page" settled every point above. The older tab, the lost Undo and the second review's three bugs are mended. The owner has accepted the rest, which are under "Limits" in README.md.
