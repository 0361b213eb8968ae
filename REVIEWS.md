# Reviews

## 2027-01-08, at de1f931

I found two small bugs in the page, and none in the rules, the pars or the shelf's numbers.

### Bugs

1. **Choosing the room that's already in the maker throws away its Undo.**
   - Input: with nothing saved, copy room 1, choose "Take out", and then C1. The sofa goes, and Undo is on. Open Rooms, and choose this draft's own tile. It's highlighted and has the focus, so Enter does it.
   - Right: Undo still brings back the sofa and "Par 1", as it does if the list is left by Close. The owner's rule (the ticket "Make my own rooms") is that Undo takes back changes "until the maker is left", and the player is still in the maker, on the same room.
   - Seen: Undo is off, with no warning, and the room is kept without its sofa. No earlier change can be taken back. The tile's "Edit" button does the same, for a draft or a room with a par.

2. **A link that's opened in two tabs at once adds its room twice.**
   - Input: with nothing saved, open a room's link, and open it again in a second tab before the first has loaded, as when it's clicked twice on a slow connection. I delayed the page's script by a second, and opened the tabs 0.3 s apart.
   - Right: My rooms has it once. README.md says that a link adds its room "unless one there has the same layout, name and toy".
   - Seen: My rooms lists it twice, also after a reload, in five tries out of five. Nothing is lost. With no delay, tabs that were 50 ms apart added it once.

### For the owner to decide

These are gaps or choices that README.md names, and that could hurt a player.

- **Should an older tab overwrite a made room without warning?** With one room in the maker in two tabs, I took out a cupboard in the second, and then chose a toy and undid that in the first. The kept room had the cupboard back, and neither tab said so. Any amount of work could go that way.
- **Should the numbers wait for a stalled connection?** They come at once if the worker's script is missing or the page is offline. But when I held that request for 25 s, an empty room 6 wide had no number for all that time, and said "Trying each square…". Without workers it takes about a second.
- **Is the one-second limit meant for slow phones?** With Chromium slowed four times, opening a link to a room from test/crowded_rooms.py paused the page for 0.9 s. Refusing its tangled link, when that room was the last played, paused it for 2.2 s. At full speed, the longest of these pauses was 0.45 s.
- **Should a 31st character cost the whole name?** After typing 31 letters over "Gift", the room is kept as "Gift", and not as the first 30. The page does say so.

### What I tried

All of it was on the built page in Chromium, with real workers.

- 194 random rooms, 6 to 9 wide, against a model that I wrote from the rules: 2,423 changes and Undos with their refusals and verdicts, the number on every square of each room, 154 links, and 787 runs with their hints, dead ends and wins. All agreed.
- Moving the shelf 40 times in a crowded room while it was being numbered, and going offline halfway. No number was ever wrong.
- Links with text after them, bad UTF-8, deep nesting, huge numbers and 20,000 pieces, the same link again, and Back. Names of emoji, markup and invisible characters.
- Double clicks, a double tap on Delete, keys behind a dialog, 200 rooms in the list, and touch screens of 390 by 700, 320 by 568 and 667 by 340.
- Wins, edits and deletes in two tabs, storage that won't open, and a browser that's killed a second after a run.
