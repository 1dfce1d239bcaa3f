# Reviews

## 2027-01-09, of 683b410

One small bug, in the pointer. No fault was found in the puzzle's rules, the hints or the orders.

### Bug: a carpet that's pressed near its lower edge is laid a row too low

**Input.** With nothing saved, open `?room=tower` and press 1 N. The layers are
wall 1 1 wall / 0 0 1 1 / 0 0 0 0 / wall 0 0 wall. Press the crimson carpet in row 2 column 3, on the
lowest sixth of that square as it's drawn, and do either of these:

- Drag 10 pixels straight to the left, and let go. At 1280 by 800 that's from (490, 398) to
  (480, 398), and a square is about 135 pixels wide.
- Tap or click, and then do so again on the very same spot. At 390 by 844 that's (227, 346). After
  the first tap the carpet hovers where it lay, and a screen reader is told so.

**Right answer.** The carpet goes back where it lay, since the pointer hasn't moved down at all. It
does when the same square is pressed higher up, and on the see-through floor. play.tests expects as
much, in "a carpet that's tapped up off the floor goes back down where it hovers".

**What happened.** It's laid a whole row lower, and that's saved:
wall 0 0 wall / 0 1 1 0 / 0 0 1 1 / wall 0 0 wall. Undo brings it back.

Rooms that are two deep have it too, in a thinner strip. In `?room=library` press 1 N, and drag from
just inside the lower edge of row 2 column 1, one square straight to the right. That should give
0 1 1 1 / 0 1 0 0 in rows 1 and 2, and gives it in rows 2 and 3.

### For the owner to decide

Each of these was seen, and none breaks a stated rule.

- **Should the notice of a failed save cover the tools?** With storage full or blocked, at 360 by
  640, "Your changes couldn't be saved on this device." lies over all nine until it's dismissed.
  README.md turns toasts down for that very reason, but only for a save that can't be read.
- **Should one bad entry cost the whole save?** With one carpet's turn changed to "up", every room's
  floor and mark was gone. The player is told and the text is kept, but the page can't bring it back.
- **Should Clear be final after a reload?** Undo then has nothing to take back, so a slip on Clear,
  which is beside Hint, loses the loose carpets' places for good.
- **Is it all right that two tabs can lose a move, even in different rooms?** With keys sent to both
  at the same instant, one tab's move vanished without a word in 9 of 10 tries. None did with 10 ms
  between them, so a player is unlikely to meet it.
- **Should a link still open a giveaway?** `?room=three-small-1` has two carpets with one place each.

### What was tried

- A separate brute force, on the twenty rooms and on 1,000 rooms of each kind chosen as Make a room
  chooses them. None had a single layer, no chosen room was a giveaway, and each had its kind's count
  of squares and carpets. The least varied kind, two deep and small, had 369 different puzzles.
- 1,920 random steps in Chromium by keys, mouse and touch, in 32 games, against a separate model of
  the layers, counts, Next place, tacks, hints, Undo, Redo, Clear, wins, the save and reloads.
- 67,000 hints in large orders, each with one carpet down. None panicked, and the slowest took 38 ms
  in a native build.
- Two tabs in one room, with a key held down, one tab frozen, and one left and reached again by Back.
- Back at thirty moments during an order, odd addresses, and full, blocked and damaged storage.
- A double press on a door, a drag out of the window, keys behind a dialog and with modifiers, and
  eleven screen sizes from 320 by 568 to 1920 by 1080.

Not tried: other browsers, a real phone or a screen reader.
