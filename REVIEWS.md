# Reviews

## 2027-01-09, of 683b410

One small bug, in the pointer. No fault was found in the puzzle's rules, the hints or the orders.

### Bug: a carpet that's pressed near its lower edge is laid a row too low

**Input.** With nothing saved, open `?room=tower` and press 1 N. The layers are
wall 1 1 wall / 0 0 1 1 / 0 0 0 0 / wall 0 0 wall. Press the crimson carpet in row 2 column 3, on the
lowest sixth of that square as it's drawn, and do either of these:

- Drag 10 pixels straight to the left, and let go. At 1280 by 800 that's from (490, 398) to
  (480, 398), and a square is about 135 pixels wide.
- Tap or click, and then do so again on the very same spot. At 390 by 844 that's (227, 346). After
  the first tap the carpet hovers where it lay, and a screen reader is told so.

**Right answer.** The carpet goes back where it lay, since the pointer hasn't moved down at all. It
does when the same square is pressed higher up, and on the see-through floor. play.tests expects as
much, in "a carpet that's tapped up off the floor goes back down where it hovers".

**What happened.** It's laid a whole row lower, and that's saved:
wall 0 0 wall / 0 1 1 0 / 0 0 1 1 / wall 0 0 wall. Undo brings it back.

Rooms that are two deep have it too, in a thinner strip. In `?room=library` press 1 N, and drag from
just inside the lower edge of row 2 column 1, one square straight to the right. That should give
0 1 1 1 / 0 1 0 0 in rows 1 and 2, and gives it in rows 2 and 3.

### For the owner to decide

Each of these was seen, and none breaks a stated rule.

- **Should the notice of a failed save cover the tools?** With storage full or blocked, at 360 by
  640, "Your changes couldn't be saved on this device." lies over all nine until it's dismissed.
  README.md turns toasts down for that very reason, but only for a save that can't be read.
- **Should one bad entry cost the whole save?** With one carpet's turn changed to "up", every room's
  floor and mark was gone. The player is told and the text is kept, but the page can't bring it back.
- **Should Clear be final after a reload?** Undo then has nothing to take back, so a slip on Clear,
  which is beside Hint, loses the loose carpets' places for good.
- **Is it all right that two tabs can lose a move, even in different rooms?** With keys sent to both
  at the same instant, one tab's move vanished without a word in 9 of 10 tries. None did with 10 ms
  between them, so a player is unlikely to meet it.
- **Should a link still open a giveaway?** `?room=three-small-1` has two carpets with one place each.

### What was tried

- A separate brute force, on the twenty rooms and on 1,000 rooms of each kind chosen as Make a room
  chooses them. None had a single layer, no chosen room was a giveaway, and each had its kind's count
  of squares and carpets. The least varied kind, two deep and small, had 369 different puzzles.
- 1,920 random steps in Chromium by keys, mouse and touch, in 32 games, against a separate model of
  the layers, counts, Next place, tacks, hints, Undo, Redo, Clear, wins, the save and reloads.
- 67,000 hints in large orders, each with one carpet down. None panicked, and the slowest took 38 ms
  in a native build.
- Two tabs in one room, with a key held down, one tab frozen, and one left and reached again by Back.
- Back at thirty moments during an order, odd addresses, and full, blocked and damaged storage.
- A double press on a door, a drag out of the window, keys behind a dialog and with modifiers, and
  eleven screen sizes from 320 by 568 to 1920 by 1080.

Not tried: other browsers, a real phone or a screen reader.

## 2027-01-09, of 956d121

A second look at the same code, where the review above didn't go. It found two small bugs, both on
a phone, and neither loses any work. The bug above hasn't been fixed.

### Bug: on a small phone, a carpet's count hides one of its squares

**Input.** With nothing saved, open `?room=gallery` at 360 by 640, and look at the indigo carpet in
the stock.

**Right answer.** It shows six squares, as an L that's three wide and four tall. The shapes are the
puzzle, and README.md names this size of screen as one that every room fits.

**What happened.** The count covers nine tenths of the last square, motif and all, so the carpet
looks like one of five squares, three by three. Its true shape shows once it's turned or brought over
the floor. Saffron in `?room=pit` and ivory in `?room=music` lose a square too, and so does some carpet
in 24 of the 60 medium and large orders numbered 1 to 10. No room of the house opens like that at 375
by 667 or at 360 by 700. With the browser's text at 150%, the counts cover about half of each carpet.

### Bug: a finger that rests on a tacked carpet turns the one in the hand

**Input.** With nothing saved, open `?room=pantry` at 390 by 844. Tap Crimson carpet, Next place,
Tack, Crimson carpet and Indigo carpet, so that crimson is tacked and indigo is in the hand. Then rest
a finger on crimson in the stock for a second.

This needs a browser whose long press asks for the context menu. It was seen in Chromium's phone
emulation, by `Emulation.setEmitTouchEventsForMouse` and `Input.emulateTouchFromMouseEvent`. A touch
that's sent by `Input.dispatchTouchEvent` doesn't ask for the menu, and so doesn't show it.

**Right answer.** The seller says "The crimson carpet is tacked down." and indigo stays as it was, as
after a quick tap. README.md says "Trying to pick up a tacked carpet leaves the hand as it was."

**What happened.** Indigo turns a quarter, and the seller goes back to his opening remark. A finger
that rests on Put back, on Next place or on the seller's words also turns the carpet in the hand.
One that rests on the floor, or on another carpet in the stock, rightly doesn't.

### For the owner to decide

Each of these was seen, and none breaks a stated rule.

- **Should a tap that slips take a carpet off the floor?** How to play says to reach a buried carpet
  by tapping its outline in the stock. In the Pantry, after 1 N 2 N, a press on crimson's outline that
  slides 8 pixels puts crimson back, though the pointer never left that outline. Undo restores it.
- **May a crash lose a win?** When Chromium was killed ten seconds after the Broom Cupboard was won,
  the mark and the last two carpets were gone. Closing it in the usual way kept them.
- **Should the letter keys work in other alphabets?** With a Russian layout's key events, N and H do
  nothing, though Ctrl+Z works.

### What was tried

All of it was on the released site, in Chromium.

- The painted pixels, gauges and knots of 140 random floors, in the twenty rooms and an order of each
  kind, against the layers that a screen reader is told and the order in the save. All agreed.
- 240 random steps by doors, orders, Back, Forward and reloads, with a move after each. Every room
  kept its own floor, title and address.
- Speed in the browser. Each of 468 orders came within 0.8 s, a quarter of them with the processor
  slowed four times. So slowed, the longest of 120 hints took 0.2 s. With 2,000 unfinished orders
  saved, a move took 0.07 s and Rooms opened in 0.2 s.
- Both mouse buttons at once, two fingers, long presses, a pen, double clicks, and Back or a key in
  the middle of a drag.
- Going from room to room and ordering by the keyboard alone, Caps Lock and the number pad.
- A script that's slow to load, and hosting in a folder, under `index.html` and with other parameters.
- Forced colors, a light theme, large text, and how far the layout moves during play at fifteen sizes.

Not tried: other browsers, a real phone or a screen reader.
