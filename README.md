# Exactly Two Carpets Deep

This is a puzzle on a web page. You overlap odd-shaped carpets until every square of a room lies
under exactly two of them. No selection of the carpets covers the floor just once, so the layers
have to weave. The house has twenty rooms, of which the later ones are three deep or have a sunken
floor, and the page makes more to order.

## Start it, and win a room

You need Stet and Node. Run this in the project's top folder:

    stet run --watch

It prints an address, which is usually http://127.0.0.1:8080. Open that with `/?room=cupboard` on
the end. The Broom Cupboard has six squares, and each shows a dot for every layer that it needs. A
carpet's number picks it up, and N lays it in its next place, so press these keys:

| Keys | What they do | The layers, row by row |
|-|-|-|
| 1 N N | Crimson goes to its second place. | 0 1 1 / 0 1 1 |
| 2 N N | Indigo goes to its second place. | 1 1 1 / 1 2 2 |
| 3 N | Saffron goes to its only place. | 2 2 2 / 2 2 2 |

The seller says "Perfectly level, and every carpet used! Even the cat approves." You can also drag a
carpet, or tap it and then tap the floor. The page's How to play explains every tool and key.

## What's proved

`stet prove` proves these for every input. The files that have the claims are in site/src.

- **No room has a single layer,** however its carpets are turned. Each has a solution and is within
  the size limits. No other room can be played, and none is turned down without cause (`room`,
  `search`).
- **A game is won exactly when all its carpets are down and every square has its depth.** The seller
  is pleased just when it's won and the hand is empty (`plan`, `game`, `speech`).
- **No carpet is ever laid on a wall,** even from a damaged save. A move is refused just when it
  would climb one, and the carpet then stays in the hand (`game`, `session`).
- **Laying a carpet or putting it back shifts no other.** Picking one up, turning it in the hand,
  looking under and asking for a hint change nothing on the floor (`session`).
- **Turning or moving a carpet never stretches, folds or mirrors it,** and its four turns are a
  quarter apart (`carpet`).
- **A carpet's count is exactly its number of places.** Next place skips none, never leaves that
  carpet on a bump, and moves nothing if there's no other place (`places`, `session`).
- **While a carpet is tacked, only Undo, Redo or another tab's move can shift it,** and it can't be
  picked up. Tacking or freeing moves no carpet, and Clear takes up just the loose ones (`game`,
  `session`).
- **A hint is true for as long as it stands,** and blames the carpet that the rules below give
  (`hint`, `session`). This relies on a check at run time, that each way to finish uses every
  carpet. If one didn't, the page would report an error and give no hint.
- **Checking a room and finding a hint both come to an end,** though not within any stated time.
- **A save keeps where each carpet lies and which are tacked,** and a game that's resumed from it
  has them back. Saving one room changes no other, and keeps a newer floor that the tab had missed.
  Only a win marks a room as solved, and no later move takes the mark away (`game`, `progress`,
  `session`).
- **The unfinished orders are just those that are saved with a carpet down and no win,** once each
  and in the right order (`progress`).
- **An order's floor, size and number always give the same room,** within one version of the page. A
  newly chosen room is no giveaway, is of the kind that was asked for, and is the one that its
  address gives (`offers`, `workshop`).

The proofs and the code share the few lines that say which squares a carpet covers, so those lines
have claims and tests of their own. The claims that only `save` writes to storage, and that it
records the game that it's given, rest on Stet's experimental model of a page.

## What's only tested

The proofs stop short of the screen and the browser's storage. `stet test` tests the rest, and needs
Chromium. `stet test --scripts` adds large text and long presses, and needs Python too.

- Tests check that a press or a key makes the right move, and that the focus goes where it should.
  Carrying is tried from thousands of spots, on messy floors in every room of the house.
- Tests read back what's drawn and said, and measure how it fits small screens. The chalk, and which
  carpet a press picks up, are compared with a model that paints the floor.
- Undo and Redo are compared with a plain model, which also checks that a tack stays in while other
  carpets move. The places and the check for a single layer are compared with brute force.
- Tests check that the page saves each move under the right room, that the text reads back with the
  same carpet on top, and that a tab follows the others and knows when it has missed a floor. They
  also cover addresses, the history and the notices.
- Tests check that all twenty rooms pass their check, and that following the hints wins from a mess.
  They check that the buttons ask for the right kind of order, that a room turns up, and that no
  other shows first.
- Tests check that old links and saves keep their meaning, against site/src/golden and the
  fingerprints in `offers.tests`. If one fails, players would notice, so don't just update the
  record.

The animations were only looked at. The page has been tried only in Chromium, and never on a real
phone or with a screen reader.

## The rules

### What must always hold

- A win has exactly the required depth on every square, with all carpets used and none on a wall.
- A room is offered only after the page, in the player's browser, has found that no selection of its
  carpets puts one layer on every square, even over a sunken floor. Carpets turn, but never flip.
- A room has at most 30 squares and 9 carpets, and is at most 7 squares across.
- A link always opens the same room, and a save the same floor. So an order's address can be shared.
- Only Undo, Redo or another tab's move can shift a tacked carpet.
- A carpet that's taken off the floor moves only as far as the pointer does, wherever it was
  pressed, and even if the floor then shifts on the screen. A drag of up to a quarter of a square,
  or a second tap on the same spot, lays it where it lay. A drag by whole squares moves it by just
  those, if it fits there.

### Moves and tools

- A bump can be laid, and swells up with a red badge. A thin square lies in shade. A carpet that
  would climb a wall stays in the hand.
- A carpet's *place* is a set of squares that it can cover, in any turn, all of them floor and short
  of their depth without it. A carpet that's in stock or in the hand shows its count of places, on
  the floor as it looks.
- Next place lays the carpet in the hand, or else moves the latest loose one. Places go in
  dictionary order, by their squares in reading order. It takes the first after where the carpet
  lay, wherever that hovers, or else the first of all. It doesn't turn a carpet that already faces
  the right way, and changes nothing if there's no other place.
- Tack waits for a carpet's number or a press on it, and tacks or frees that carpet. That's a move,
  which changes neither what lies on top nor whether the room is won. Any tool, Escape or another
  tab's move ends the wait, but a press on a bare square or a wall doesn't.
- Clear leaves the tacked carpets, and a press on the floor takes the topmost loose one. Trying to
  pick up a tacked carpet leaves the hand as it was, and the seller says why. Where a square has
  only tacked carpets, he names the top one. On a won floor he still answers, but stays pleased.
- Look under makes the floor flat and see-through, and the cat keeps off it. Each carpet becomes a
  braid, and a square's knots climb to the right from the bottom up. It isn't a move, and is off
  when a room opens.
- Undo goes back as far as the room's opening.

### Hints

- A hint costs nothing. It chalks out a move that leads to a win, or says that there's no way to
  finish. Its chalk and tint lie on the squares as they're drawn, whether bare, sunken or piled.
- A hint to take a carpet up names the latest loose one whose removal would save the game. Failing
  that, it names the latest loose one that isn't where the seller had it, or else the latest loose
  one.
- While the tacked carpets alone can lead to a win, a hint never names one. Otherwise it says to
  free the one that it would take up if only they were down.

### The pointer and the keys

- A press that moves 7 pixels or less is always a tap, and so is one that never leaves its carpet's
  box in the stock. Any other is a drag. A carpet that's tapped up off the floor hovers where it
  lay.
- A carpet from the stock goes to the square under the pointer. A dragged carpet is put back if it's
  let go with the pointer past the walls and the square that it holds off the floor.
- R, a right-click, a second finger or a tap on it in the stock turns the carpet in the hand. A
  resting finger is never a right-click. On the floor or in the stock it does what a tap does, and
  on a tool it does that or nothing.
- The arrows move the carpet in the hand. Enter presses whichever button or link has the focus, and
  otherwise lays the carpet. One that's taken from the stock by a key comes over the floor at once,
  while one that's clicked waits for the pointer.
- Picking a carpet up focuses the floor without scrolling, and so does moving or turning it by a
  key. The keys' focus edges the room in gold. Turning it by Turn or in the stock doesn't focus the
  floor.

### Rooms, orders and addresses

- Every room is open from the start. Orders don't count toward the twenty.
- Make a room and Another like it draw numbers by chance, for the floor and size that was asked for,
  until one's room isn't a *giveaway*, in which some carpet has just one place on the bare floor.
- Meanwhile the address is one such as `?room=three-small-new`, which the room's own then replaces.
  So Back gives up the wait, and a reload goes on with it.
- The bare address reopens the room that was left, and changes to that room's own without adding a
  step to the history. An address for a room that doesn't exist gives the first.
- Below Make a room, Rooms lists every order that has a carpet down and has never been won. They go
  by floor and then by size, as the form has them, and then by number.

### Saves and tabs

- The browser keeps each room as it was left, and a solved room stays marked.
- Tabs in the same room play one floor. A move from another tab empties the hand, and is a step that
  Undo can take back. If a tab has missed a save, its next move gives way to that floor, and is one
  Undo away.
- If the save can't be read, the page starts afresh, keeps the old text under "carpets.unread", and
  shows a notice each time. If a save fails, it shows another, but only once until a reload.
- A notice stays until it's dismissed, even if a later save works, and neither covers the game nor
  blocks play. If both are due, both show, and the page may scroll.

### Small screens

- Every room fits a screen of 360 by 640 without scrolling, and there each tool and each carpet's
  box is at least 44 pixels each way. With large text the page may scroll.
- On a screen of that size or larger, no count, tack or number in the stock covers any part of a
  carpet, whichever way it's turned, even with the text at 150%.

## Its limits

- One entry that can't be read costs the whole save, with every room's floor and mark. The old text
  is kept, but the page can't bring it back.
- A save that has been edited by hand is believed. An order counts as unfinished even if its saved
  carpet is on a wall, until it's opened.
- Undo doesn't outlast a reload or a change of room, so a Clear is then final.
- A browser has no lock on its storage. If two tabs save within a few milliseconds, one move may be
  lost without a word, even if they're in different rooms.
- A browser that crashes or is killed can lose its last minute or so of saves, even a win. Closing
  it in the usual way loses nothing.
- The letter keys need a Latin layout. With a Russian one, N and H do nothing, though Ctrl+Z works.
- A link or a save can open a giveaway, such as `?room=three-small-1`.
- With text at 150% on a small phone, the tools' labels run into each other.

## The code

It's all in site/src, apart from the scripts in test/. `stet release` writes the site to site/dist,
which works from any folder of a host. Stet's pages are experimental.

| Part | Files |
|-|-|
| The rules | `carpet`, `plan`, `search`, `room`, `game`, `places`, `hint` |
| The rooms | `house`, `sketch`, `workshop`, `offers` |
| Playing | `session`, `aim`, `pointer`, `gesture`, `carry`, `commands`, `speech` |
| Addresses and saves | `address`, `navigation`, `progress`, `saving`, `notice` |
| Drawing | `shapes`, `relief`, `dye`, `rug`, `floor`, `weave`, `tacks`, `hand`, `unroll`, `cat`, `viewport` |
| The screen | `app`, `top_bar`, `play`, `stage`, `stock`, `toolbar`, `tally`, `seller`, `rooms`, `ordering`, `help` |

A module's tests are beside it, so `game.tests` tests `game.stet`. The tests that open the page go
by subject. They share the steps in `player.tests`, and all tests share the floors in
`helpers.tests`.

| Subject | Tests |
|-|-|
| Playing | `play` (tools and winning), `next_place`, `tacks`, `chalk` (hints), `speech` |
| Input | `carry` (the pointer), `stock` (its presses and counts), `focus` (the keys), `dialogs` |
| Getting about | `rooms`, `ordering`, `address`, `help` |
| Saves | `saving`, `tabs`, `notice` |
| Looks | `stage`, `weave` (looking under), `fit` (every size of screen) |

The page uses Stet's look, icons, dialog, shortcuts and extra/undo. It leaves extra/sortable, which
can't drop overlapping shapes on a grid. It leaves toasts and storage's own notice, which would
cover a phone's floor or tools. It leaves menus because two selects are enough for an order, and
extra/data_table because the unfinished orders are plain links in a fixed order.
