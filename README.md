# Exactly Two Carpets Deep

A puzzle on a web page. Overlap odd-shaped carpets until every square of a room lies under exactly
two of them. No selection of the carpets covers the floor just once, so the layers have to weave.
There are twenty rooms, of which the later ones are three deep or have a sunken floor, and the page
makes more to order. It's written in Stet, whose pages are experimental, and it has only been tried
in Chromium.

    stet run --watch    # serves it, and prints the address
    stet prove          # proves the claims
    stet test           # runs the tests, some of which need Chromium
    stet test --scripts # also runs those in test/, which need Python too
    stet release        # writes the site to site/dist, which works from any folder of a host

## How to play

Drag a carpet into the room, or tap it and then tap the floor. To turn the one in your hand, tap it
in the stock, right-click or press R. Drag one out of the room to put it back. Each square has a dot
for every layer that it needs. Thin squares lie in shade, and thick ones swell up with a red badge.

On a keyboard, a carpet's number picks it up, the arrows move it and Enter lays it. The room is
edged in gold while the floor has the focus. Hint either chalks out a next move or says that the
carpets can't be finished as they lie.

Three more tools help with the larger rooms:

- **Next place** (N) lays the carpet in your hand, or else moves the latest loose one, to the next
  place where it fits without a bump. Each carpet that isn't down shows how many places it has.
- **Tack** (T), and then a carpet's number or a press on it, tacks that carpet down or frees it.
- **Look under** (L) makes the floor see-through. Each carpet becomes a braid with a knot, in its
  own motif, on every square that it covers. A square's knots climb to the right from the bottom up.

## The rules that it keeps

- A win has exactly the required depth on every square, with all carpets used and none on a wall.
- A room is offered only after the page, in the player's browser, has found that no selection of
  its carpets covers the floor once, in any turn or place.
- A room has at most 30 squares and 9 carpets, and is at most 7 squares across, so that it's small
  enough to check.
- A carpet's place is a set of squares that it can cover, in any turn, all of them floor and short
  of their depth without it. Its count is exactly its places, on the floor as it looks.
- Places go in dictionary order, by their squares in reading order. Next place takes the first after
  where the carpet lies, or else the first of all, so it reaches each in turn and never lays a
  carpet on a bump. If there's no other place, nothing changes.
- Only Undo, Redo or another tab's move can shift a tacked carpet. Clear leaves it, and a press on
  the floor takes the topmost loose one. Tacking and freeing are moves, which change neither what
  lies on top nor whether the room is won. Old saves have no tacks.
- While the tacked carpets alone can lead to a win, a hint never names one. Otherwise it says to
  free the one that it would take up if only they were down.
- A carpet that's taken off the floor moves only as far as the pointer does, wherever on it the
  press was. A drag of up to a quarter of a square, or a second tap on the same spot, lays it where
  it lay. A drag by whole squares moves it by just those, if it fits there. That holds even where
  picking it up shifts the floor on the screen, as it can with large text.
- A press on a carpet in the stock that never leaves that carpet's own box is a tap, however far it
  slides, by finger or by mouse. One that leaves the box is a drag.
- A resting finger is never a right-click. On the floor or in the stock it does what a tap does, and
  on a tool it does that or nothing. A mouse's right-click and a second finger turn the carpet.
- No count, tack or number in the stock covers any part of a carpet, whichever way it's turned, on a
  screen of 360 by 640 or larger, and with the text at 150% too. With large text the page may
  scroll.
- Looking under isn't a move, and is off when a room opens.
- Make a room and Another like it bring a room of the floor and size that was asked for, and never a
  giveaway, in which some carpet has just one place on the bare floor.

Where the brief is silent, these were decided:

- Carpets turn, but are never flipped over. So a flipped carpet doesn't count toward a single layer.
- A bump can be laid, and is shown. A carpet that would climb a wall stays in the hand.
- A press that moves 7 pixels or less is always a tap, even if it crosses the edge of a box in the
  stock. On the floor it leaves the carpet in the hand, hovering where it lay.
- A dragged carpet is out of the room once the pointer is past the walls and the square that it
  holds has left the floor. One that comes from the stock goes to the square under the pointer.
- Over a sunken floor, a single layer still means one carpet on every square.
- Every room is open from the start, and hints cost nothing.
- The browser keeps each room as it was left, and a solved room stays marked. Undo goes back as far
  as the room's opening.
- Tabs in the same room play one floor. A move from another tab empties the hand, and is a step that
  Undo can take back. If a tab has missed a save, its next move gives way to that floor, and is one
  Undo away.
- An order's address always gives the same room, so it can be shared. The bare address reopens the
  room that was left, and changes to that room's own without adding a step to the history. An
  address for a room that doesn't exist gives the first.
- Ordering draws numbers by chance until one's room isn't a giveaway. No number's room has changed,
  so a link or a save can still open a giveaway.
- While a room is being chosen, the address is one such as `?room=three-small-new`, and the room's
  own then takes its place in the history. So Back gives up the wait, and a reload goes on with it.
- Rooms lists every order that has a carpet on its floor and has never been won, below Make a room.
  They go by floor and then by size, as the form has them, and then by number. Orders don't count
  toward the 20.
- If the save can't be read, the page starts afresh, keeps the old text under "carpets.unread", and
  says so until that's dismissed. The notice neither covers the floor nor blocks play.
- If a save fails, the page says so in the same way, until that's dismissed, even if a later save
  works. It then doesn't say so again before a reload. If both notices are due, both show, and the
  page may scroll.
- Enter presses whichever button or link has the focus, and otherwise lays the carpet in the hand.
  Picking a carpet up puts the focus on the floor, and so does moving or turning it by a key. The
  page never scrolls to do that. Pressing Turn leaves the focus on Turn, and pressing the held
  carpet in the stock turns it and doesn't move the focus either. A carpet that's taken from the
  stock by Enter comes over the floor at once, where one that's clicked waits for the pointer.
- A hint to take a carpet up names the latest loose one whose removal would save the game. If no one
  of them would, it names the latest of them that isn't where the seller had it, and failing that
  the latest of them.
- A carpet that's been picked up off the floor shows its count too. Next place goes on from where it
  lay, and not from where it hovers, and doesn't turn a carpet that already faces the right way.
- Tack goes on waiting after a press on a bare square or a wall. Pressing Tack again ends the wait,
  and so does a move from another tab.
- Trying to pick up a tacked carpet leaves the hand as it was. A press on a square that has only
  tacked carpets gets the same words, for the top one. On a won floor the seller still says them,
  and still asks which carpet to tack, but stays pleased.
- The see-through floor is flat, and the cat keeps off it.
- A hint's chalk and tint lie on its squares as they're drawn, whether bare, sunken or piled.
- Every room fits a screen of 360 by 640 without scrolling, and there each tool and each carpet in
  the stock is at least 44 pixels each way.

## Its limits

- One entry that can't be read costs the whole save: every room's floor and mark. The old text is
  kept, but the page can't bring it back.
- Undo doesn't outlast a reload or a change of room, so a Clear is then final.
- A browser has no lock on its storage. If two tabs save within a few milliseconds, one move may be
  lost without a word, even if they're in different rooms.
- A browser that crashes or is killed can lose its last minute or so of saves, even a win. Closing
  it in the usual way loses nothing.
- The letter keys need a Latin layout. With a Russian one, N and H do nothing, though Ctrl+Z works.
- A link or a save can still open a giveaway, such as `?room=three-small-1`.

## What's proved

The proofs cover the game's rules, for every input. They stop short of the screen and of the
browser's storage. So it's only tested that a press or a key makes the right move, that the page
shows the right answer, and that a save is written and read back.

- **No room has a single layer:** no selection of its carpets covers each square once, however
  they're turned. Flipped carpets don't count. Every room also has a solution, at most 30 squares
  and 9 carpets, and is at most 7 squares across. No other room can be played, and the check turns
  none down without cause (`room.stet`, `search.stet`).
- **A game is won exactly when all its carpets are down and every square has its depth.** The seller
  is pleased just when it's won and the hand is empty (`plan.stet`, `game.stet`, `speech.stet`).
- **No carpet is ever laid on a wall,** even from a damaged save. A move is refused just when it
  would climb one, and the carpet then stays in the hand (`game.stet`, `session.stet`).
- **Laying a carpet or putting it back shifts no other.** Picking one up, turning it in the hand,
  looking under and asking for a hint change nothing on the floor (`session.stet`).
- **Turning or moving a carpet never stretches, folds or mirrors it,** and its four turns are a
  quarter apart (`carpet.stet`).
- **A carpet's count is exactly its number of places.** Next place goes through them in order and
  skips none. It never leaves that carpet on a bump, and moves nothing if there's no other place
  (`places.stet`, `session.stet`).
- **While a carpet is tacked, only Undo, Redo or another tab's move can shift it,** and it can't be
  picked up. Tacking or freeing moves no carpet, and Clear takes up just the loose ones
  (`game.stet`, `session.stet`). That the tack itself stays in while the player lays other carpets
  or puts them back is only tested.
- **A hint is true for as long as it stands.** One that says to lay a carpet can be carried on to a
  win. If one says that there's no way to finish, there is none, and the carpet that it blames is
  the one that the rules above give. It says to free a carpet just when the tacked ones alone can't
  lead to a win, and otherwise never names a tacked one (`hint.stet`, `session.stet`).
- **Checking a room and finding a hint both come to an end,** though not within any stated time.
- **A save keeps where each carpet lies and which are tacked,** and reopening the room or following
  another tab gives those back. Saving one room changes no other's floor or mark, and keeps a newer
  floor that the tab had missed (`game.stet`, `progress.stet`, `session.stet`). Which carpet is
  then on top is only tested. So is that the page saves under the right room, and knows when it has
  missed a floor.
- **Only a win marks a room as solved,** and no later move takes the mark away (`progress.stet`).
  A save that has been edited by hand is believed, and one that can't be read has no marks.
- **The unfinished orders are just those that are saved with a carpet down and no win,** once each
  and in the order above (`progress.stet`). A damaged save's carpet counts even if it's on a wall,
  until that order is opened.
- **An order's floor, size and number always give the same room,** within one version of the page
  (`offers.stet`). That a new version gives the same rooms is only tested.
- **Make a room and Another like it never choose a giveaway:** each carpet has at least two places
  on the bare floor. The room is as deep as its kind, has as many squares, sunken squares and
  carpets, and is the one that its address gives (`offers.stet`, `workshop.stet`). That the buttons
  ask for the right kind, that a room turns up, and that no other shows first are only tested.

The proofs and the code share the few lines that say which squares a carpet covers. So those lines
have claims and tests of their own. The check for a single layer and the places are also compared
with brute-force versions that turn and move the carpets in their own way. The proofs in `app.stet`
rest on Stet's experimental model of a page.

## What's checked at run time

Whenever a hint finds a way to finish, the page checks that it uses every carpet. If it didn't, the
page would report an error and give no hint. The proof about a hint to lay a carpet relies on that.

## What's only tested

- That all twenty rooms pass their check, that orders get filled, and that one which isn't a
  giveaway turns up, from among many.
- That shared links and old saves keep their meaning. site/src/golden has the rooms of nine orders
  and a save with every carpet of 29 rooms down, and `offers.tests` has fingerprints of 450 orders.
  If one of those tests fails, players would notice, so don't just bring the record up to date.
- That the page saves after each move, that the saved text reads back, and which carpet is then on
  top. Saving, and Undo and Redo, are each compared with a plain model.
- That a tab follows the others' moves, and names the right floor as the one that it played from.
- That following the hints wins from a mess, and that the words and the chalk match the hint. The
  chalk and its tint are compared with a model that paints the ordinary floor, in every room of the
  house.
- Everything else that's drawn or said: the heights, shading, gauges, tally, counts, tacks, the
  see-through floor and the seller's words.
- The mouse, touch, keys and focus. Which carpet a press picks up or tacks is compared with that
  model too, and Enter is compared with a click on each button and link of a room's screen. How far
  a carpet is carried is tried from thousands of spots, on messy floors in every room of the house.
  A resting finger is compared with a tap, in Chromium's imitation of a phone.
- Addresses and the history, and the notices of a save that can't be read or written.
- Fitting on small screens. At 360 by 640, that's every room of the house and an order of each kind.
- That nothing in the stock covers a carpet. That's measured in every room of the house and three
  orders, on ten screens and at two sizes of text.
- That the words for a screen reader all count rows and columns alike.

The animations were only looked at, and the text for screen readers hasn't been tried with one.

## The code

It's all in site/src, apart from the scripts in test/. Those drive the built site in Chromium, with
the large text and long presses that a page test can't give it.

| Part | Files |
|-|-|
| The rules | `carpet`, `plan`, `search`, `room`, `game`, `places`, `hint` |
| The rooms | `house`, `sketch`, `workshop`, `offers` |
| Playing | `session`, `aim`, `gesture`, `commands`, `speech`, `progress` |
| Drawing | `shapes`, `relief`, `dye`, `rug`, `floor`, `weave`, `tacks`, `hand`, `unroll`, `cat`, `viewport` |
| The screen | `app`, `play`, `stage`, `stock`, `toolbar`, `tally`, `seller`, `rooms`, `ordering`, `help` |

It uses Stet's look, icons, dialog, shortcuts and extra/undo. It leaves extra/sortable, which puts
rows in order and can't drop overlapping shapes on a grid. It leaves toasts because they float over
the page, where on a phone a notice would cover the floor or the tools, and storage's own notice of
a failed save for the same reason. It leaves menus because two plain selects are enough for an
order, and extra/data_table because the unfinished orders are plain links in a fixed order.
