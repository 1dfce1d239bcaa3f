# Exactly Two Carpets Deep

A puzzle on a web page. Overlap odd-shaped carpets until every square of a room lies under exactly
two of them. No selection of the carpets covers the floor just once, so the layers have to weave.
There are twenty rooms, of which the later ones are three deep or have a sunken floor, and the page
makes more to order. It's written in Stet, whose pages are experimental, and it has only been tried
in Chromium.

    stet run --watch    # serves it, and prints the address
    stet prove          # proves the claims
    stet test           # runs the tests, some of which need Chromium
    stet release        # writes the site to site/dist, which works from any folder of a host

## How to play

Drag a carpet into the room, or tap it and then tap the floor. To turn the one in your hand, tap it
in the stock, right-click or press R. Drag one out of the room to put it back. Each square has a dot
for every layer that it needs. Thin squares lie in shade, and thick ones swell up with a red badge.

On a keyboard, a carpet's number picks it up, the arrows move it and Enter lays it. Hint either
chalks out a next move or says that the carpets can't be finished as they lie.

## The rules that it keeps

- A win has exactly the required depth on every square, with all carpets used and none on a wall.
- A room is offered only after the page, in the player's browser, has found that no selection of
  its carpets covers the floor once, in any turn or place.
- A room has at most 30 squares and 9 carpets, so that it's small enough to check.

Where the brief is silent, these were decided:

- Carpets turn, but are never flipped over.
- A bump can be laid, and is shown. A carpet that would climb a wall stays in the hand.
- Over a sunken floor, a single layer still means one carpet on every square.
- Every room is open from the start, and hints cost nothing.
- The browser keeps each room as it was left, and a solved room stays marked. If two tabs play the
  same room, the later move is the one that's kept. Undo goes back as far as the room's opening.
- An order's address always gives the same room, so it can be shared. An address that names no room
  gives the first.

## What's proved

These hold for every input, whenever the call returns.

- **No room has a single layer,** and every room has a solution and is within the size limits. A
  game can't be made from anything else. The search behind this misses no covering, and a room is
  refused only if it breaks one of those conditions (`room.stet`, `search.stet`).
- **A game counts as won exactly when it meets the rule above** (`plan.stet`, `game.stet`).
- **No carpet in a game is ever on a wall,** even one from a damaged save. A move is refused just
  when it would climb one, and it moves no other carpet (`game.stet`).
- **Turning or moving a carpet never stretches, folds or mirrors it** (`carpet.stet`).
- **When a hint says that there's no way to finish, there is none.** A hint to lay a carpet can
  always be carried on to a win, which is partly checked on every call (`hint.stet`).
- **Only a win marks a room as solved,** and no later move takes the mark away (`progress.stet`).

The claims and the code share the few lines that say which squares a carpet covers, and how large a
room may be. So those are tested too, and the check for a single layer is compared with a
brute-force version that has its own geometry.

## What's only tested

- That the searches end, that all twenty rooms pass their check, and that orders get filled.
- Which carpet a hint says to take up, and that following the hints wins from a mess.
- Everything that's drawn or said: the heights, shading, gauges, tally and the seller's words.
- The mouse, touch and keys, undo, saving, addresses, and fitting on small screens.

The animations were only looked at, and the text for screen readers hasn't been tried with one.

## The code

It's all in site/src.

| Part | Files |
|-|-|
| The rules | `carpet`, `plan`, `search`, `room`, `game`, `hint` |
| The rooms | `house`, `sketch`, `workshop`, `offers` |
| Playing | `session`, `aim`, `gesture`, `commands`, `speech`, `progress` |
| Drawing | `shapes`, `relief`, `dye`, `rug`, `floor`, `hand`, `unroll`, `cat`, `viewport` |
| The screen | `app`, `play`, `stage`, `stock`, `toolbar`, `tally`, `seller`, `rooms`, `ordering`, `help` |

It uses Stet's look, icons, dialog, shortcuts and extra/undo. It leaves extra/sortable, which puts
rows in order and can't drop overlapping shapes on a grid. It leaves toasts because the seller gives
the notices, and menus because two plain selects are enough for an order.
