import random
import ./helpers { game_of, lay_at_random, lay_drawn, pose, three_ring }
import ./house

test "a solution that isn't the seller's is helped along" {
  var ring = game_of(three_ring)
  expect ring.lay(0, pose(0, 0))
  expect hint_for(ring) == :lay(Laid { carpet: 1, pose: pose(2, 1, turn: :south) })
}

test "a dead end is blamed on the latest carpet that would clear it" {
  var ring = game_of(three_ring)
  expect ring.lay(1, pose(0, 0)) and ring.lay(0, pose(0, 0))
  expect hint_for(ring) == :lift(0)

  // The last carpet agrees with the first, so taking it up wouldn't help.
  expect ring.lay(2, pose(0, 0))
  expect hint_for(ring) == :lift(0)
}

test "if two carpets have to go, the later is named, and not one that's where the seller had it" {
  var landing = game_of("""
    22..  ##..  ....  ....  ....  ##..
    2222  ##..  ....  .###  ..##  #...
    2222  ....  ..##  .#.#  ###.  #...
    .22.  ....  .##.  .#..  ..#.  ....
    """)

  // Each of these is a dead end by itself.
  expect landing.lay(2, pose(2, 1, turn: :east)) and landing.lay(1, pose(1, 1))

  // The square carpet covers the seller's squares in either pose.
  expect landing.lay(0, each(pose(0, 0), pose(1, 0, turn: :east)))
  expect hint_for(landing) == :lift(1)
  expect hint_for(landing.without(1)) == :lift(2)
}

test "following the hints wins any room, from any mess" {
  set_time_limit(2m)
  has_tacks = each(false, true)
  var rng = random.new(3)
  for entry in house.entries {
    var messy = game_of(entry.drawing)
    for carpet in 0..messy.layout.size {
      lay_at_random(edit messy, carpet, edit rng)
      if not rng.chance(0.7) { messy.lift(carpet) }
      if has_tacks and rng.chance(0.4) { messy.toggle_tack(carpet) }
    }

    for _ in 0..(if has_tacks { 3 } else { 2 }) * messy.layout.size {
      match hint_for(messy) else break {
        :lay(laid) => expect messy.lay(laid.carpet, laid.pose)
        :lift(carpet) => {
          expect messy.is_loose(carpet)
          messy.lift(carpet)
        }
        :free(carpet) => messy.toggle_tack(carpet)
      }
    }

    expect messy.is_won()
  }
}

// Lays just these carpets, with no tacks.
fn loosened(game: Game, laid: [Laid]) -> Game {
  Game.resume(game.room, laid.map(it => Laid { ..it, is_tacked: false }))
}

type Door = Int where 0 <= it < 5

test "tacks that can't be right get the hint that they would alone, and others are never named" (
  door: Door,
  moves: List<(u8, u8, Bool)>,
) {
  var game = game_of(house.entries[door].drawing)
  for (which, choice, is_tacked) in moves {
    carpet = Int(which) % game.layout.size
    lay_drawn(edit game, carpet, choice)
    if is_tacked { game.toggle_tack(carpet) }
  }

  plain = hint_for(loosened(game, game.laid()))
  if hint_for(loosened(game, game.laid().filter(it => it.is_tacked))) is some(:lift(carpet)) {
    expect hint_for(game) == :free(carpet)
  } else if plain is some(:lift(carpet)) and game.tacks[carpet] {
    expect hint_for(game) is some(:lift(other)) and game.is_loose(other)
  } else {
    expect hint_for(game) == plain
  }
}
