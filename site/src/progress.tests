import json
import ./carpet { Pose }
import ./helpers { drawing_of, fitting_pose, game_of, old_save, well }
import ./workshop { Order }

// A house room, and two orders whose ids start alike.
table Door | id: Str {
  pantry   | "pantry"
  first    | "two-small-1"
  tenth    | "two-small-10"
}

type Index = Int where 0 <= it < 4
type Move = lay(Index, u8) | lift(Index) | tack(Index) | solve

// Every door leads to the same floor, so a save that's filed under the wrong one would still fit.
fn offer_at(door: Door, game: Game) -> Offer {
  Offer { id: door.id, name: "", heading: "", remark: "", room: game.room }
}

fn moves_for(move: Move, game: Game) -> List<(Int, Pose?)> {
  match move {
    :lay(carpet, choice) => [(carpet, fitting_pose(game, carpet, choice))]
    :lift(carpet) => [(carpet, none)]
    :tack(_) => []
    :solve => List.filled_by(4, carpet => (carpet, game.room.solution[carpet]))
  }
}

// The model keeps a plain list for each room, with the carpet that was laid last at its end.
test "every room comes back from the saved text as it was left" (steps: List<(Door, Move)>) {
  bare = game_of(well)
  var text = json.encode(Progress())
  var left = Door.all.map(_ => List<Laid>()), was_won = Door.all.map(_ => false)
  for (door, move) in steps {
    var progress = json.decode<Progress>(text)
    var game = progress.game(offer_at(door, bare))
    seen = game.laid()
    for (carpet, entry) in moves_for(move, bare) {
      left[Int(door)].retain(laid => laid.carpet != carpet)
      if entry is some(pose) {
        expect game.lay(carpet, pose)
        left[Int(door)].push(Laid { carpet, pose })
      } else {
        game.lift(carpet)
      }
    }

    if move is :tack(carpet) {
      game.toggle_tack(carpet)
      for edit laid in left[Int(door)] {
        if laid.carpet == carpet { laid.is_tacked = not laid.is_tacked }
      }
    }

    if game.is_won() { was_won[Int(door)] = true }
    progress.record(door.id, seen, game)
    text = json.encode(progress)

    reloaded = json.decode<Progress>(text)
    expect reloaded.latest == door.id
    expect Door.all.map(it => reloaded.game(offer_at(it, bare)).laid()) == left
    expect Door.all.map(it => reloaded.is_solved(it.id)) == was_won
  }
}

// A save names a room by its id, a carpet by its number and a pose by the carpet's first square, so
// any change to those alters what players have saved. If `old_save` stops reading back, undo the
// change or give the changed room a new id. Add to these records for a new room, and leave the rest
// as they are.
const old_floors: Str = embed "golden/save.txt"

test "a save from an earlier visit still puts each carpet on the same squares" {
  progress = json.decode<Progress>(old_save)
  house = offers.check_house()
  expect house.all(offer => progress.visits.has(offer.id))

  var floors = List<Text>()
  for id, visit in progress.visits {
    offer = if Order.from_id(id) is some(order) {
      await offers.fill(order)
    } else {
      house.first_where(offer => offer.id == id) else panic("{id} has gone")
    }

    game = progress.game(offer)
    expect game.laid() == visit.laid and not game.tacks.has(true)
    floors.push("{id}\n{drawing_of(offer.room.plan, game.layout)}\n")
  }

  expect floors.join("\n") == old_floors
}
