import json
import ./carpet { Pose }
import ./helpers { game_of, well }

// A house room, and two orders whose ids start alike.
table Door | id: Str {
  pantry   | "pantry"
  first    | "two-small-1"
  tenth    | "two-small-10"
}

type Index = Int where 0 <= it < 4
type Move = lay(Index, u8) | lift(Index) | solve

// Every door leads to the same floor, so a save that's filed under the wrong one would still fit.
fn offer_at(door: Door, game: Game) -> Offer {
  Offer { id: door.id, name: "", place: "", remark: "", room: game.room }
}

fn moves_for(move: Move, game: Game) -> List<(Int, Pose?)> {
  match move {
    :lay(carpet, choice) => {
      poses = game.room.plan.poses_for(game.room.plan.carpets[carpet])
      [(carpet, poses[Int(choice) % poses.size])]
    }
    :lift(carpet) => [(carpet, none)]
    :solve => List.filled_by(4, carpet => (carpet, game.room.solution[carpet]))
  }
}

// The model keeps a plain list for each room, with the carpet that was laid last at its end.
test "every room comes back from the saved text as it was left" (steps: List<(Door, Move)>) {
  bare = game_of(well)
  var text = json.encode(Progress())
  var left = Door.all.map(_ => List<Laid>()), was_won = Door.all.map(_ => false)
  for (door, move) in steps {
    var progress = json.decode<Progress>(text)
    var game = progress.game(offer_at(door, bare))
    for (carpet, place) in moves_for(move, bare) {
      left[Int(door)].retain(laid => laid.carpet != carpet)
      if place is some(pose) {
        expect game.lay(carpet, pose)
        left[Int(door)].push(Laid { carpet, pose })
      } else {
        game.lift(carpet)
      }
    }

    if game.is_won() { was_won[Int(door)] = true }
    progress.record(door.id, game)
    text = json.encode(progress)

    reloaded = json.decode<Progress>(text)
    expect reloaded.latest == door.id
    expect Door.all.map(it => reloaded.game(offer_at(it, bare)).laid()) == left
    expect Door.all.map(it => reloaded.is_solved(it.id)) == was_won
  }
}
