// What's remembered between visits.
import json { Json }
import ./game { Game, Laid }
import ./offers { Offer }

pub data Visit { laid: List<Laid> = [], is_solved: Bool = false }
pub Visit is Json

// `latest` is the id of the room that was open last. Other files can't write these fields, so
// `record` is the only way to change them.
pub type Progress { visits: Map<Text, Visit> = Map(), pub readonly latest: Text = "" }
  // Nothing takes a room's mark away.
  claim every method {
    every id: Text {
      if old @is_solved(id) { @is_solved(id) }
    }
  }

pub Progress is Json

pub fn Progress.new() -> Progress {
  claim every id: Text { not result.is_solved(id) }

  Progress {}
}

pub fn Progress.is_solved(self, id: Str) -> Bool { @visits.get(id)?.is_solved else false }

pub fn Progress.laid_in(self, id: Str) -> List<Laid> {
  visit = @visits.get(id) else return []
  visit.laid
}

pub fn Progress.game(self, offer: Offer) -> Game { Game.resume(offer.room, @laid_in(offer.id)) }

// `seen` is the floor that the game was played from, as `laid_in` gave it. Only a win marks a room
// as solved, and nothing takes the mark away.
pub fn Progress.record(edit self, id: Str, seen: [Laid], game: Game) {
  spec is_up_to_date = old @laid_in(id) == seen
  claim @is_solved(id) == (old @is_solved(id) or game.is_won())
  claim every other: Text {
    other == id or @visits.get(other) == (old @visits).get(other)
  }

  claim @latest == id

  // A floor that the player hasn't seen is never replaced.
  claim @laid_in(id) == if is_up_to_date { game.laid() } else { old @laid_in(id) }
  claim every offer: Offer {
    if is_up_to_date and offer.id == id and offer.room == game.room {
      @game(offer).layout == game.layout
    }
  }

  laid = if @laid_in(id) == seen { game.laid() } else { @laid_in(id) }
  @visits[id] = Visit { laid, is_solved: @is_solved(id) or game.is_won() }
  @latest = id
}
