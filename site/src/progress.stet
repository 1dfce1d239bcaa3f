// What's remembered between visits.
import json { Json }
import ./game { Game, Laid }
import ./offers { Offer }

pub data Visit { laid: List<Laid> = [], is_solved: Bool = false }
pub Visit is Json

// `latest` is the id of the room that was open last. Other files can't write these fields, so
// `record` is the only way to change them.
pub type Progress { visits: Map<Text, Visit> = Map(), pub readonly latest: Text = "" }
  // Nothing takes a room's mark away.
  claim every method {
    every id: Text {
      if old @is_solved(id) { @is_solved(id) }
    }
  }

pub Progress is Json

pub fn Progress.new() -> Progress {
  claim every id: Text { not result.is_solved(id) }

  Progress {}
}

pub fn Progress.is_solved(self, id: Str) -> Bool { @visits.get(id)?.is_solved else false }

pub fn Progress.game(self, offer: Offer) -> Game {
  visit = @visits.get(offer.id) else return Game(offer.room)
  Game.resume(offer.room, visit.laid)
}

// Only a win marks a room as solved, and nothing takes the mark away.
pub fn Progress.record(edit self, id: Str, game: Game) {
  claim @is_solved(id) == (old @is_solved(id) or game.is_won())
  claim every other: Text {
    other == id or @visits.get(other) == (old @visits).get(other)
  }

  claim @latest == id
  claim @visits.get(id)?.laid == game.laid()
  claim every offer: Offer {
    if offer.id == id and offer.room == game.room { @game(offer).layout == game.layout }
  }

  @visits[id] = Visit { laid: game.laid(), is_solved: @is_solved(id) or game.is_won() }
  @latest = id
}
