// What's remembered between visits.
import json { Json }
import ./game { Game, Laid }
import ./offers { Offer }

pub data Visit { laid: List<Laid> = [], is_solved: Bool = false }
pub Visit is Json

// `latest` is the id of the room that was open last.
pub data Progress { visits: Map<Text, Visit> = Map(), latest: Text = "" }
Progress is Json

pub fn Progress.is_solved(self, id: Str) -> Bool { @visits.get(id)?.is_solved else false }

pub fn Progress.game(self, offer: Offer) -> Game {
  visit = @visits.get(offer.id) else return Game(offer.room)
  Game.resume(offer.room, visit.laid)
}

// Only a win marks a room as solved, and nothing takes the mark away.
pub fn Progress.record(edit self, id: Str, game: Game) {
  claim @is_solved(id) == (old @is_solved(id) or game.is_won())
  claim every other, visit in old @visits { other == id or @visits.get(other) == visit }

  @visits[id] = Visit { laid: game.laid(), is_solved: @is_solved(id) or game.is_won() }
  @latest = id
}
