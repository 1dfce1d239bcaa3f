// The lemma behind a chosen room's choices.
part of offers

proof fn two_places_are_a_choice(game: Game, carpet: Int) {
  require 0 <= carpet < game.layout.size and places.places(game, carpet).size >= 2
  claim can_lie_two_ways(game.room.plan, game.room.plan.carpets[carpet])

  listed = places.places(game, carpet)
  (first, second) = (listed[0], listed[1])
  places.the_same_squares_are_one_place(
    game.room.plan.carpets[carpet],
    first.pose,
    second.pose,
    first.squares,
    second.squares,
  )
}
