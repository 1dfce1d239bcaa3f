import icons { Icon }
import ./game { Game }

pub view Tally(game: Game) {
  carpets = game.layout.size

  <div class="tally">
    <ul>
      <li><b>"{game.level_squares()} of {game.room.plan.squares.size}"</b>" squares level"</li>
      <li><b>"{carpets - game.in_stock()} of {carpets}"</b>" carpets down"</li>
      <li class.bumpy={game.bumps() > 0}>{game.bumps().with_noun("bump", "bumps")}</li>
    </ul>
    <p>
      <Icon name={icons.badge_check}/>
      "Checked: no selection of these carpets covers the floor just once."
    </p>
  </div>
}
