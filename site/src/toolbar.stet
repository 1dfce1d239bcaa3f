import icons { Icon }
import ./commands { Action }
import ./session { Session }

pub view Toolbar(session: Session, on.act: Action) {
  is_empty_handed = session.held is none

  <div class="toolbar" role="group" aria-label="Tools">
    <button disabled={is_empty_handed} on.click={on.act(:turn)}>
      <Icon name={icons.rotate_cw}/>"Turn"
    </button>
    <button disabled={is_empty_handed} on.click={on.act(:put_back)}>
      <Icon name={icons.archive_restore}/>"Put back"
    </button>
    <button disabled={session.next_to_move() is none} on.click={on.act(:next_place)}>
      <Icon name={icons.locate}/>"Next place"
    </button>
    <button aria-pressed={session.is_tacking} on.click={on.act(:tack)}>
      <Icon name={icons.pin}/>"Tack"
    </button>
    <button aria-pressed={session.is_looking_under} on.click={on.act(:look_under)}>
      <Icon name={icons.layers}/>"Look under"
    </button>
    <button disabled={not session.history.can_undo()} on.click={on.act(:undo)}>
      <Icon name={icons.undo_2}/>"Undo"
    </button>
    <button disabled={not session.history.can_redo()} on.click={on.act(:redo)}>
      <Icon name={icons.redo_2}/>"Redo"
    </button>
    <button disabled={session.game.latest_loose() is none} on.click={on.act(:clear)}>
      <Icon name={icons.brush_cleaning}/>"Clear"
    </button>
    <button disabled={session.game.is_won()} on.click={on.act(:hint)}>
      <Icon name={icons.lightbulb}/>"Hint"
    </button>
  </div>
}
