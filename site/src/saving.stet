// Keeps the player's progress in the browser, and says so when that goes wrong.
import storage
import ./game { Game }
import ./notice { NoticeRows, Notices }
import ./progress { Progress }

pub live saved = storage.slot("carpets", Progress(), shows_notice: false)

// Opening a room saves over a text that can't be read, and the notice has to outlast that.
var notices = Notices(@saved.is_unreadable)

task notice_lost_save {
  run while @saved.is_unreadable

  @notices.raise(:lost_save)
}

pub fn save(id: Text, game: Game) {
  claim Progress.record(id: id, game: game) called

  // The screen follows this value, but the browser may hold a newer one that it hasn't heard of.
  seen = @saved.value.laid_in(id)

  // That one may be unreadable, and this is the last chance to find out.
  if not @saved.is_unreadable {
    @saved.read_again()
    if @saved.is_unreadable { @notices.raise(:lost_save) }
  }

  @saved.change(it => it.record(id, seen, game))
  if @saved.has_failed { @notices.raise(:failed_save) }
}

pub view SaveNotices() {
  <NoticeRows notices={@notices} on.dismiss={@notices.dismiss(value)}/>
}
