// What the player is told when something has gone wrong with the save.
import icons { Icon }

// Once it's dismissed, a failed save's notice stays away, or it would be back at every move.
pub table Notice | words: Str                                       | comes_back: Bool {
  lost_save      | "Your saved rooms couldn't be read, so you're starting afresh." | true
  failed_save    | "Your changes couldn't be saved on this device." | false
}

type Standing = not_due | showing | dismissed

// Each notice's standing, since the page was loaded.
pub type Notices { standings: List<Standing> }

pub fn Notices.new(is_save_lost: Bool) -> Notices {
  var notices = Notices { standings: Notice.all.map(_ => Standing.not_due) }
  if is_save_lost { notices.raise(:lost_save) }
  notices
}

pub fn Notices.raise(edit self, notice: Notice) {
  edit standing = @standings[Int(notice)]
  if standing == :not_due or notice.comes_back { standing = :showing }
}

pub fn Notices.dismiss(edit self, notice: Notice) { @standings[Int(notice)] = :dismissed }

fn Notices.showing(self) -> List<Notice> {
  Notice.all.filter(notice => @standings[Int(notice)] == :showing)
}

pub view NoticeRows(notices: Notices, on.dismiss: Notice) {
  for notice in notices.showing() {
    <div class="notice" class.lost-save={notice == :lost_save}>
      <p role="alert">{notice.words}</p>
      <button class="ghost icon" aria-label="Dismiss" on.click={on.dismiss(notice)}>
        <Icon name={icons.x}/>
      </button>
    </div>
  }
}
