// What's waiting to be saved, which the view and the saving task share. src/autosave.stet has the
// order of events.
import tasks
import ./app { App, Saving }

pub const work_is_due = tasks.Notify.new()
pub const write_ended = tasks.Notify.new()

// The view has to be drawn again when saving begins or stops failing.
pub const status_changed = tasks.Notify.new()

pub shared port Autosave = Backlog { offer, try_again, begin_write, end_write, is_idle }

// Changes that come during a write are saved together by the next one.
pub type Backlog {
  latest: App,
  is_due: Bool = false,
  is_writing: Bool = false,
  has_failed: Bool = false,
}

pub fn Backlog.new(take already_saved: App) -> Backlog { Backlog { latest: already_saved } }

// This compares the progress itself, so that no command has to remember to ask for a save.
pub fn Backlog.offer(edit self, app: App) -> Saving {
  if app.level != @latest.level or app.games != @latest.games {
    (@latest, @is_due) = (app, true)
    work_is_due.wake_all()
  }

  if @has_failed { :failing } else { :working }
}

// Makes a write due if the last one failed.
pub fn Backlog.try_again(edit self) {
  @is_due = @is_due or @has_failed
  work_is_due.wake_all()
}

// Returns what to write, if a write is due. The caller then has to call `end_write`.
pub fn Backlog.begin_write(edit self) -> App? {
  if not @is_due { return none }
  (@is_due, @is_writing) = (false, true)
  @latest
}

pub fn Backlog.end_write(edit self, has_failed: Bool) {
  @is_writing = false
  write_ended.wake_all()
  if replace(edit @has_failed, has_failed) != has_failed { status_changed.wake_all() }
}

pub fn Backlog.is_idle(self) -> Bool { not (@is_due or @is_writing) }
