// Saves in a task of its own, so that no key waits for the disk.
import tasks
import ./app { App, Saving }
import ./save_file { SaveFile }

const work_is_due = tasks.Notify.new()
const write_ended = tasks.Notify.new()

// The view has to be drawn again when saving begins or stops failing.
pub const status_changed = tasks.Notify.new()

pub shared port Autosave = Backlog { offer, take_due, report, try_again, is_idle }

// Changes that come during a write are saved together by the next one.
pub type Backlog {
  latest: App,
  is_due: Bool = false,
  is_writing: Bool = false,
  has_failed: Bool = false,
}

pub fn Backlog.new(take already_saved: App) -> Backlog { Backlog { latest: already_saved } }

// This compares the progress itself, so that no command has to remember to ask for a save.
pub fn Backlog.offer(edit self, app: App) -> Saving {
  if app.level != @latest.level or app.games != @latest.games {
    (@latest, @is_due) = (app, true)
    work_is_due.wake_all()
  }

  if @has_failed { :failing } else { :working }
}

pub fn Backlog.take_due(edit self) -> App? {
  @is_writing = replace(edit @is_due, false)
  if @is_writing { @latest } else { none }
}

pub fn Backlog.report(edit self, has_failed: Bool) {
  @is_writing = false
  write_ended.wake_all()
  if replace(edit @has_failed, has_failed) != has_failed { status_changed.wake_all() }
}

// Makes a write due if the last one failed.
pub fn Backlog.try_again(edit self) {
  @is_due = @is_due or @has_failed
  work_is_due.wake_all()
}

pub fn Backlog.is_idle(self) -> Bool { not (@is_due or @is_writing) }

// Waits until all that has been offered is saved, or saving it has failed. Returns false if it's
// canceled first.
pub fn catch_up() -> Bool {
  Autosave.try_again()
  write_ended.wait_until(() => Autosave.is_idle())
}

// Runs until it's canceled. A write that's cut short by that counts as failed. The last try is made
// in this task too, since the view never returns while a stalled terminal has half of a frame.
pub fn keep_saving(edit file: SaveFile) {
  while work_is_due.wait_for_item(() => Autosave.take_due()) is :ok(app) {
    var has_failed = false
    file.write(app) catch _ { has_failed = true }
    Autosave.report(has_failed)
  }

  Autosave.try_again()
  finish(edit file)
}

// Saves whatever is due, even after a signal, or else says that it couldn't.
pub fn finish(edit file: SaveFile) {
  app = Autosave.take_due() else return
  tasks.uncanceled(forever, () => file.write(app)) catch e {
    Log.line("sentence: your latest progress wasn't saved: {e}")
  }
}
