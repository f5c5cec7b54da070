// The save on the disk. Only a save that `open` has accepted can be written.
import file_details
import io
import system { FsError, Setting }
import ./app { App }
import ./progress { Damage }

pub type SaveFile { path: Path, lock: io.Lock }

pub type Refusal = in_use | unreadable(FsError) | unwritable(FsError) | damaged(Damage)

pub fn Refusal.reason(self) -> Text {
  match self {
    :in_use => "it's in use by another running game"
    :unreadable(reason) => "it can't be read ({reason})"
    :unwritable(reason) => "it can't be written ({reason})"
    :damaged(:garbled) => "it's damaged (cut short, altered or not a save)"
    :damaged(:against_the_rules) => "it's damaged (it holds something that the rules forbid)"
  }
}

// Keeps other games out of the save until the SaveFile is dropped.
pub fn open(place: Setting) -> (SaveFile, App) {
  path: Path = "{place}"
  check_kind(path) catch e { fail Refusal.unreadable(e.reason) }
  lock = take_lock(place) catch e {
    fail if e.reason is :busy { Refusal.in_use } else { Refusal.unwritable(e.reason) }
  }

  saved = read_if_there(path) catch e { fail Refusal.unreadable(e.reason) }
  app = progress.decode(saved) catch damage { fail Refusal.damaged(damage) }

  // Only writing shows whether it can be written.
  file = SaveFile { path, lock }
  file.write(app) catch e { fail Refusal.unwritable(e.reason) }
  (file, app)
}

pub fn SaveFile.write(self, app: App) { io.save(@path, progress.encode(app)) }

// Reading a pipe might never end, and a folder or a device shouldn't get a lock beside it.
fn check_kind(path: Path) {
  stat = io.stat(path) else return
  if stat.kind is :folder { fail io.error(path, :is_folder) }
  if stat.kind is not :file { fail io.error(path, :not_file) }
}

// Each write puts a new file at the save's name, so the lock is a file of its own. It's beside the
// save itself and not a link to it, so that two names for one save share a lock.
fn take_lock(place: Setting) -> io.Lock {
  io.make_folders("{place.parent_folder()}")
  target = file_details.resolve_link("{place}")
  io.lock("{target}.lock", wait: 0s)
}

fn read_if_there(path: Path) -> List<u8> {
  io.read(path) catch io.Error { reason: :missing, .. } { [] }
}
