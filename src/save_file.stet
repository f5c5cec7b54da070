// The save on the disk. Only a save that `open` has accepted can be written, and only while it
// holds what this game put there.
import file_changes { Snapshot }
import file_details
import io
import system { FsError, Setting }
import ./app { App }
import ./progress { Damage }

pub type SaveFile {
  path: Path,
  lock: io.Lock,
  // The latest of this game's writes that's known to have reached the save.
  written: List<u8>,
  // The latest that it began. A write can fail after its bytes have taken the save's place.
  attempted: List<u8>,
}

pub type Refusal = in_use | unreadable(FsError) | unwritable(FsError) | damaged(Damage)

pub fn Refusal.reason(self) -> Text {
  match self {
    :in_use => "it's in use by another running game"
    :unreadable(reason) => "it can't be read ({reason})"
    :unwritable(reason) => "it can't be written ({reason})"
    :damaged(:garbled) => "it's damaged (cut short, altered or not a save)"
    :damaged(:against_the_rules) => "it's damaged (it holds something that the rules forbid)"
  }
}

// Keeps other games out of the save until the SaveFile is dropped.
pub fn open(place: Setting) -> (SaveFile, App) {
  path: Path = "{place}"
  check_kind(path) catch e { fail Refusal.unreadable(e.reason) }
  lock = take_lock(place) catch e {
    fail if e.reason is :busy { Refusal.in_use } else { Refusal.unwritable(e.reason) }
  }

  found = file_changes.snapshot(path) catch e { fail Refusal.unreadable(e.reason) }
  app = progress.decode(found.bytes else []) catch damage { fail Refusal.damaged(damage) }

  // Only writing shows whether it can be written.
  written = progress.encode(app)
  found.replace_if_unchanged(path, written) catch e { fail Refusal.unwritable(e.reason) }
  (SaveFile { path, lock, written, attempted: written }, app)
}

// The lock isn't enough here, since it can be removed, and only other games heed it.
pub fn SaveFile.write(edit self, app: App) {
  // Only a save that's missing, or that holds this game's own last write, is written over.
  claim before Snapshot.replace_if_unchanged(replaced, _, _) {
    if replaced.bytes is some(contents) { contents == old @written or contents == old @attempted }
  }

  // Nothing else's contents are ever taken for this game's own.
  claim @attempted == old @attempted or any progress.encode(_) returned own { @attempted == own }
  claim if succeeds {
    @written == @attempted
  } else {
    @written == old @written or @written == old @attempted
  }

  check_kind(@path)
  found = file_changes.snapshot(@path)
  if found.bytes is some(contents) {
    if contents != @written and contents != @attempted { fail io.error(@path, :changed) }
    @written = contents
  }

  @attempted = progress.encode(app)
  found.replace_if_unchanged(@path, @attempted)
  @written = @attempted
}

// Reading a pipe might never end, and a folder or a device shouldn't get a lock beside it.
fn check_kind(path: Path) {
  stat = io.stat(path) else return
  if stat.kind is :folder { fail io.error(path, :is_folder) }
  if stat.kind is not :file { fail io.error(path, :not_file) }
}

// Each write puts a new file at the save's name, so the lock is a file of its own. It's beside the
// save itself and not a link to it, so that two names for one save share a lock.
fn take_lock(place: Setting) -> io.Lock {
  io.make_folders("{place.parent_folder()}")
  target = file_details.resolve_link("{place}")
  io.lock("{target}.lock", wait: 0s)
}
