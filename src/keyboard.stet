// Esc and a capital O are also how some function keys begin. The key parser would take a stray Esc
// and "On" for one that it doesn't know, and drop all three before the view could see them. The
// game ignores case, so this hands it a small o instead.
import screen_io { ScreenIo }

pub data Keyboard {}

pub Keyboard is ScreenIo {
  forward size, palette, is_full_screen, hold, release, draw, write, wait_for_resize, suspend

  fn read(self, max_bytes: Size) -> ScreenIo.read {
    match ScreenIo.read(max_bytes) {
      :bytes(bytes) => :bytes(lower_the_o_of_one(bytes))
      other => other
    }
  }
}

fn lower_the_o_of_one(take bytes: List<u8>) -> List<u8> {
  for at in 0..bytes.size {
    // The word goes on, is ended or erased, or has more on the way.
    is_typed = bytes.get(at + 1) is none | some('n' | 'N' | '-' | 0..=' ' | '\x7f')
    if bytes[at] == 'O' and is_typed { bytes[at] = 'o' }
  }

  bytes
}
