// The bytes of a save: the player's progress, and then a checksum of it.
import bytes { Bytes }
import crc
import ./app { App }
import ./game { SavedGame }

// The games are in the catalog's order.
data Progress { games: List<SavedGame>, level: Size }

Progress is Bytes { is_saved = true }

claim every progress: Progress {
  bytes.try_decode<Progress>(bytes.encode(progress)) == progress
}

pub type Damage = garbled | against_the_rules

const checksum_size = 4

pub fn encode(app: App) -> List<u8> {
  seal(Progress { games: app.games.map(game => game.saved()), level: app.level })
}

// An empty save is a fresh start.
pub fn decode(save: [u8]) -> App {
  if save.is_empty() { return App.new() }
  progress = unseal(save) else fail Damage.garbled
  App.resume(progress.games, progress.level) else fail Damage.against_the_rules
}

fn seal(progress: Progress) -> List<u8> {
  var save = bytes.encode(progress)
  save.put_be32(crc.crc32(0, save))
  save
}

fn unseal(save: [u8]) -> Progress? {
  body = try save.slice(0, save.size - checksum_size)
  if save.be32(body.size) != crc.crc32(0, body) { return none }
  bytes.try_decode<Progress>(body)
}
