// What the signs say, how their letters are counted, and when they're true.
import ./numbers { Number }

pub type Letter = u8 where 'a' <= it <= 'z'

// A sign reads: its opening, any padding words, its blanks in order, and its closing.
pub data Sign { opening: Text, closing: Text = "." }

// A place for a number word, such as " and three t's", where " and " is the lead. It's written on
// the sign `sign`, and counts the letters of the sign `about`.
pub data Blank { lead: Text, letter: Letter, sign: Size = 0, about: Size = 0 }

// The part of a puzzle that the player can't change.
pub data Wording {
  signs: List<Sign>,
  blanks: List<Blank>,
  padding_words: List<Text> = [],
  max_padding: Size = 0,
}

// The part that they can: a number for each blank, and for each padding word the sign that it's on.
// Padding is always written in the list's order, so versions that look the same are equal.
pub data Version { numbers: List<Number>, padding: List<Size?> = [] }

pub type Role = fixed | padding | number(blank: Size)

pub data Piece { text: Text, role: Role = :fixed }

pub fn count_letter(text: Str, letter: Letter) -> Size {
  claim result == text.bytes.count(byte => byte == letter or byte == letter - 'a' + 'A')

  text.bytes.count(byte => byte.lower_ascii() == letter)
}

// What follows a number word, as in "one e" and "two e's".
pub fn letter_name(letter: Letter, amount: Int) -> Text {
  if amount == 1 { "{Char(letter)}" } else { "{Char(letter)}'s" }
}

pub fn sign_name(sign: Size) -> Char { Char('A' + u8(sign)) }

pub fn Version.padding_count(self) -> Size { @padding.count(place => place is not none) }

// The screen draws these pieces and the counts are taken from them, so the two can't disagree.
pub fn Wording.pieces(self, version: Version, sign: Size) -> List<Piece> {
  var pieces: List<Piece> = [Piece { text: @signs[sign].opening }]
  for index, word in @padding_words {
    if version.padding[index] == sign { pieces.push(Piece { text: " {word}", role: :padding }) }
  }

  for index, blank in @blanks {
    if blank.sign != sign { continue }
    number = version.numbers[index]
    pieces.push(Piece { text: blank.lead })
    pieces.push(Piece { text: numbers.word(number), role: :number(index) })
    pieces.push(Piece { text: " {letter_name(blank.letter, number)}" })
  }

  pieces.push(Piece { text: @signs[sign].closing })
  pieces
}

pub fn Wording.sentence(self, version: Version, sign: Size) -> Text {
  @pieces(version, sign).map(piece => piece.text).join("")
}

// How many of the blank's letter there really are on the sign that it describes.
pub fn Wording.count(self, version: Version, blank: Blank) -> Size {
  count_letter(@sentence(version, blank.about), blank.letter)
}

// Whether the version fills every blank and keeps to the rules for padding.
pub fn Wording.allows(self, version: Version) -> Bool {
  version.numbers.size == @blanks.size
    and version.padding.size == @padding_words.size
    and version.padding.all(place => if place is some(sign) { sign < @signs.size } else { true })
    and version.padding_count() <= @max_padding
}

pub fn Wording.is_true(self, version: Version) -> Bool {
  require version.numbers.size == @blanks.size
  claim result == every index, blank in @blanks {
    version.numbers[index] == count_letter(@sentence(version, blank.about), blank.letter)
  }

  for index, blank in @blanks {
    if version.numbers[index] != @count(version, blank) { return false }
  }

  true
}
