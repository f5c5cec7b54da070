// What the signs say, how their letters are counted, and when they're true.
part proofs/wording

import ./numbers { Number }

pub type Letter = u8 where 'a' <= it <= 'z'

// A sign reads: its opening, any padding words, its blanks in order, and its closing.
pub data Sign { opening: Text, closing: Text = "." }

// A place for a number word, such as " and three t's", where " and " is the lead. It's written on
// the sign `sign`, and counts the letters of the sign `about`.
pub data Blank { lead: Text, letter: Letter, sign: Size = 0, about: Size = 0 }

// The part of a puzzle that the player can't change.
pub data Wording {
  signs: List<Sign>,
  blanks: List<Blank>,
  padding_words: List<Text> = [],
  max_padding: Size = 0,
} where every blank in blanks { blank.sign < signs.size and blank.about < signs.size }

// The part that they can: a number for each blank, and for each padding word the sign that it's on.
// Padding is always written in the list's order, so versions that look the same are equal.
pub data Version { numbers: List<Number>, padding: List<Size?> = [] }

pub type Role = fixed | padding | number(blank: Size)

pub data Piece { text: Text, role: Role = :fixed }

pub fn Wording.fits(self, version: Version) -> Bool {
  version.numbers.size == @blanks.size and version.padding.size == @padding_words.size
}

// The spec functions here say what a sign reads and when it's true. The code below is proved
// against them, so they share nothing with it but `fits`, which only compares sizes, and
// `numbers.word`, which is tested for every number.

pub spec fn Wording.sign_text(self, version: Version, sign: Size) -> [u8] {
  require @fits(version) and sign < @signs.size

  @signs[sign].opening.bytes
    + range_list(0, @padding_words.size).flat_map(word => @padding_text(version, sign, word))
    + range_list(0, @blanks.size).flat_map(blank => @blank_text(version, sign, blank))
    + @signs[sign].closing.bytes
}

spec fn Wording.padding_text(self, version: Version, sign: Size, word: Int) -> [u8] {
  require @fits(version) and 0 <= word < @padding_words.size

  if version.padding[word] == sign { " ".bytes + @padding_words[word].bytes } else { [] }
}

spec fn Wording.blank_text(self, version: Version, sign: Size, index: Int) -> [u8] {
  require @fits(version) and 0 <= index < @blanks.size

  blank = @blanks[index]
  number = version.numbers[index]
  if blank.sign != sign { return [] }
  singular = blank.lead.bytes + numbers.word(number).bytes + [' ', blank.letter]
  if number == 1 { singular } else { singular + "'s".bytes }
}

pub spec fn text_of(pieces: [Piece]) -> [u8] { pieces.flat_map(piece => piece.text.bytes) }

pub spec fn occurrences(text: [u8], letter: Letter) -> Int {
  text.count(byte => byte == letter or byte == letter - 'a' + 'A')
}

pub spec fn Wording.true_count(self, version: Version, blank: Blank) -> Int {
  require @fits(version) and blank.about < @signs.size

  occurrences(@sign_text(version, blank.about), blank.letter)
}

pub spec fn Wording.tells_truth(self, version: Version) -> Bool {
  require @fits(version)

  every index, blank in @blanks { version.numbers[index] == @true_count(version, blank) }
}

pub fn count_letter(text: Str, letter: Letter) -> Size {
  claim result == occurrences(text.bytes, letter)

  text.bytes.count(byte => byte.lower_ascii() == letter)
}

// What follows a number word, as in "one e" and "two e's".
pub fn letter_name(letter: Letter, amount: Int) -> Text {
  if amount == 1 { "{Char(letter)}" } else { "{Char(letter)}'s" }
}

pub fn sign_name(sign: Size) -> Char { Char('A' + u8(sign)) }

pub fn Version.padding_count(self) -> Size { @padding.count(place => place is not none) }

// The screen draws these pieces and the counts are taken from them, so the two can't disagree.
pub fn Wording.pieces(self, version: Version, sign: Size) -> List<Piece> {
  require @fits(version) and sign < @signs.size
  claim text_of(result) == @sign_text(version, sign)

  // The word that the screen marks as right or wrong for a blank is that blank's own.
  claim every piece in result {
    if piece.role is :number(blank) {
      blank < @blanks.size
        and @blanks[blank].sign == sign
        and piece.text == numbers.word(version.numbers[blank])
    }
  }

  var pieces: List<Piece> = [Piece { text: @signs[sign].opening }]
  for index, word in @padding_words {
    invariant text_of(pieces)
      == @signs[sign].opening.bytes
        + range_list(0, index).flat_map(done => @padding_text(version, sign, done))

    if version.padding[index] == sign { pieces.push(Piece { text: " {word}", role: :padding }) }
  }

  spec padded = text_of(pieces)
  for index, blank in @blanks {
    invariant text_of(pieces)
      == padded + range_list(0, index).flat_map(done => @blank_text(version, sign, done))

    if blank.sign != sign { continue }
    number = version.numbers[index]
    pieces.push(Piece { text: blank.lead })
    pieces.push(Piece { text: numbers.word(number), role: :number(index) })
    pieces.push(Piece { text: " {letter_name(blank.letter, number)}" })
  }

  pieces.push(Piece { text: @signs[sign].closing })
  pieces
}

pub fn Wording.sentence(self, version: Version, sign: Size) -> Text {
  require @fits(version) and sign < @signs.size
  claim result.bytes == @sign_text(version, sign)

  pieces = @pieces(version, sign)
  proof joining_keeps_text(pieces)
  pieces.map(piece => piece.text).join("")
}

// How many of the blank's letter there really are on the sign that it describes.
pub fn Wording.count(self, version: Version, blank: Blank) -> Size {
  require @fits(version) and blank.about < @signs.size
  claim result == @true_count(version, blank)

  count_letter(@sentence(version, blank.about), blank.letter)
}

// Whether the version fills every blank and keeps to the rules for padding.
pub fn Wording.allows(self, version: Version) -> Bool {
  claim result
    == (version.numbers.size == @blanks.size
      and version.padding.size == @padding_words.size
      and version.padding.size - version.padding.count_of(none) <= @max_padding
      and not any place in version.padding { place is some(sign) and sign >= @signs.size })

  @fits(version)
    and version.padding.all(place => if place is some(sign) { sign < @signs.size } else { true })
    and version.padding_count() <= @max_padding
}

pub fn Wording.is_true(self, version: Version) -> Bool {
  require @fits(version)
  claim result == @tells_truth(version)

  for index, blank in @blanks {
    if version.numbers[index] != @count(version, blank) { return false }
  }

  true
}

// The fewest attempts that turn one version into the other, since each changes one number or one
// word's place.
pub fn distance(from: Version, to: Version) -> Int {
  require from.numbers.size == to.numbers.size and from.padding.size == to.padding.size
  claim result == attempts_between(from, to)

  differences(from.numbers, to.numbers) + differences(from.padding, to.padding)
}

fn differences<T: Equal>(these: [T], those: [T]) -> Size {
  var count = 0
  for index, item in these {
    if item != those[index] { count += 1 }
  }

  count
}
