// Lemmas about a sign's text and its counts, and about how far apart two versions are.
part of wording

proof fn joining_keeps_text(pieces: [Piece]) {
  claim pieces.map(piece => piece.text).join("") == text_of(pieces)
}

// Nothing on a sign is left out of a count or counted twice, however its text is put together.
pub proof fn every_word_counts(text: Wording, version: Version, sign: Size, letter: Letter) {
  require text.fits(version) and sign < text.signs.size
  claim occurrences(text.sign_text(version, sign), letter)
    == occurrences(text.signs[sign].opening.bytes, letter)
      + text.count_in_padding(version, sign, letter, text.padding_words.size)
      + text.count_in_blanks(version, sign, letter, text.blanks.size)
      + occurrences(text.signs[sign].closing.bytes, letter)

  padding_adds_up(text, version, sign, letter, text.padding_words.size)
  blanks_add_up(text, version, sign, letter, text.blanks.size)
}

// What the padding words before `end` add to a sign's count.
spec fn Wording.count_in_padding(
  self,
  version: Version,
  sign: Size,
  letter: Letter,
  end: Int,
) -> Int {
  require @fits(version) and 0 <= end <= @padding_words.size

  range_list(0, end).sum(word => {
    if version.padding[word] == sign { occurrences(@padding_words[word].bytes, letter) } else { 0 }
  })
}

// The same for blanks. Each has a lead, a number word, the letter that it names, and a plural's s.
pub spec fn Wording.count_in_blanks(
  self,
  version: Version,
  sign: Size,
  letter: Letter,
  end: Int,
) -> Int {
  require @fits(version) and 0 <= end <= @blanks.size

  range_list(0, end).sum(index => {
    if @blanks[index].sign != sign { return 0 }
    occurrences(@blanks[index].lead.bytes, letter)
      + occurrences(numbers.word(version.numbers[index]).bytes, letter)
      + Int(letter == @blanks[index].letter)
      + Int(letter == 's' and version.numbers[index] != 1)
  })
}

proof fn padding_adds_up(text: Wording, version: Version, sign: Size, letter: Letter, end: Int) {
  require text.fits(version) and 0 <= end <= text.padding_words.size
  claim text.count_in_padding(version, sign, letter, end) == occurrences(
    range_list(0, end).flat_map(word => text.padding_text(version, sign, word)),
    letter,
  )

  if end > 0 { padding_adds_up(text, version, sign, letter, end - 1) }
}

proof fn blanks_add_up(text: Wording, version: Version, sign: Size, letter: Letter, end: Int) {
  require text.fits(version) and 0 <= end <= text.blanks.size
  claim text.count_in_blanks(version, sign, letter, end) == occurrences(
    range_list(0, end).flat_map(blank => text.blank_text(version, sign, blank)),
    letter,
  )

  if end > 0 { blanks_add_up(text, version, sign, letter, end - 1) }
}

spec fn unequal_places<T: Exact + Equal>(these: [T], those: [T]) -> Int {
  require these.size == those.size

  range_list(0, these.size).sum(index => Int(these[index] != those[index]))
}

pub proof fn one_place_changes<T: Exact + Equal>(before: [T], after: [T], goal: [T], at: Int) {
  require before.size == after.size == goal.size and 0 <= at < goal.size
  require every index in 0..goal.size { index == at or after[index] == before[index] }
  claim unequal_places(after, goal) - Int(after[at] != goal[at])
    == unequal_places(before, goal) - Int(before[at] != goal[at])
}

// Each attempt changes one number or one word's place, so no way from one to the other is shorter.
pub spec fn attempts_between(from: Version, to: Version) -> Int {
  require are_alike(from, to)

  unequal_places(from.numbers, to.numbers) + unequal_places(from.padding, to.padding)
}

pub spec fn are_alike(one: Version, other: Version) -> Bool {
  one.numbers.size == other.numbers.size and one.padding.size == other.padding.size
}

pub proof fn no_detour_is_shorter(from: Version, via: Version, to: Version) {
  require are_alike(from, via) and are_alike(via, to)
  claim attempts_between(from, to) <= attempts_between(from, via) + attempts_between(via, to)
}
