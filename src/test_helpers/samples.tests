// Small wordings that several modules' tests share.
import ../wording { Blank, Sign, Wording }

// This has no true version without padding.
pub fn notice() -> Wording {
  Wording {
    signs: [Sign { opening: "This" }],
    blanks: [Blank { lead: " sign has ", letter: 'e' }, Blank { lead: " and ", letter: 't' }],
    padding_words: ["little", "old", "green"],
    max_padding: 2,
  }
}

// Two signs that describe each other.
pub fn pair() -> Wording {
  Wording {
    signs: [Sign { opening: "You" }, Sign { opening: "Oh, you", closing: " too!" }],
    blanks: [
      Blank { lead: " have ", letter: 'o', sign: 0, about: 1 },
      Blank { lead: " have ", letter: 'e', sign: 1, about: 0 },
    ],
    padding_words: ["only", "even"],
    max_padding: 2,
  }
}
