// Small wordings that several modules' tests share, and the puzzles and games that they make.
import ../game { Game }
import ../numbers { Number }
import ../puzzle { Design, Puzzle, issue }
import ../wording { Blank, Sign, Wording }

// Most true versions have numbers like these, so some of the player's work is worth keeping.
pub type LikelyNumber = Int where 1 <= it <= 12

// This has no true version without padding.
pub fn notice() -> Wording {
  Wording {
    signs: [Sign { opening: "This" }],
    blanks: [Blank { lead: " sign has ", letter: 'e' }, Blank { lead: " and ", letter: 't' }],
    padding_words: ["little", "old", "green"],
    max_padding: 2,
  }
}

// Two signs that describe each other.
pub fn pair() -> Wording {
  Wording {
    signs: [Sign { opening: "You" }, Sign { opening: "Oh, you", closing: " too!" }],
    blanks: [
      Blank { lead: " have ", letter: 'o', sign: 0, about: 1 },
      Blank { lead: " have ", letter: 'e', sign: 1, about: 0 },
    ],
    padding_words: ["only", "even"],
    max_padding: 2,
  }
}

pub fn issued(text: Wording, first_numbers: [Number]) -> Puzzle? {
  issue(Design { title: "", advice: "", wording: text, first_numbers })
}

pub fn game_of(text: Wording, first_numbers: [Number]) -> Game {
  Game(issued(text, first_numbers) else panic("it wasn't issued"))
}
