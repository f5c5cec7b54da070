// The puzzles, in the order that they're played. Each is worded so that copying the counts onto the
// sign goes around in a circle.
import ./puzzle { Design, Puzzle }
import ./solver
import ./wording { Blank, Letter, Sign, Wording }

// The blanks of a phrase such as " has … e's, … n's and … t's", where " has " is the lead.
fn listing(lead: Str, letters: Str, sign: Size = 0, about: Size = 0) -> List<Blank> {
  List.filled_by(letters.size, index => Blank {
    lead: if index == 0 { lead } else if index == letters.size - 1 { " and " } else { ", " },
    letter: Letter(letters[index]),
    sign,
    about,
  })
}

pub const designs: List<Design> = [
  Design {
    title: "The notice",
    advice: "The sign is wrong. Type a number word to correct it, and press Enter.",
    wording: Wording {
      signs: [Sign { opening: "This" }],
      blanks: listing(" notice contains ", "et"),
      padding_words: ["honest", "little", "old", "crooked", "green", "wooden"],
      max_padding: 2,
    },
    first_numbers: [5, 3],
  },
  Design {
    title: "Wet paint",
    advice: "Beside each padding word are the letters that it would add to the counts.",
    wording: Wording {
      signs: [Sign { opening: "Wet paint! Please keep your" }],
      blanks: listing(" hands off these ", "io"),
      padding_words: ["eager", "restless", "grubby", "little", "bare"],
      max_padding: 2,
    },
    first_numbers: [3, 4],
  },
  Design {
    title: "No frills",
    advice: "There's no padding here. Write the number that will be true once it's written.",
    wording: Wording {
      signs: [Sign { opening: "No frills here:" }],
      blanks: listing(" only ", "rt"),
    },
    first_numbers: [6, 2],
  },
  Design {
    title: "Alphabet soup",
    advice: "Three letters now. If you tire of typing, = copies the count onto the sign.",
    wording: Wording {
      signs: [Sign { opening: "Today's" }],
      blanks: listing(" alphabet soup is served with ", "fns"),
      padding_words: ["famous", "hearty", "thick", "hot", "fresh", "homemade"],
      max_padding: 2,
    },
    first_numbers: [9, 6, 3],
  },
  Design {
    title: "Lost parrot",
    advice: "One padding word is enough, if it's the right one.",
    wording: Wording {
      signs: [Sign { opening: "Lost: my" }],
      blanks: listing(" parrot, last heard repeating ", "hio"),
      padding_words: ["beloved", "rude", "noisy", "stout", "elderly", "green"],
      max_padding: 2,
    },
    first_numbers: [7, 8, 6],
  },
  Design {
    title: "The epitaph",
    advice: "It's set in stone, with no room for padding. They'd have wanted it correct.",
    wording: Wording {
      signs: [Sign { opening: "Here lies a proofreader," }],
      blanks: listing(" survived by ", "eio"),
    },
    first_numbers: [6, 7, 9],
  },
  Design {
    title: "Rivals",
    advice: "Each sign counts the other. Padding goes on the one that you're correcting.",
    wording: Wording {
      signs: [Sign { opening: "The" }, Sign { opening: "My" }],
      blanks: listing(" sign across the road has ", "eh", sign: 0, about: 1)
        + listing(" rival over there has ", "et", sign: 1, about: 0),
      padding_words: ["smug", "tiresome", "little", "rusty", "green", "neon"],
      max_padding: 2,
    },
    first_numbers: [5, 8, 6, 9],
  },
  Design {
    title: "Love letters",
    advice: "Neither can pay a compliment without changing what the other admires.",
    wording: Wording {
      signs: [Sign { opening: "My" }, Sign { opening: "You", closing: "!" }],
      blanks: listing(" dear, I adore your ", "es", sign: 0, about: 1)
        + listing(" flatterer, with your ", "nr", sign: 1, about: 0),
      padding_words: ["sweet", "tender", "foolish", "shameless", "wicked", "eternal"],
      max_padding: 2,
    },
    first_numbers: [5, 6, 2, 4],
  },
  Design {
    title: "Debts",
    advice: "Each shop's sign lists the letters of the next, all the way around the square.",
    wording: Wording {
      signs: [Sign { opening: "The" }, Sign { opening: "The" }, Sign { opening: "The" }],
      blanks: listing(" baker owes ", "ot", sign: 0, about: 1)
        + listing(" grocer owes ", "no", sign: 1, about: 2)
        + listing(" butcher owes ", "hi", sign: 2, about: 0),
      padding_words: ["shifty", "greedy", "honest", "stout", "retired", "village"],
      max_padding: 3,
    },
    first_numbers: [7, 9, 4, 6, 2, 8],
  },
  Design {
    title: "The twins",
    advice: "Each twin describes both itself and the other.",
    wording: Wording {
      signs: [Sign { opening: "This" }, Sign { opening: "That" }],
      blanks: listing(" twin has ", "o", sign: 0, about: 0)
        + listing(", but the other has ", "os", sign: 0, about: 1)
        + listing(" twin has ", "e", sign: 1, about: 0)
        + listing(", while I have ", "ei", sign: 1, about: 1),
      padding_words: ["honest", "nervous", "secret", "evil", "taller", "elder"],
      max_padding: 3,
    },
    first_numbers: [6, 8, 9, 3, 2, 5],
  },
  Design {
    title: "The whirlpool",
    advice: "Six letters, and nearly every number word stirs several. Settle the rare ones first.",
    wording: Wording {
      signs: [Sign { opening: "This" }],
      blanks: listing(" sentence counts itself, and finds ", "efhinr"),
      padding_words: ["final", "honest", "patient", "tireless", "stubborn", "little"],
      max_padding: 3,
    },
    first_numbers: [9, 5, 4, 3, 8, 2],
  },
]

// Worked out at build time, since the search takes longer than all the rest of starting.
pub const true_version_counts: List<Size> =
  designs.map(design => solver.true_versions(design.wording).size)

pub fn issue(level: Size) -> Puzzle {
  puzzle.issue(designs[level]) else panic("puzzle {level + 1} can't be issued")
}
