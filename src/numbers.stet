// The number words that a sign can carry.

pub const largest = 99

pub type Number = Int where 0 <= it <= largest

const below_twenty = [
  "zero", "one", "two", "three", "four", "five", "six", "seven", "eight", "nine", "ten", "eleven",
  "twelve", "thirteen", "fourteen", "fifteen", "sixteen", "seventeen", "eighteen", "nineteen",
]

const tens = ["twenty", "thirty", "forty", "fifty", "sixty", "seventy", "eighty", "ninety"]

pub fn word(number: Number) -> Text {
  if number < 20 { return below_twenty[number] }
  ten = tens[number / 10 - 2]
  if number % 10 == 0 { ten } else { "{ten}-{below_twenty[number % 10]}" }
}

// Returns the smallest number whose word begins with `typed`. A whole word always gives its own
// number, since "six" comes before "sixteen" and "sixty".
pub fn complete(typed: Str) -> Number? {
  claim match result {
    some(number) => not typed.is_empty()
      and word(number).starts_with(typed)
      and every smaller in 0..number { not word(smaller).starts_with(typed) }
    none => typed.is_empty() or every number in 0..=largest { not word(number).starts_with(typed) }
  }

  if typed.is_empty() { return none }
  for number in 0..=largest {
    if word(number).starts_with(typed) { return number }
  }

  none
}
