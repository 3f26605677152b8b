// Reads a number as a teacher might write it: "45", "1.5", "1½", "forty-five", "two and a half".
import ./terms { Terms }

// `next` is the term after the number.
pub data Number { thousandths: Size, next: Int }

pub fn number_at(terms: Terms, at: Int) -> Number? {
  // The 2 in "line 2 - 30 seconds" is a name, and not the start of a range.
  if terms.at(at - 1) is "line" | "sen" | "point" | "step" and terms.at(at + 1) is "-" | "–" {
    return none
  }

  if terms.at(at) is "half" | "½" | "1/2" {
    return Number {
      thousandths: 500,
      next: if terms.at(at + 1) is "a" | "an" { at + 2 } else { at + 1 },
    }
  }

  whole = in_digits(terms, at) else try in_words(terms, at)
  after_half = skip_half(terms, whole.next) else return whole
  Number { thousandths: whole.thousandths + 500, next: after_half }
}

// The term after "and a half", if that's what is here.
pub fn skip_half(terms: Terms, at: Int) -> Int? {
  if terms.at(at) is "½" | "1/2" { return at + 1 }
  if (terms.at(at), terms.at(at + 1), terms.at(at + 2)) == ("and", "a", "half") {
    at + 3
  } else {
    none
  }
}

// More than four digits is no length of a massage, and keeping to that keeps the totals small.
fn in_digits(terms: Terms, at: Int) -> Number? {
  (whole, fraction) = terms.at(at).cut('.')
  if not 1 <= whole.size <= 4 { return none }
  places = (fraction else "").pad_end(3, '0')
  Number { thousandths: try "{whole}{places.first_bytes(3)}".parse_digits(10), next: at + 1 }
}

const below_twenty: List<Text> = [
  "zero", "one", "two", "three", "four", "five", "six", "seven", "eight", "nine", "ten", "eleven",
  "twelve", "thirteen", "fourteen", "fifteen", "sixteen", "seventeen", "eighteen", "nineteen",
]

const tens: List<Text> = [
  "twenty", "thirty", "forty", "fifty", "sixty", "seventy", "eighty", "ninety",
]

fn in_words(terms: Terms, at: Int) -> Number? {
  if below_twenty.find(terms.at(at)) is some(n) {
    return Number { thousandths: n * 1000, next: at + 1 }
  }

  round = (try tens.find(terms.at(at)) + 2) * 10
  if below_twenty.find(terms.at(at + 1)) is some(n) and n < 10 {
    return Number { thousandths: (round + n) * 1000, next: at + 2 }
  }

  Number { thousandths: round * 1000, next: at + 1 }
}
