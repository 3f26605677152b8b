// Reads a number as a teacher might write it: "45", "1.5", "1½", "forty-five", "two and a half".
import ./terms { Terms }

// `next` is the term after the number.
pub data Number { thousandths: Size, next: Int }

pub fn number_at(terms: Terms, at: Int) -> Number? {
  // The 2 in "line 2 - 30 seconds" is a name, and not the start of a range.
  if terms.at(at - 1) is "line" | "sen" | "point" | "step" and terms.at(at + 1) is "-" | "–" {
    return none
  }

  if fraction_at(terms, at) is some(fraction) {
    // "A quarter of an hour."
    var next = fraction.next
    if terms.at(next) == "of" and terms.at(next + 1) is "a" | "an" | "one" { next += 1 }
    if terms.at(next) is "a" | "an" | "one" { next += 1 }
    return Number { ..fraction, next }
  }

  whole = in_digits(terms, at) else try in_words(terms, at)
  whole.plus(fraction_sign(terms, whole.next) else and_a_fraction(terms, whole.next))
}

fn Number.plus(self, rest: Number?) -> Number {
  more = rest else return self
  Number { thousandths: @thousandths + more.thousandths, next: more.next }
}

// "And a half."
pub fn and_a_fraction(terms: Terms, at: Int) -> Number? {
  if terms.at(at) == "and" and terms.at(at + 1) != "half" {
    fraction_at(terms, at + 1)
  } else {
    none
  }
}

fn fraction_at(terms: Terms, at: Int) -> Number? {
  match (terms.at(at), terms.at(at + 1)) {
    ("half", _) => Number { thousandths: 500, next: at + 1 }
    ("a" | "one", "half") => Number { thousandths: 500, next: at + 2 }
    ("a" | "one", "quarter") => Number { thousandths: 250, next: at + 2 }
    ("three", "quarters") => Number { thousandths: 750, next: at + 2 }
    else => fraction_sign(terms, at)
  }
}

fn fraction_sign(terms: Terms, at: Int) -> Number? {
  thousandths = match terms.at(at) {
    "¼" | "1/4" => 250
    "½" | "1/2" => 500
    "¾" | "3/4" => 750
    else => return none
  }

  Number { thousandths, next: at + 1 }
}

// More than four digits is no length of a massage, and keeping to that keeps the totals small.
fn in_digits(terms: Terms, at: Int) -> Number? {
  (grouped, fraction) = terms.at(at).cut('.')
  whole: Text = if grouped.cut(',').1?.size == 3 { grouped.replace(",", "") } else { grouped }
  if not 1 <= whole.size <= 4 { return none }
  places = (fraction else "").pad_end(3, '0')
  Number { thousandths: try "{whole}{places.first_bytes(3)}".parse_digits(10), next: at + 1 }
}

const below_twenty: List<Text> = [
  "zero", "one", "two", "three", "four", "five", "six", "seven", "eight", "nine", "ten", "eleven",
  "twelve", "thirteen", "fourteen", "fifteen", "sixteen", "seventeen", "eighteen", "nineteen",
]

const tens: List<Text> = [
  "twenty", "thirty", "forty", "fifty", "sixty", "seventy", "eighty", "ninety",
]

fn in_words(terms: Terms, at: Int) -> Number? {
  if terms.at(at + 1) != "hundred" { return below_hundred(terms, at) }
  how_many = if terms.at(at) == "a" { 1 } else { try below_twenty.find(terms.at(at)) }
  hundreds = Number { thousandths: how_many * 100_000, next: at + 2 }
  hundreds.plus(below_hundred(terms, if terms.at(at + 2) == "and" { at + 3 } else { at + 2 }))
}

fn below_hundred(terms: Terms, at: Int) -> Number? {
  if below_twenty.find(terms.at(at)) is some(n) {
    return Number { thousandths: n * 1000, next: at + 1 }
  }

  round = (try tens.find(terms.at(at)) + 2) * 10
  if below_twenty.find(terms.at(at + 1)) is some(n) and n < 10 {
    return Number { thousandths: (round + n) * 1000, next: at + 2 }
  }

  Number { thousandths: round * 1000, next: at + 1 }
}
