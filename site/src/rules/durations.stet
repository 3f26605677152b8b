// Finds the lengths of time in a sentence, and how often they're repeated.
import ./anatomy { is_body_part }
import ./followers
import ./grammar { is_action, is_determiner }
import ./numbers { Number, and_a_fraction, number_at }
import ./reading { Reading }
import ./terms { Terms, vocabulary }

pub const seconds_in_a_breath = 5

// A length of time or a count, which is written in the terms `first..=last`.
pub data Amount { value: Size, first: Int, last: Int }

// The times that the sentence says to spend, each rounded to a whole second.
pub fn durations(reading: Reading) -> List<Amount> {
  claim every it in result { 0 <= it.first <= it.last and it.first < reading.terms.size() }

  // No word is part of two of them.
  claim every i in 1..result.size { result[i - 1].last < result[i].first }

  terms = reading.terms
  var found = List<Amount>(), at = 0
  while at < terms.size() {
    duration = duration_at(terms, at) else {
      at += 1
      continue
    }

    at = duration.last + 1
    if not is_spent(reading, duration) { continue }
    if found.is_empty() or not restates(terms, found[found.size - 1], duration) {
      found.push(duration)
    } else if found.size == 1 and is_total(terms, duration) {
      // The total takes in any repeats, even those that the page can't read.
      found[0] = duration
    }
  }

  found
}

// "30 seconds (about six breaths)", or a total or a limit for the same step.
pub fn restates(terms: Terms, earlier: Amount, duration: Amount) -> Bool {
  between = terms.all[earlier.last + 1..duration.first].map(it => it.text)
  if between.any(
    it => it == "then" or is_body_part(it) or is_action(it) and it is not "repeat" | "release"
  ) {
    return false
  }

  is_gloss = between.join(" ") is "(" | "( about" | "( roughly" | "( or"
    and terms.at(duration.last + 1) == ")"
  is_gloss or is_total(terms, duration) or terms.at(duration.first - 1) == "than"
}

// "A total of 30 seconds", or "30 seconds in all".
pub fn is_total(terms: Terms, duration: Amount) -> Bool {
  (after, then) = (terms.at(duration.last + 1), terms.at(duration.last + 2))
  terms.at(duration.first - 2) == "total"
    or after is "total" | "altogether"
    or after == "in" and then is "all" | "total"
}

// "With 10 seconds left" and "every 5 seconds" say when, and not for how long.
fn is_spent(reading: Reading, duration: Amount) -> Bool {
  (before, after) = (reading.terms.at(duration.first - 1), reading.terms.at(duration.last + 1))
  not is_remaining(reading, duration)
    and after is not "remaining" | "remain" | "later" | "ago" | "earlier"
    and before is not "every" | "after" | "first" | "final" | "at"
    and not (before == "last" and is_determiner(reading.terms.at(duration.first - 2)))
}

// A reading has "right" as "left" too, and "for 10 seconds right above the knee" is time spent.
fn is_remaining(reading: Reading, duration: Amount) -> Bool {
  (terms, after) = (reading.terms, duration.last + 1)
  if terms.at(after) != "left" or reading.side_at(after) is not none { return false }
  leads = terms.all[..duration.first].last_items(2)
  terms.is_break(after + 1)
    or leads.any(term => term.text is "with" | "have" | "has" | "is" | "are" | "only")
}

// Of a range, such as "30 seconds to 1 minute", the shorter time counts.
pub fn duration_at(terms: Terms, at: Int) -> Amount? {
  claim if result is some(it) { it.first == at <= it.last }

  length = try length_at(terms, at)
  if not is_range_mark(terms, at, length.last + 1) { return length }
  other = length_at(terms, length.last + 2) else return length
  Amount { value: min(length.value, other.value), first: at, last: other.last }
}

// "1 minute and 30 seconds" is one length of time.
fn length_at(terms: Terms, at: Int) -> Amount? {
  claim if result is some(it) { it.first == at <= it.last }

  length = clock_at(terms, at) else try quantity_at(terms, at)
  is_joined = terms.at(length.last + 1) == "and" and terms.at(at - 1) != "between"
  rest = bare_seconds_at(terms, length.last + 1)
    else quantity_at(terms, length.last + if is_joined { 2 } else { 1 })
    else return length
  if unit(terms.at(rest.last)) >= unit(terms.at(length.last)) { return length }
  Amount { value: length.value + rest.value, first: at, last: rest.last }
}

const measures = vocabulary("cm mm inch percent % °")

// The 30 of "1 min 30", unless it counts something else, as in "1 minute 12 times".
fn bare_seconds_at(terms: Terms, at: Int) -> Amount? {
  if unit(terms.at(at - 1)) != 60 { return none }
  number = try number_at(terms, at)
  seconds = number.thousandths / 1000
  if seconds >= 60 or number.thousandths % 1000 != 0 { return none }

  var next = (try least_at(terms, at)).next
  is_range = next > number.next
  while manners.has(terms.at(next)) { next += 1 }
  word = terms.at(next)
  is_seconds = if unit(word) > 0 {
    // "1 min 30 - 2 min."
    is_range and unit(word) >= 60
  } else if word is "x" | "×" {
    number_at(terms, next + 1) is not none
  } else if seconds < 10 {
    // A small number may well be "one at a time" or "2 finger widths".
    terms.at(at)[0].is_digit() and (followers.is_known(terms, next) or word is "total" | "per")
  } else {
    followers.is_known(terms, next) or not word.ends_with("s")
  }

  if not is_seconds or measures.has(word) { return none }
  Amount { value: seconds, first: at, last: number.next - 1 }
}

// "1:30", or "1:30 min".
fn clock_at(terms: Terms, at: Int) -> Amount? {
  (minutes, some(seconds)) = terms.at(at).cut(':') else return none
  if minutes.size > 3 or seconds.size != 2 { return none }
  value = try minutes.parse_digits(10) * 60 + try seconds.parse_digits(10)
  Amount { value, first: at, last: if unit(terms.at(at + 1)) == 60 { at + 1 } else { at } }
}

// These can come between a number and its unit, as in "five slow, deep breaths".
pub const manners =
  vocabulary("slow deep long full more extra further easy even calm gentle steady")

// A number and its unit.
fn quantity_at(terms: Terms, at: Int) -> Amount? {
  number = least_at(terms, at) else try article_at(terms, at)
  var last = number.next
  while manners.has(terms.at(last)) {
    is_listed = terms.at(last + 1) is "," | "and" and manners.has(terms.at(last + 2))
    last += if is_listed { 2 } else { 1 }
  }

  seconds = unit(terms.at(last))
  if seconds == 0 { return none }

  var thousandths = number.thousandths
  if and_a_fraction(terms, last + 1) is some(fraction) {
    (thousandths, last) = (thousandths + fraction.thousandths, fraction.next - 1)
  }

  Amount { value: (thousandths * seconds + 500) / 1000, first: at, last }
}

// "A minute" is a number, but "a second time", "take a breath" and "part of a minute" aren't.
fn article_at(terms: Terms, at: Int) -> Number? {
  noun = terms.at(if terms.at(at + 1) == "full" { at + 2 } else { at + 1 })
  is_one = terms.at(at) is "a" | "an" | "another"
    and noun is "minute" | "hour"
    and terms.at(at - 1) != "of"
  if is_one { Number { thousandths: 1000, next: at + 1 } } else { none }
}

// A number, or the smaller end of a range such as "20-30".
fn least_at(terms: Terms, at: Int) -> Number? {
  number = try number_at(terms, at)
  if not is_range_mark(terms, at, number.next) { return number }
  other = number_at(terms, number.next + 1) else return number
  Number { thousandths: min(number.thousandths, other.thousandths), next: other.next }
}

// Whether the term at `mark` could join the ends of a range that begins at `first`.
fn is_range_mark(terms: Terms, first: Int, mark: Int) -> Bool {
  terms.at(mark) is "-" | "–" | "to" | "or"
    or (terms.at(first - 1), terms.at(mark)) == ("between", "and")
}

// How many seconds a word stands for, which is 0 if it isn't a unit.
pub table unit(word: Str) -> Size {
  "s" or "sec" or "secs" or "second" or "seconds" => 1
  "breath" or "breaths"              => seconds_in_a_breath
  "m" or "min" or "mins" or "minute" or "minutes" => 60
  "hr" or "hrs" or "hour" or "hours" => 3600
  else                               => 0
}

// The first count among the terms `from..to`.
pub fn repeats(terms: Terms, from: Int, to: Int) -> Amount? {
  claim result is none or any at in 0..terms.size() { count_at(terms, at) == result }

  for at in from..to {
    if count_at(terms, at) is some(count) { return count }
  }

  none
}

// "Three times", "twice", "x3" or "3 x", if its number is here.
pub fn count_at(terms: Terms, at: Int) -> Amount? {
  claim result is none or 0 <= at < terms.size()

  if terms.at(at) == "twice" { return Amount { value: 2, first: at, last: at } }
  number = try least_at(terms, at)

  // The count in "1 min 45 x 3" is the 3, and so it is if the 45 is two words.
  if (bare_seconds_at(terms, at) else bare_seconds_at(terms, at - 1))?.last == number.next - 1 {
    return none
  }

  (value, last) = (number.thousandths / 1000, number.next)
  if terms.at(last) is "times" | "x" | "×" | "rounds" | "reps" | "repetitions" | "sets" {
    return Amount { value, first: at, last }
  }

  // "Three 10-second presses."
  if terms.at(last).to_int() is not none
      and terms.at(last + 1) is "second" | "minute"
      and terms.at(last + 2).ends_with("s")
      and not terms.at(last + 2).ends_with("ss") {
    return Amount { value, first: at, last: last - 1 }
  }

  is_after_sign = terms.at(at - 1) is "x" | "×" and quantity_at(terms, at) is none
  if is_after_sign { Amount { value, first: at - 1, last: number.next - 1 } } else { none }
}
