// Finds the lengths of time in a sentence, and how often they're repeated.
import ./grammar { is_determiner }
import ./numbers { Number, and_a_fraction, number_at }
import ./reading { Reading }
import ./terms { Terms, vocabulary }

pub const seconds_in_a_breath = 5

// A length of time or a count, which is written in the terms `first..=last`.
pub data Amount { value: Size, first: Int, last: Int }

// The times that the sentence says to spend, each rounded to a whole second.
pub fn durations(reading: Reading) -> List<Amount> {
  claim every it in result { 0 <= it.first <= it.last and it.first < reading.terms.size() }

  // No word is part of two of them.
  claim every i in 1..result.size { result[i - 1].last < result[i].first }

  terms = reading.terms
  var found = List<Amount>(), at = 0
  while at < terms.size() {
    invariant every it in found { 0 <= it.first <= it.last < at and it.first < terms.size() }

    duration = duration_at(terms, at) else {
      at += 1
      continue
    }

    if is_spent(reading, duration) { found.push(duration) }
    at = duration.last + 1
  }

  found
}

// "With 10 seconds left" and "every 5 seconds" say when, and not for how long.
fn is_spent(reading: Reading, duration: Amount) -> Bool {
  (before, after) = (reading.terms.at(duration.first - 1), reading.terms.at(duration.last + 1))
  not is_remaining(reading, duration)
    and after is not "remaining" | "remain" | "later" | "ago" | "earlier"
    and before is not "every" | "after" | "first" | "final" | "at"
    and not (before == "last" and is_determiner(reading.terms.at(duration.first - 2)))
}

// A reading has "right" as "left" too, and "for 10 seconds right above the knee" is time spent.
fn is_remaining(reading: Reading, duration: Amount) -> Bool {
  (terms, after) = (reading.terms, duration.last + 1)
  if terms.at(after) != "left" or reading.side_at(after) is not none { return false }
  leads = terms.all[..duration.first].last_items(2)
  terms.is_break(after + 1)
    or leads.any(term => term.text is "with" | "have" | "has" | "is" | "are" | "only")
}

pub fn duration_at(terms: Terms, at: Int) -> Amount? {
  claim if result is some(it) { it.first == at <= it.last }

  var duration = clock_at(terms, at) else try quantity_at(terms, at)

  // "1 minute and 30 seconds" is one length of time.
  next = duration.last + if terms.at(duration.last + 1) == "and" { 2 } else { 1 }
  if quantity_at(terms, next) is some(rest)
      and unit(terms.at(rest.last)) < unit(terms.at(duration.last)) {
    duration = Amount { value: duration.value + rest.value, first: at, last: rest.last }
  }

  // "30 seconds to 1 minute" is a range too.
  if is_range_mark(terms.at(duration.last + 1))
      and quantity_at(terms, duration.last + 2) is some(upper) {
    duration.last = upper.last
  }

  duration
}

// "1:30", or "1:30 min".
fn clock_at(terms: Terms, at: Int) -> Amount? {
  (minutes, some(seconds)) = terms.at(at).cut(':') else return none
  if minutes.size > 3 or seconds.size != 2 { return none }
  value = try minutes.parse_digits(10) * 60 + try seconds.parse_digits(10)
  Amount { value, first: at, last: if unit(terms.at(at + 1)) == 60 { at + 1 } else { at } }
}

// These can come between a number and its unit, as in "five slow, deep breaths".
const manners = vocabulary("slow deep long full more extra further easy even calm gentle steady")

// A number and its unit. Of a range such as "20-30 seconds", the shorter time counts.
fn quantity_at(terms: Terms, at: Int) -> Amount? {
  number = number_at(terms, at) else try article_at(terms, at)
  var last = after_range(terms, number)
  while manners.has(terms.at(last)) {
    is_listed = terms.at(last + 1) is "," | "and" and manners.has(terms.at(last + 2))
    last += if is_listed { 2 } else { 1 }
  }

  seconds = unit(terms.at(last))
  if seconds == 0 { return none }

  var thousandths = number.thousandths
  if and_a_fraction(terms, last + 1) is some(fraction) {
    (thousandths, last) = (thousandths + fraction.thousandths, fraction.next - 1)
  }

  Amount { value: (thousandths * seconds + 500) / 1000, first: at, last }
}

// "A minute" is a number, but "a second time", "take a breath" and "part of a minute" aren't.
fn article_at(terms: Terms, at: Int) -> Number? {
  noun = terms.at(if terms.at(at + 1) == "full" { at + 2 } else { at + 1 })
  is_one = terms.at(at) is "a" | "an" | "another"
    and noun is "minute" | "hour"
    and terms.at(at - 1) != "of"
  if is_one { Number { thousandths: 1000, next: at + 1 } } else { none }
}

fn after_range(terms: Terms, number: Number) -> Int {
  if not is_range_mark(terms.at(number.next)) { return number.next }
  number_at(terms, number.next + 1)?.next else number.next
}

fn is_range_mark(word: Str) -> Bool { word is "-" | "–" | "to" | "or" }

// How many seconds a word stands for, which is 0 if it isn't a unit.
table unit(word: Str) -> Size {
  "s" or "sec" or "secs" or "second" or "seconds" => 1
  "breath" or "breaths"              => seconds_in_a_breath
  "m" or "min" or "mins" or "minute" or "minutes" => 60
  "hr" or "hrs" or "hour" or "hours" => 3600
  else                               => 0
}

// The first count among the terms `from..to`.
pub fn repeats(terms: Terms, from: Int, to: Int) -> Amount? {
  claim result is none or any at in 0..terms.size() { count_at(terms, at) == result }

  for at in from..to {
    if count_at(terms, at) is some(count) { return count }
  }

  none
}

// "Three times", "twice", "x3" or "3 x", if its number is here.
pub fn count_at(terms: Terms, at: Int) -> Amount? {
  claim result is none or 0 <= at < terms.size()

  if terms.at(at) == "twice" { return Amount { value: 2, first: at, last: at } }
  number = try number_at(terms, at)
  (value, last) = (number.thousandths / 1000, after_range(terms, number))
  if terms.at(last) is "times" | "x" | "×" | "rounds" | "reps" | "repetitions" | "sets" {
    return Amount { value, first: at, last }
  }

  // "Three 10-second presses."
  if terms.at(last).to_int() is not none
      and terms.at(last + 1) is "second" | "minute"
      and terms.at(last + 2).ends_with("s")
      and not terms.at(last + 2).ends_with("ss") {
    return Amount { value, first: at, last: last - 1 }
  }

  is_after_sign = terms.at(at - 1) is "x" | "×" and quantity_at(terms, at) is none
  if is_after_sign { Amount { value, first: at - 1, last: number.next - 1 } } else { none }
}
