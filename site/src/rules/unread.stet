// Finds the times that a sentence gives and the page can't read, so that the teacher can be told.
import ./clauses { Clause }
import ./durations { Amount, duration_at, is_total, manners, restates, unit }
import ./followers
import ./grammar { opens_clause }
import ./mentions { Mention }
import ./pauses { is_pause }
import ./terms { Terms }
import ./timing { Stint }

// How many lengths of time are written, and are accounted for by none of the `stated` ones.
pub fn unread_lengths(terms: Terms, stated: [Amount]) -> Size {
  if not has_stray_unit(terms, stated) { return 0 }
  var unread = 0, at = 0
  while at < terms.size() {
    length = duration_at(terms, at) else vague_length_at(terms, at) else {
      at += 1
      continue
    }

    at = length.last + 1
    if not is_accounted_for(terms, stated, length) and not is_time_of_day(terms, length) {
      unread += 1
    }
  }

  unread
}

// Most sentences have no word of time outside the stated ones, and needn't be read again.
fn has_stray_unit(terms: Terms, stated: [Amount]) -> Bool {
  for at, term in terms.all {
    is_of_time = unit(term.text) > 0 or term.text.has(':') or term.text == "count"
    if is_of_time and not stated.any(it => it.first <= at <= it.last) { return true }
  }

  false
}

// The word that shows a time whose number wasn't read, as in "a few minutes" or "a count of ten".
fn vague_length_at(terms: Terms, at: Int) -> Amount? {
  is_after_digits = terms.at(at - 1).get(0)?.is_digit() == true
  is_length = match terms.at(at) {
    "seconds" | "secs" | "sec" | "minutes" | "minute" | "mins" | "min" | "breaths" => true
    "second" | "breath" => is_after_digits or is_one_to_wait(terms, at)
    "s" | "m" => is_after_digits
    "count" => terms.at(at + 1) == "of"
    else => false
  }

  if is_length { Amount { value: 0, first: at, last: at } } else { none }
}

// "Hold for a deep breath" has a time, but "take a deep breath" and "for a second pass" don't.
fn is_one_to_wait(terms: Terms, at: Int) -> Bool {
  var article = at - 1
  while manners.has(terms.at(article)) or terms.at(article) == "," { article -= 1 }
  terms.at(article) is "a" | "an" | "another"
    and terms.at(article - 1) is "for" | "about" | "after" | "hold" | "wait" | "pause"
    and followers.is_known(terms, at + 1)
}

// Whether it's one of the stated times, says the last one again, or is summed by the next.
fn is_accounted_for(terms: Terms, stated: [Amount], length: Amount) -> Bool {
  stated.has(length)
    or stated.last_where(it => it.last < length.first) is some(earlier)
      and restates(terms, earlier, length)
    or stated.first_where(it => it.first > length.last) is some(later)
      and is_total(terms, later)
      and restates(terms, length, later)
}

// "At 10:30."
fn is_time_of_day(terms: Terms, length: Amount) -> Bool {
  terms.at(length.first - 1) == "at" and terms.at(length.last).has(':')
}

// How many clauses say to repeat something, and add no time by it.
pub fn unread_repeats(terms: Terms, named: [Mention], all: [Clause], stints: [Stint]) -> Size {
  all.count(clause => {
    for at in clause.from..clause.to {
      if says_again(terms, at)
          and clause.has(at)
          and not adds_time(terms, at, clause, named, stints) {
        return true
      }
    }

    false
  })
}

fn says_again(terms: Terms, at: Int) -> Bool {
  match terms.at(at) {
    "repeat" | "repeats" | "repeating" => true
    "times" => terms.at(at - 1) == "more"
    "time" => terms.at(at - 1) == "more" and terms.at(at - 2) is "one" | "1"
    else => false
  }
}

// Whether the word at `at`, which says to do something again, has a part in any time but a pause.
fn adds_time(terms: Terms, at: Int, clause: Clause, named: [Mention], stints: [Stint]) -> Bool {
  stints.any(stint => {
    if is_pause(terms, stint.stated) { return false }
    is_multiplied = stint.count is some(count) and at < count.first and clause.has(count.first)

    // "For 30 seconds, repeat the stretch."
    lead = stint.stated.first - 1
    is_led_by_it = at == clause.verb and terms.at(lead) == "for" and opens_clause(terms, lead)

    // "Two more times, 10 seconds each" is read as just one of them, so that takes a total.
    has_own_time = clause.has(stint.stated.first)
      and (at < stint.stated.first or is_led_by_it)
      and (terms.at(at) != "times" or is_total(terms, stint.stated))

    // "Her neck for 30 seconds on the left, then repeat on the right" is read as both sides.
    adds_side = named.any(it => it.head < at < it.last and stint.targets.has(it))
    is_multiplied or has_own_time or adds_side
  })
}
