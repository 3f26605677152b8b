// A time that the teacher has set for a sentence, in place of whatever the page reads in it.
import unicode
import ./credits { Credit, Place }
import ./directions { Direction }
import ./mentions { Mention }
import ./retyping
import ./sides { Side }
import ./timing { Timing }
import ./wording { Wording }

pub const longest_length = 60 * 60

pub type Length = Int where 1 <= it <= longest_length

// A place is near or far, and not left or right, so one line serves both copies.
pub data SetLine { seconds: Length, place: Place }

// Whether a sentence still has the words that its time was set for. Once they've `changed`, this
// keeps what one side's copy used to say, so that typing that back can clear the mark. The lines of
// two sentences that were `joined` were never set for any one text.
pub type Fit = fits | changed(side: Side, was: Text) | joined

// With no lines, the sentence takes no time. `counterparts` go with the text that a `changed` fit
// keeps, so that it can be mirrored back exactly.
pub data SetTime { lines: List<SetLine>, fit: Fit = :fits, counterparts: List<Direction> = [] }

pub fn SetTime.needs_check(self) -> Bool { @fit != :fits }

// The same time, marked, as one side's copy is about to lose these words.
fn SetTime.marked(self, side: Side, words: Wording) -> SetTime {
  claim result.lines == @lines and result.needs_check()

  earlier = match @fit {
    :fits => Wording { ..words, text: unicode.trim(words.text) }

    // A ruling changes only the copy that it isn't made in. So mirroring the old words by today's
    // rulings keeps what those have changed from counting as a difference.
    :changed(other, was) if other != side =>
      Wording { ..retyping.ruled_like(words, was), counterparts: copy @counterparts }.mirrored()
    else => return copy self
  }

  SetTime {
    lines: copy @lines,
    fit: :changed(side, earlier.text),
    counterparts: earlier.counterparts,
  }
}

// What's left of the time when one side's copy goes from some words to others.
pub fn SetTime.reworded(self, side: Side, before: Wording, after: Wording) -> SetTime? {
  claim (result is none) == after.text.is_blank()
  claim if result is some(time) {
    time.lines == @lines
      and if unicode.trim(after.text) == unicode.trim(before.text) {
        time.needs_check() == @needs_check()
      } else {
        match @fit {
          :fits => time.fit == :changed(side, unicode.trim(before.text))
          :changed(it, was) => it != side
            or time.fit == if unicode.trim(after.text) == was { :fits } else { @fit }
          :joined => time.needs_check()
        }
      }
  }

  if after.text.is_blank() { return none }
  (text, marked) = (unicode.trim(after.text), @marked(side, before))
  fits = if text == unicode.trim(before.text) {
    @fit == :fits
  } else {
    marked.fit == :changed(side, text)
  }

  if fits { SetTime { lines: copy @lines, counterparts: [] } } else { marked }
}

// The time of two sentences once they're joined, given each one's time and its words on this side.
pub fn joined(
  side: Side,
  first: SetTime?,
  first_words: Wording,
  second: SetTime?,
  second_words: Wording,
) -> SetTime? {
  if first_words.text.is_blank() { return second }
  match (first, second) {
    (none, none) => none
    (some(time), none) => time.marked(side, first_words)
    (none, some(time)) => time.marked(side, second_words)
    (some(a), some(b)) => SetTime { lines: a.lines + b.lines, fit: :joined, counterparts: [] }
  }
}

// Each line gives just its seconds to just its place, and nothing is uncounted or unread.
pub spec fn is_timed_as_set(timing: Timing, lines: [SetLine]) -> Bool {
  timing.uncounted == 0
    and timing.unread == 0
    and timing.credits.size == lines.size
    and every i, line in lines {
      timing.credits[i].place == line.place and timing.credits[i].seconds == line.seconds
    }
}

// `focus` is what the passage was working on, which is what a later hold refers to.
pub fn time_lines(lines: [SetLine], edit focus: List<Mention>) -> Timing {
  claim is_timed_as_set(result, lines)
  claim focus == if lines.is_empty() { old focus } else { parts_of(lines) }

  if not lines.is_empty() { focus = parts_of(lines) }
  Timing { credits: lines.map(it => Credit { place: it.place, seconds: it.seconds }) }
}

// The places of these lines, each just once, as if a sentence had named them with their sides.
pub fn parts_of(lines: [SetLine]) -> List<Mention> {
  claim every part in result {
    part.owner == :client and any it in lines {
      part.areas == [it.place.area] and part.reach == it.place.reach
    }
  }

  claim every it in lines { credits.is_clients(it.place, result) }

  var parts = List<Mention>()
  for line in lines {
    part = part_at(line.place)
    if not parts.has(part) { parts.push(part) }
  }

  parts
}

// No words name it, so it's at none of a sentence's terms.
fn part_at(place: Place) -> Mention {
  Mention {
    owner: :client,
    areas: [place.area],
    reach: place.reach,
    role: :worked,
    lead: -1,
    first: -1,
    head: -1,
    last: -1,
    has_own_side: true,
    is_one_side_of_limb: false,
  }
}
