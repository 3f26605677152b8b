// A time that the teacher has set for a sentence, in place of whatever the page reads in it.
import ./credits { Credit, Place }
import ./mentions { Mention }
import ./timing { Timing }

pub const longest_length = 60 * 60

pub type Length = Int where 1 <= it <= longest_length

// A place is near or far, and not left or right, so one line serves both copies.
pub data SetLine { seconds: Length, place: Place }

// With no lines, the sentence takes no time.
pub data SetTime { lines: List<SetLine> }

// Each line gives just its seconds to just its place, and nothing is uncounted or unread.
pub spec fn is_timed_as_set(timing: Timing, lines: [SetLine]) -> Bool {
  timing.uncounted == 0
    and timing.unread == 0
    and timing.credits.size == lines.size
    and every i, line in lines {
      timing.credits[i].place == line.place and timing.credits[i].seconds == line.seconds
    }
}

// `focus` is what the passage was working on, which is what a later hold refers to.
pub fn time_lines(lines: [SetLine], edit focus: List<Mention>) -> Timing {
  claim is_timed_as_set(result, lines)
  claim focus == if lines.is_empty() { old focus } else { parts_of(lines) }

  if not lines.is_empty() { focus = parts_of(lines) }
  Timing { credits: lines.map(it => Credit { place: it.place, seconds: it.seconds }) }
}

// The places of these lines, each just once, as if a sentence had named them with their sides.
pub fn parts_of(lines: [SetLine]) -> List<Mention> {
  claim every part in result {
    part.owner == :client
      and any it in lines { part.areas == [it.place.area] and part.reach == it.place.reach }
  }

  claim every it in lines { credits.is_clients(it.place, result) }

  var parts = List<Mention>()
  for line in lines {
    part = part_at(line.place)
    if not parts.has(part) { parts.push(part) }
  }

  parts
}

// No words name it, so it's at none of a sentence's terms.
fn part_at(place: Place) -> Mention {
  Mention {
    owner: :client,
    areas: [place.area],
    reach: place.reach,
    role: :worked,
    lead: -1,
    first: -1,
    head: -1,
    last: -1,
    has_own_side: true,
    is_one_side_of_limb: false,
  }
}
