// The lines of a time as the teacher edits them in one copy, with lengths as she has typed them.
import unicode
import ./anatomy { Area }
import ./balance { falls_on }
import ./credits { Credit, Place }
import ./phrasing { clock }
import ./reading { Reach }
import ./set_times { Length, SetLine, longest_length }
import ./sides { Side }

pub table Sides | title: Str {
  left          | "Left"
  right         | "Right"
  both          | "Both"
}

pub data Draft { key id: Int, length: Text, area: Area, sides: Sides }

spec fn includes(sides: Sides, side: Side) -> Bool {
  sides == :both or (sides == :left) == (side == :left)
}

// What's chosen in one copy falls on just those sides in its passage, and on their mirror in the
// other.
spec fn is_as_chosen(place: Place, draft: Draft, passage: Side) -> Bool {
  place.area == draft.area and every side: Side {
    falls_on(place.reach, passage, side) == includes(draft.sides, side)
      and falls_on(place.reach, passage.other(), side.other()) == includes(draft.sides, side)
  }
}

pub table Sides.reach(self, passage: Side) -> Reach {
  :both  | _      => :both
  :left  | :left  => :near
  :right | :right => :near
  _      | _      => :far
}

pub table Sides.of(reach: Reach, passage: Side) -> Sides {
  :both | _      => :both
  :near | :left  => :left
  :far  | :right => :left
  _     | _      => :right
}

// A second that's shared among several places leaves some with none, and those get no line.
pub fn drafts_of(credits: [Credit], passage: Side) -> List<Draft> {
  spec due = credits.filter(it => it.seconds > 0)
  claim result.size == due.size and every i, it in result {
    it.length == clock(due[i].seconds) and is_as_chosen(due[i].place, it, passage)
  }

  given = credits.filter(it => it.seconds > 0)
  List.filled_by(given.size, i => {
    Credit { place, seconds } = given[i]
    Draft {
      id: i + 1,
      length: clock(seconds),
      area: place.area,
      sides: Sides.of(place.reach, passage),
    }
  })
}

// If any length is refused, there are no lines at all.
pub fn lines_of(drafts: [Draft], passage: Side) -> List<SetLine>? {
  claim (result is none) == any it in drafts { read_length(it.length) is none }
  claim if result is some(lines) {
    lines.size == drafts.size and every i, it in drafts {
      lines[i].seconds == read_length(it.length) and is_as_chosen(lines[i].place, it, passage)
    }
  }

  var lines = List<SetLine>()
  for draft in drafts {
    place = Place { area: draft.area, reach: draft.sides.reach(passage) }
    lines.push(SetLine { seconds: try read_length(draft.length), place })
  }

  lines
}

// Reads "90" or "1:30". "1:5" is refused, since it could mean 1:05 or 1:50.
pub fn read_length(typed: Str) -> Length? {
  (first, rest) = unicode.trim(typed).cut(':')
  number = try first.bytes.parse_digits_max(10, longest_length)
  digits = rest else return Length.of(number)
  if digits.size != 2 { return none }
  Length.of(number * 60 + try digits.bytes.parse_digits_max(10, 59))
}
