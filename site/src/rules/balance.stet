// Totals the time on each area of the client's body, and compares the two sides.
import ./anatomy { Area }
import ./credits { Credit }
import ./focus { is_one_of, worked_after }
import ./mentions { Mention }
import ./reading { Reach, Reading }
import ./sentence { Sentence }
import ./set_times { SetLine, is_timed_as_set, parts_of, time_lines }
import ./sides { Side }
import ./timing { Timing, adds_up, changes_in, is_in, is_on, time_sentence, touched }

// The timing of each sentence of a sequence, in the passage for each side. A sentence that isn't in
// a passage takes no time there. `unread` has, for each sentence, how many of its times weren't
// read and would go to one passage alone. `unchecked` says whether each is one-sided and marked
// "check time".
pub data Timetable {
  left: List<Timing>,
  right: List<Timing>,
  unread: List<Size>,
  unchecked: List<Bool>,
}

// What a sentence's time comes from.
type Source = words(Reading) | set(List<SetLine>)

fn Source.of(sentence: Sentence) -> Source {
  claim if sentence.set_time is none { result == :words(sentence.reading()) }

  if sentence.set_time is some(time) { :set(time.lines) } else { :words(sentence.reading()) }
}

pub fn Timetable.of(sentences: [Sentence]) -> Timetable {
  // Only a one-sided sentence can make the two passages differ.
  claim if every it in sentences { not it.is_one_sided } { result.left == result.right }

  // Each passage is timed from just the sentences that are in it.
  claim is_timed(
    result.left,
    sentences.map(it => Source.of(it)),
    sentences.map(it => it.written_on == :left or not it.is_one_sided),
  )
  claim is_timed(
    result.right,
    sentences.map(it => Source.of(it)),
    sentences.map(it => it.written_on == :right or not it.is_one_sided),
  )

  // A set time is all that its sentence takes, in each passage that it's in, whatever its words
  // say.
  claim every i, it in sentences {
    if it.set_time is some(time) {
      every side: Side {
        if it.is_one_sided and it.written_on != side {
          result.on(side)[i] == Timing {}
        } else {
          is_timed_as_set(result.on(side)[i], time.lines)
        }
      }
    }
  }

  // Every mark on a one-sided sentence counts as unread here, and no mark on a mirrored one does.
  claim result.unread.size == sentences.size and every i, it in sentences {
    result.unread[i]
      == if it.is_one_sided { result.left[i].unread + result.right[i].unread } else { 0 }
  }

  claim result.unchecked.size == sentences.size and every i, it in sentences {
    result.unchecked[i] == (it.is_one_sided and it.needs_check())
  }

  sources = sentences.map(it => Source.of(it))
  (on_left, on_right) =
    (sentences.map(it => it.is_on(:left)), sentences.map(it => it.is_on(:right)))
  (left, right) = (time_passage(sources, on_left), time_passage(sources, on_right))
  unread = List.filled_by(sentences.size, i => {
    if on_left[i] and on_right[i] {
      0
    } else if on_left[i] {
      left[i].unread
    } else {
      right[i].unread
    }
  })

  unchecked = sentences.map(it => it.is_one_sided and it.needs_check())
  Timetable { left, right, unread, unchecked }
}

pub fn Timetable.on(self, side: Side) -> [Timing] {
  if side == :left { @left } else { @right }
}

spec fn is_timed(timings: [Timing], sources: [Source], is_included: [Bool]) -> Bool {
  timings.size == sources.size
    and every i, it in timings { is_timed_at(i, it, sources, is_included) }
}

// Time that's read goes to an area that this sentence or an earlier one works on, and to the side
// that the passage has come to.
spec fn is_timed_at(at: Int, timing: Timing, sources: [Source], is_included: [Bool]) -> Bool {
  if not is_included[at] { return timing == Timing {} }
  match sources[at] {
    :set(lines) => is_timed_as_set(timing, lines)
    :words(reading) => adds_up(timing, reading) and every given in timing.credits {
      is_on(given.place, worked_before(at, sources, is_included), changes_in(reading))
        and any earlier in 0..=at {
          is_included[earlier] and is_in(given.place.area, worked_in(sources[earlier]))
        }
    }
  }
}

spec fn worked_in(source: Source) -> [Mention] {
  match source {
    :words(reading) => touched(reading)
    :set(lines) => parts_of(lines)
  }
}

// What a passage is working on, and on which side, when it comes to the sentence at `at`.
spec fn worked_before(at: Int, sources: [Source], is_included: [Bool]) -> [Mention] {
  if not 0 < at <= min(sources.size, is_included.size) { return [] }
  before = worked_before(at - 1, sources, is_included)
  if not is_included[at - 1] { return before }
  match sources[at - 1] {
    :words(reading) => worked_after(before, changes_in(reading))
    :set(lines) => if lines.size == 0 { before } else { parts_of(lines) }
  }
}

fn time_passage(sources: [Source], is_included: [Bool]) -> List<Timing> {
  claim is_timed(result, sources, is_included)

  var timings = List<Timing>(), focus = List<Mention>()
  for i, source in sources {
    invariant timings.size == i
      and every at, it in timings { is_timed_at(at, it, sources, is_included) }
    invariant focus == worked_before(i, sources, is_included)
    invariant every part in focus {
      any earlier in 0..i {
        is_included[earlier] and is_one_of(part, worked_in(sources[earlier]))
      }
    }

    timings.push(match source {
      _ if not is_included[i] => Timing {}
      :words(reading) => time_sentence(reading, edit focus)
      :set(lines) => time_lines(lines, edit focus)
    })
  }

  timings
}

// Whether work in the passage for one side falls on the given side of the body.
pub table falls_on(reach: Reach, passage: Side, side: Side) -> Bool {
  :both | _      | _      => true
  :near | :left  | :left  => true
  :near | :right | :right => true
  :far  | :left  | :right => true
  :far  | :right | :left  => true
  _     | _      | _      => false
}

pub data AreaTime { area: Area, left: Int, right: Int }

pub fn AreaTime.on(self, side: Side) -> Int {
  if side == :left { @left } else { @right }
}

// The side that gets less time, if either does.
pub fn AreaTime.short_side(self) -> Side? {
  claim (result is none) == (@left == @right)
  claim if result is some(side) { @on(side) < @on(side.other()) }

  if @left < @right { :left } else if @right < @left { :right } else { none }
}

pub fn AreaTime.gap(self) -> Int { (@left - @right).abs() }

// This is kept apart from `falls_on`, so that a slip in that table breaks the proofs.
spec fn reaches(reach: Reach, passage: Side, side: Side) -> Bool {
  reach == :both or (reach == :near) == (side == passage)
}

// The seconds that some credits in one side's passage give to an area on one side of the body.
spec fn credited(given: [Credit], area: Area, passage: Side, side: Side) -> Int {
  given
    .filter(it => it.place.area == area and reaches(it.place.reach, passage, side))
    .sum(it => Int(it.seconds))
}

// The same over a whole script, a sentence at a time.
spec fn due(timetables: [Timetable], area: Area, side: Side) -> Int {
  timetables.sum(
    it => due_from(it.left, area, :left, side) + due_from(it.right, area, :right, side)
  )
}

spec fn due_from(timings: [Timing], area: Area, passage: Side, side: Side) -> Int {
  timings.sum(it => credited(it.credits, area, passage, side))
}

// The time on every area, from head to foot, given all the credits in each side's passages.
pub fn tally(from_left: [Credit], from_right: [Credit]) -> List<AreaTime> {
  claim result.map(it => it.area) == Area.all
  claim every it in result {
    it.left
        == credited(from_left, it.area, :left, :left) + credited(from_right, it.area, :right, :left)
      and it.right
        == credited(from_left, it.area, :left, :right)
          + credited(from_right, it.area, :right, :right)
  }

  // Passages that mirror each other are never reported as uneven.
  claim if from_left == from_right {
    every it in result { it.left == it.right }
  }

  var totals = List<AreaTime>()
  for area in Area.all {
    totals.push(AreaTime {
      area,
      left: seconds_on(from_left, area, :left, :left) + seconds_on(from_right, area, :right, :left),
      right: seconds_on(from_left, area, :left, :right)
        + seconds_on(from_right, area, :right, :right),
    })
  }

  totals
}

fn seconds_on(given: [Credit], area: Area, passage: Side, side: Side) -> Int {
  claim result == credited(given, area, passage, side)

  var total = 0
  for it in given {
    if it.place.area == area and falls_on(it.place.reach, passage, side) { total += it.seconds }
  }

  total
}

pub fn totals(timetables: [Timetable]) -> List<AreaTime> {
  // Every credit of every sentence reaches its own area, on the side that it falls on.
  claim result.map(it => it.area) == Area.all
  claim every it in result {
    it.left == due(timetables, it.area, :left) and it.right == due(timetables, it.area, :right)
  }

  claim if every it in timetables { it.left == it.right } {
    every it in result { it.left == it.right }
  }

  prove every area: Area, side: Side {
    due(timetables, area, side)
      == credited(timetables.flat_map(it => it.left).flat_map(it => it.credits), area, :left, side)
        + credited(
          timetables.flat_map(it => it.right).flat_map(it => it.credits),
          area,
          :right,
          side,
        )
  } by {
    gathering_keeps_sequences(timetables, area, side)
    gathering_keeps_credits(timetables.flat_map(it => it.left), area, :left, side)
    gathering_keeps_credits(timetables.flat_map(it => it.right), area, :right, side)
  }

  tally(
    all_credits(timetables.flat_map(it => it.left)),
    all_credits(timetables.flat_map(it => it.right)),
  )
}

fn all_credits(timings: [Timing]) -> List<Credit> { timings.flat_map(it => it.credits) }

proof fn gathering_keeps_credits(timings: [Timing], area: Area, passage: Side, side: Side) {
  claim credited(timings.flat_map(it => it.credits), area, passage, side)
    == due_from(timings, area, passage, side)
}

proof fn gathering_keeps_sequences(timetables: [Timetable], area: Area, side: Side) {
  claim due(timetables, area, side)
    == due_from(timetables.flat_map(it => it.left), area, :left, side)
      + due_from(timetables.flat_map(it => it.right), area, :right, side)
}

// The areas whose sides differ, even by a second, with the largest gap first.
pub fn imbalances(times: [AreaTime]) -> List<AreaTime> {
  claim is_permutation(result, times.filter(it => it.left != it.right))

  times.filter(it => it.left != it.right).sorted_by(it => -it.gap())
}

// The time that one sentence spends on an area, over both passages.
pub fn Timetable.sentence_on(self, at: Int, area: Area) -> AreaTime {
  claim result.area == area
  claim every side: Side {
    result.on(side)
      == credited(@left[at].credits, area, :left, side)
        + credited(@right[at].credits, area, :right, side)
  }

  tally(@left[at].credits, @right[at].credits)[Int(area)]
}

// How long a passage spends on the client.
pub fn length_of(timings: [Timing]) -> Int {
  claim result == timings.sum(it => it.seconds() - it.uncounted)

  all_credits(timings).sum(it => Int(it.seconds))
}
