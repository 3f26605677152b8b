// Totals the time on each area of the client's body, and compares the two sides.
import ./anatomy { Area }
import ./credits { Credit }
import ./focus { is_one_of, worked_after }
import ./mentions { Mention }
import ./reading { Reach, Reading }
import ./sentence { Sentence }
import ./sides { Side }
import ./timing { Timing, adds_up, is_in, is_on, time_sentence, touched, turns_in }

// The timing of each sentence of a sequence, in the passage for each side. A sentence that isn't in
// a passage takes no time there. `missing` has, for each sentence, how many of its times weren't
// read and would go to one passage alone.
pub data Timetable { left: List<Timing>, right: List<Timing>, missing: List<Size> }

pub fn Timetable.of(sentences: [Sentence]) -> Timetable {
  // Only a one-sided sentence can make the two passages differ.
  claim if every it in sentences { not it.is_one_sided } { result.left == result.right }

  // Each passage is timed from just the sentences that are in it.
  claim is_timed(
    result.left,
    sentences.map(it => it.reading()),
    sentences.map(it => it.written_on == :left or not it.is_one_sided),
  )
  claim is_timed(
    result.right,
    sentences.map(it => it.reading()),
    sentences.map(it => it.written_on == :right or not it.is_one_sided),
  )

  // Every mark on a one-sided sentence is a missing time, and no mark on a mirrored one is.
  claim result.missing.size == sentences.size and every i, it in sentences {
    result.missing[i]
      == if it.is_one_sided { result.left[i].unread + result.right[i].unread } else { 0 }
  }

  readings = sentences.map(it => it.reading())
  (on_left, on_right) =
    (sentences.map(it => it.is_on(:left)), sentences.map(it => it.is_on(:right)))
  (left, right) = (time_passage(readings, on_left), time_passage(readings, on_right))
  missing = List.filled_by(sentences.size, i => {
    if on_left[i] and on_right[i] {
      0
    } else if on_left[i] {
      left[i].unread
    } else {
      right[i].unread
    }
  })

  Timetable { left, right, missing }
}

pub fn Timetable.on(self, side: Side) -> [Timing] {
  if side == :left { @left } else { @right }
}

spec fn is_timed(timings: [Timing], readings: [Reading], is_included: [Bool]) -> Bool {
  timings.size == readings.size
    and every i, it in timings { is_timed_at(i, it, readings, is_included) }
}

// Time goes to an area that this sentence or an earlier one works on, and to the side that the
// passage has come to.
spec fn is_timed_at(at: Int, timing: Timing, readings: [Reading], is_included: [Bool]) -> Bool {
  if is_included[at] {
    adds_up(timing, readings[at]) and every given in timing.credits {
      is_on(given.place, worked_before(at, readings, is_included), turns_in(readings[at]))
        and any earlier in 0..=at {
          is_included[earlier] and is_in(given.place.area, touched(readings[earlier]))
        }
    }
  } else {
    timing == Timing {}
  }
}

// What a passage is working on, and on which side, when it comes to the sentence at `at`.
spec fn worked_before(at: Int, readings: [Reading], is_included: [Bool]) -> [Mention] {
  if not 0 < at <= min(readings.size, is_included.size) { return [] }
  before = worked_before(at - 1, readings, is_included)
  if is_included[at - 1] { worked_after(before, turns_in(readings[at - 1])) } else { before }
}

fn time_passage(readings: [Reading], is_included: [Bool]) -> List<Timing> {
  claim is_timed(result, readings, is_included)

  var timings = List<Timing>(), focus = List<Mention>()
  for i, reading in readings {
    invariant timings.size == i
      and every at, it in timings { is_timed_at(at, it, readings, is_included) }
    invariant focus == worked_before(i, readings, is_included)
    invariant every part in focus {
      any earlier in 0..i {
        is_included[earlier] and is_one_of(part, touched(readings[earlier]))
      }
    }

    timings.push(if is_included[i] { time_sentence(reading, edit focus) } else { Timing {} })
  }

  timings
}

// Whether work in the passage for one side falls on the given side of the body.
pub table falls_on(reach: Reach, passage: Side, side: Side) -> Bool {
  :both | _      | _      => true
  :near | :left  | :left  => true
  :near | :right | :right => true
  :far  | :left  | :right => true
  :far  | :right | :left  => true
  _     | _      | _      => false
}

pub data AreaTime { area: Area, left: Int, right: Int }

pub fn AreaTime.on(self, side: Side) -> Int {
  if side == :left { @left } else { @right }
}

// The side that gets less time, if either does.
pub fn AreaTime.short_side(self) -> Side? {
  claim (result is none) == (@left == @right)
  claim if result is some(side) { @on(side) < @on(side.other()) }

  if @left < @right { :left } else if @right < @left { :right } else { none }
}

pub fn AreaTime.gap(self) -> Int { (@left - @right).abs() }

// This is kept apart from `falls_on`, so that a slip in that table breaks the proofs.
spec fn reaches(reach: Reach, passage: Side, side: Side) -> Bool {
  reach == :both or (reach == :near) == (side == passage)
}

// The seconds that some credits in one side's passage give to an area on one side of the body.
spec fn credited(given: [Credit], area: Area, passage: Side, side: Side) -> Int {
  given
    .filter(it => it.place.area == area and reaches(it.place.reach, passage, side))
    .sum(it => Int(it.seconds))
}

// The same over a whole script, a sentence at a time.
spec fn due(timetables: [Timetable], area: Area, side: Side) -> Int {
  timetables.sum(
    it => due_from(it.left, area, :left, side) + due_from(it.right, area, :right, side)
  )
}

spec fn due_from(timings: [Timing], area: Area, passage: Side, side: Side) -> Int {
  timings.sum(it => credited(it.credits, area, passage, side))
}

// The time on every area, from head to foot, given all the credits in each side's passages.
pub fn tally(from_left: [Credit], from_right: [Credit]) -> List<AreaTime> {
  claim result.map(it => it.area) == Area.all
  claim every it in result {
    it.left
        == credited(from_left, it.area, :left, :left) + credited(from_right, it.area, :right, :left)
      and it.right
        == credited(from_left, it.area, :left, :right)
          + credited(from_right, it.area, :right, :right)
  }

  // Passages that mirror each other are never reported as uneven.
  claim if from_left == from_right {
    every it in result { it.left == it.right }
  }

  var totals = List<AreaTime>()
  for area in Area.all {
    totals.push(AreaTime {
      area,
      left: seconds_on(from_left, area, :left, :left) + seconds_on(from_right, area, :right, :left),
      right: seconds_on(from_left, area, :left, :right)
        + seconds_on(from_right, area, :right, :right),
    })
  }

  totals
}

fn seconds_on(given: [Credit], area: Area, passage: Side, side: Side) -> Int {
  claim result == credited(given, area, passage, side)

  var total = 0
  for it in given {
    if it.place.area == area and falls_on(it.place.reach, passage, side) { total += it.seconds }
  }

  total
}

pub fn totals(timetables: [Timetable]) -> List<AreaTime> {
  // Every credit of every sentence reaches its own area, on the side that it falls on.
  claim result.map(it => it.area) == Area.all
  claim every it in result {
    it.left == due(timetables, it.area, :left) and it.right == due(timetables, it.area, :right)
  }

  claim if every it in timetables { it.left == it.right } {
    every it in result { it.left == it.right }
  }

  prove every area: Area, side: Side {
    due(timetables, area, side)
      == credited(timetables.flat_map(it => it.left).flat_map(it => it.credits), area, :left, side)
        + credited(
          timetables.flat_map(it => it.right).flat_map(it => it.credits),
          area,
          :right,
          side,
        )
  } by {
    gathering_keeps_sequences(timetables, area, side)
    gathering_keeps_credits(timetables.flat_map(it => it.left), area, :left, side)
    gathering_keeps_credits(timetables.flat_map(it => it.right), area, :right, side)
  }

  tally(
    all_credits(timetables.flat_map(it => it.left)),
    all_credits(timetables.flat_map(it => it.right)),
  )
}

fn all_credits(timings: [Timing]) -> List<Credit> { timings.flat_map(it => it.credits) }

proof fn gathering_keeps_credits(timings: [Timing], area: Area, passage: Side, side: Side) {
  claim credited(timings.flat_map(it => it.credits), area, passage, side)
    == due_from(timings, area, passage, side)
}

proof fn gathering_keeps_sequences(timetables: [Timetable], area: Area, side: Side) {
  claim due(timetables, area, side)
    == due_from(timetables.flat_map(it => it.left), area, :left, side)
      + due_from(timetables.flat_map(it => it.right), area, :right, side)
}

// The areas whose sides differ, even by a second, with the largest gap first.
pub fn imbalances(times: [AreaTime]) -> List<AreaTime> {
  claim is_permutation(result, times.filter(it => it.left != it.right))

  times.filter(it => it.left != it.right).sorted_by(it => -it.gap())
}

// The time that one sentence spends on an area, over both passages.
pub fn Timetable.sentence_on(self, at: Int, area: Area) -> AreaTime {
  claim result.area == area
  claim every side: Side {
    result.on(side)
      == credited(@left[at].credits, area, :left, side)
        + credited(@right[at].credits, area, :right, side)
  }

  tally(@left[at].credits, @right[at].credits)[Int(area)]
}

// How long a passage spends on the client.
pub fn length_of(timings: [Timing]) -> Int {
  claim result == timings.sum(it => it.seconds() - it.uncounted)

  all_credits(timings).sum(it => Int(it.seconds))
}
