// A script is a list of sequences, and a sequence is a list of sentences that's done on each side.
import json { Json }
import ./retyping { Excerpt }
import ./sentence { Sentence }
import ./set_times { SetLine }
import ./sides { Side }

pub data Script is Json { title: Text = "", sequences: List<Sequence> }

pub data Sequence is Json {
  key id: Int,
  title: Text = "",
  first_side: Side = :left,
  sentences: List<Sentence> = [],
}

// A place in one copy of a sentence, as the text that comes before it.
pub data Caret { sentence: Int, text_before: Text }

pub fn Script.blank() -> Script {
  var script = Script { sequences: [] }
  _ = script.add_sequence()
  script
}

// The ids are given afresh, since a file that was edited by hand may repeat one.
pub fn Script.from_file(text: Str) -> Script? {
  // Nothing else is changed, so a sentence that's one-sided in the file stays on its side.
  claim (result is none) == (json.try_decode<Script>(text) is none)
  claim if result is some(opened) and json.try_decode<Script>(text) is some(saved) {
    opened.sequences.size == saved.sequences.size and every i, sequence in saved.sequences {
      opened.sequences[i].sentences.size == sequence.sentences.size
        and every j, it in sequence.sentences {
          opened.sequences[i].sentences[j]
            == Sentence { ..it, id: opened.sequences[i].sentences[j].id }
        }
    }
  }

  var script = try json.try_decode<Script>(text)
  for i, edit sequence in script.sequences {
    sequence.id = i + 1
    for j, edit sentence in sequence.sentences { sentence.id = j + 1 }
  }

  script
}

// Adds a sequence that has one empty sentence, and returns its id.
pub fn Script.add_sequence(edit self) -> Int {
  var sequence = Sequence { id: (@sequences.map(it => it.id).max() else 0) + 1 }
  _ = sequence.add_sentence()
  id = sequence.id
  @sequences.push(sequence)
  id
}

pub fn Script.move_sequence(edit self, id: Int, by: Int) {
  at = @sequences.find_where(it => it.id == id) else return
  if 0 <= at + by < @sequences.size { @sequences.swap(at, at + by) }
}

// The sides, in the order that they're worked.
pub fn Sequence.sides(self) -> List<Side> { [@first_side, @first_side.other()] }

// The sentences that are in one side's passage.
pub fn Sequence.passage(self, side: Side) -> List<Sentence> {
  @sentences.filter(it => it.is_on(side))
}

pub fn Sequence.position_of(self, id: Int) -> Size? { @sentences.find_where(it => it.id == id) }

fn Sequence.unused_id(self) -> Int { (@sentences.map(it => it.id).max() else 0) + 1 }

// Returns the id of an empty sentence at the end, which is added unless one is there already.
pub fn Sequence.add_sentence(edit self) -> Int {
  if @sentences.last() is some(last) and last.wording.text.is_empty() and not last.is_one_sided {
    return last.id
  }

  id = @unused_id()
  @sentences.push(Sentence { id, written_on: @first_side })
  id
}

// The first excerpt with words keeps the set time, and no other has one.
spec fn has_set_time_of(whole: Sentence, excerpts: [Excerpt], rows: [Sentence]) -> Bool {
  every i, row in rows {
    is_first = not excerpts[i].wording.text.is_blank()
      and every earlier in 0..i { excerpts[earlier].wording.text.is_blank() }
    row.set_time?.lines == if is_first { whole.set_time?.lines } else { none }
  }
}

// Gives each sentence that's been typed into one row a row of its own. `caret` is a byte offset in
// this side's copy, and the result says where that has gone, if the row was split.
pub fn Sequence.split(edit self, at: Size, side: Side, caret: Int) -> Caret? {
  require at < @sentences.size

  // Whatever is typed or pasted into a one-sided sentence stays out of the other side's passage.
  spec row = old @sentences[at]
  claim every it: Side { row.is_on(it) or @passage(it) == (old self).passage(it) }

  claim if result is not none and row.on(side) returns some(words) {
    if retyping.split(words) returns cut {
      has_set_time_of(row, cut, @sentences[at..at + cut.size])
    }
  }

  whole = copy @sentences[at]
  excerpts = retyping.split(try whole.on(side))
  if excerpts.size == 1 { return none }
  rows = rows_of(whole, side, excerpts, @unused_id())
  with_caret = excerpts.find_last_where(excerpt => excerpt.start <= caret) else 0
  text_before =
    excerpts[with_caret].wording.text.first_bytes(max(0, caret - excerpts[with_caret].start))
  @sentences = @sentences[..at] + rows + @sentences[at + 1..]
  Caret { sentence: rows[with_caret].id, text_before }
}

// A row for each excerpt of one side's copy. The first has the whole's id, and the rest have new
// ones.
fn rows_of(whole: Sentence, side: Side, excerpts: [Excerpt], first_id: Int) -> List<Sentence> {
  proved require whole.is_on(side)
  claim result.size == excerpts.size and has_set_time_of(whole, excerpts, result)
  claim every row in result { row.is_on(side) and row.is_one_sided == whole.is_one_sided }

  with_time = excerpts.find_where(excerpt => not excerpt.wording.text.is_blank())
  var rows = List<Sentence>()
  for i, excerpt in excerpts {
    var row = whole.reworded(side, excerpt.wording)
    if i > 0 { row.id = first_id + i - 1 }
    if i != with_time { row.set_time = none }
    rows.push(row)
  }

  rows
}

spec fn lines_in(sentence: Sentence) -> [SetLine] {
  if sentence.set_time is some(time) { time.lines } else { [] }
}

// What Backspace does at the start of a sentence. It returns none if it has changed nothing.
pub fn Sequence.join_with_previous(edit self, at: Size, side: Side) -> Caret? {
  require at < @sentences.size
  claim if result is none { self == old self }

  // Words are never joined to a sentence that's in different passages.
  spec row = old @sentences[at]
  claim if result is not none and not row.wording.text.is_blank() {
    every it: Side { row.is_on(it) == (old @sentences[at - 1]).is_on(it) }
  }

  claim every it: Side { row.is_on(it) or @passage(it) == (old self).passage(it) }

  // Two rows with words keep the lines of both, and are marked if either had a set time.
  claim if result is not none and not row.wording.text.is_blank() {
    ahead = old @sentences[at - 1]
    if ahead.on(side) is some(its) and not its.text.is_blank() {
      lines_in(@sentences[at - 1]) == lines_in(ahead) + lines_in(row)
        and @sentences[at - 1].needs_check()
          == (ahead.set_time is not none or row.set_time is not none)
    } else {
      @sentences[at - 1].set_time == row.set_time
    }
  }

  if at == 0 { return none }
  (previous, current) = (copy @sentences[at - 1], copy @sentences[at])
  (first, second) = (try previous.on(side), try current.on(side))
  if not current.wording.text.is_blank() {
    if previous.is_one_sided != current.is_one_sided { return none }
    words = retyping.joined(first, second)
    origin: read Sentence = if previous.leaves_doubt_in(words) { previous } else { current }
    set_time = set_times.joined(side, previous.set_time, first, current.set_time, second)
    @sentences[at - 1] = Sentence { ..origin.reworded(side, words), id: previous.id, set_time }
  }

  _ = @sentences.remove(at)
  Caret { sentence: previous.id, text_before: first.text }
}
