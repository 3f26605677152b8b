// The script as a student gets it: each passage in full, with none of the editor's marks.
import ./balance { Timetable, length_of }
import ./phrasing { clock }
import ./script { Script, Sequence }
import ./sentence { Sentence }
import ./sides { Side }

pub data Passage { key side: Side, heading: Text, steps: List<Text> }
pub data Chapter { key id: Int, title: Text, passages: List<Passage> }

pub fn title_of(script: Script) -> Str {
  if script.title.is_blank() { "Untitled script" } else { script.title.trim() }
}

// What a sentence puts in one side's passage, which is nothing if it's kept to the other side.
fn printed(sentence: Sentence, side: Side) -> Text? {
  if sentence.is_one_sided and sentence.written_on != side { return none }
  words = if sentence.written_on == side { sentence.wording } else { sentence.wording.mirrored() }
  if words.text.trim().is_empty() { none } else { "{words.text.trim()}" }
}

spec fn steps_due(sequence: Sequence, side: Side) -> [Text] {
  sequence.sentences.filter_map(it => printed(it, side))
}

// Each side that has any steps has one passage, of just those steps and in their order.
spec fn are_passages_of(sequence: Sequence, written: [Passage]) -> Bool {
  (every it in written { it.steps == steps_due(sequence, it.side) }) and every side: Side {
    written.count(it => it.side == side) == Int(steps_due(sequence, side).size > 0)
  }
}

// Whatever has nothing written in it is left out.
pub fn chapters(script: Script) -> List<Chapter> {
  claim every chapter in result {
    any it in script.sequences {
      it.id == chapter.id and are_passages_of(it, chapter.passages)
    }
  }

  claim every it in script.sequences {
    are_passages_of(it, []) or any chapter in result {
      it.id == chapter.id and are_passages_of(it, chapter.passages)
    }
  }

  var found = List<Chapter>()
  for sequence in script.sequences {
    written = passages(sequence)
    if written.is_empty() { continue }
    name = if sequence.title.is_blank() {
      "Sequence {found.size + 1}"
    } else {
      "{sequence.title.trim()}"
    }

    found.push(Chapter { id: sequence.id, title: name, passages: written })
  }

  found
}

fn passages(sequence: Sequence) -> List<Passage> {
  claim are_passages_of(sequence, result)

  timetable = Timetable.of(sequence.sentences)
  var found = List<Passage>()
  for side in sequence.sides() {
    steps = steps_on(sequence, side)
    if steps.is_empty() { continue }
    name = if found.is_empty() { "{side.title} side" } else { "Now the other side: {side.name}" }
    seconds = length_of(timetable.on(side))
    heading = if seconds > 0 { "{name} ({clock(seconds)})" } else { name }
    found.push(Passage { side, heading, steps })
  }

  found
}

fn steps_on(sequence: Sequence, side: Side) -> List<Text> {
  claim result == steps_due(sequence, side)

  sequence.sentences.filter_map(it => {
    words = try it.on(side)
    step = words.text.trim()
    if step.is_empty() { none } else { "{step}" }
  })
}

pub fn plain_text(script: Script) -> Text {
  var text = "{title_of(script)}\n"
  for chapter in chapters(script) {
    text.add("\n{chapter.title}\n")
    for passage in chapter.passages {
      text.add("\n{passage.heading}\n")
      for i, step in passage.steps { text.add("{i + 1}. {step}\n") }
    }
  }

  text
}
