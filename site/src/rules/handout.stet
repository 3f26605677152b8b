// The script as a student gets it: each passage in full, with none of the editor's marks.
import ./balance { Timetable, length_of }
import ./phrasing { clock }
import ./script { Script, Sequence }
import ./sides { Side }

pub data Passage { key side: Side, heading: Text, steps: List<Text> }
pub data Chapter { key id: Int, title: Text, passages: List<Passage> }

pub fn title_of(script: Script) -> Str {
  if script.title.is_blank() { "Untitled script" } else { script.title.trim() }
}

// Whatever has nothing written in it is left out.
pub fn chapters(script: Script) -> List<Chapter> {
  var found = List<Chapter>()
  for sequence in script.sequences {
    written = passages(sequence)
    if written.is_empty() { continue }
    name = if sequence.title.is_blank() {
      "Sequence {found.size + 1}"
    } else {
      "{sequence.title.trim()}"
    }

    found.push(Chapter { id: sequence.id, title: name, passages: written })
  }

  found
}

fn passages(sequence: Sequence) -> List<Passage> {
  timetable = Timetable.of(sequence.sentences)
  var found = List<Passage>()
  for side in sequence.sides() {
    steps = steps_on(sequence, side)
    if steps.is_empty() { continue }
    name = if found.is_empty() { "{side.title} side" } else { "Now the other side: {side.name}" }
    seconds = length_of(timetable.on(side))
    heading = if seconds > 0 { "{name} ({clock(seconds)})" } else { name }
    found.push(Passage { side, heading, steps })
  }

  found
}

fn steps_on(sequence: Sequence, side: Side) -> List<Text> {
  sequence.sentences
    .filter_map(it => it.on(side))
    .map(words => "{words.text.trim()}")
    .filter(text => not text.is_empty())
}

pub fn plain_text(script: Script) -> Text {
  var text = "{title_of(script)}\n"
  for chapter in chapters(script) {
    text.add("\n{chapter.title}\n")
    for passage in chapter.passages {
      text.add("\n{passage.heading}\n")
      for i, step in passage.steps { text.add("{i + 1}. {step}\n") }
    }
  }

  text
}
