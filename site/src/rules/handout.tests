import json
import ./wording { Wording }

// A sentence drawn as values, so that what it should print is known without the mirror.
type Seconds = Int where 0 <= it <= 90
data Line { seconds: Seconds, is_blank: Bool, written_on: Side, is_one_sided: Bool }
type Lines = List<Line> where it.size <= 5
data Section { first_side: Side, lines: Lines }
type Lesson = List<Section> where it.size <= 3

fn Line.words(self, side: Side) -> Text { "Press her {side.name} calf for {@seconds}s." }

fn script_of(lesson: [Section]) -> Script {
  var script = Script { title: "Lesson", sequences: [] }
  for i, section in lesson {
    var sequence = Sequence { id: i + 1, title: "Part {i}", first_side: section.first_side }
    for j, line in section.lines {
      text = if line.is_blank { " " } else { " {line.words(line.written_on)} " }
      sequence.sentences.push(Sentence {
        id: j + 1,
        written_on: line.written_on,
        wording: Wording { text },
        is_one_sided: line.is_one_sided,
      })
    }

    script.sequences.push(sequence)
  }

  script
}

fn expected_text(lesson: [Section]) -> Text {
  var text = "Lesson\n"
  for i, section in lesson {
    var body = ""
    for side in [section.first_side, section.first_side.other()] {
      lines = section.lines.filter(
        it => not it.is_blank and (it.written_on == side or not it.is_one_sided)
      )
      if lines.is_empty() { continue }
      seconds = lines.sum(it => Int(it.seconds))
      body.add(
        if body.is_empty() { "\n{side.title} side" } else { "\nNow the other side: {side.name}" }
      )
      body.add(if seconds > 0 { " ({seconds / 60}:{(seconds % 60).zero_pad(2)})\n" } else { "\n" })
      for n, line in lines { body.add("{n + 1}. {line.words(side)}\n") }
    }

    if not body.is_empty() { text.add("\nPart {i}\n{body}") }
  }

  text
}

test "under each side's heading are that side's sentences and time, and no others" (
  lesson: Lesson,
) {
  expect plain_text(script_of(lesson)) == expected_text(lesson)
}

test "a script that's saved to a file opens as it was" (lesson: Lesson, wording: Wording) {
  var script = script_of(lesson)
  if edit script.sequences.first() is some(sequence)
      and edit sequence.sentences.first() is some(it) {
    it.wording = wording
  }

  expect Script.from_file(json.encode(script)) == script
}
