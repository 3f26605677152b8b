import json
import ./fixtures { sequence_of, set_line }
import ./script { Script, Sequence }
import ./wording { Ruling }

const calf = "Press her left calf for a while."

// Shared rows, each with one line of so many seconds, or no set time.
fn set_rows(given: [(Str, Length?)]) -> Sequence {
  var sequence = sequence_of(given.map(it => it.0))
  for i, (_, length) in given {
    seconds = length else continue
    sequence.sentences[i].set_lines(some([set_line(seconds, :calf, :near)]))
  }

  sequence
}

fn text_on(sequence: Sequence, side: Side) -> Text {
  sequence.sentences[0].on(side)?.text else panic("it's not on that side")
}

// Types into the first row, as the editor does.
fn retype(edit sequence: Sequence, side: Side, text: Str) {
  sequence.sentences[0] = sequence.sentences[0].retyped(side, text)
  _ = sequence.split(0, side, 0)
}

fn swap_in(edit sequence: Sequence, side: Side, from: Str, to: Str) {
  text = text_on(sequence, side)
  expect text.contains(from)
  retype(edit sequence, side, text.replace(from, to))
}

// Each row's set lengths, with a "?" if it's marked, or "-" if it has no set time.
fn report(sequence: Sequence) -> Text {
  sequence.sentences
    .map(it => {
      time = it.set_time else return "-"
      time.lines.map(line => "{line.seconds}").join("+") + if it.needs_check() { "?" } else { "" }
    })
    .join(" ")
}

test "other words mark a set time, until they're typed back in either copy" {
  var sequence = set_rows([(calf, 40)])
  (from, to) = each(("a while", "a long while"), ("Press", "press"), ("her ", "her  "))
  swap_in(edit sequence, each(Side.all), from, to)
  expect report(sequence) == "40?"
  swap_in(edit sequence, each(Side.all), to, from)
  expect report(sequence) == "40"
}

test "a side that's typed over is a difference, even if it's a word that isn't swapped" {
  var sequence = set_rows([(each(calf, "Press her left piriformis."), 40)])
  if each(false, true) { sequence.sentences[0].rule(:left, 0, each(Ruling.all)) }
  side = each(Side.all)
  (from, to) = if text_on(sequence, side).contains("left") {
    ("left", "right")
  } else {
    ("right", "left")
  }

  swap_in(edit sequence, side, from, to)
  expect report(sequence) == "40?"

  // A slip that's mended in the other copy doesn't hide it.
  swap_in(edit sequence, side.other(), "Press", "Pres")
  swap_in(edit sequence, side.other(), "Pres", "Press")
  expect report(sequence) == "40?"
}

test "spaces at the ends neither make the mark nor clear it" {
  var sequence = set_rows([(calf, 40)])
  (side, space) = (each(Side.all), each(" ", "\t", "\u{a0}"))
  retype(edit sequence, side, "{space}{text_on(sequence, side)}{space}")
  expect report(sequence) == "40"
  swap_in(edit sequence, side.other(), "while", "bit")
  retype(edit sequence, side, "{text_on(sequence, side)}{space}")
  expect report(sequence) == "40?"
  swap_in(edit sequence, side, "bit", "while")
  expect report(sequence) == "40"
}

test "a ruling that lapses as its neighbor is mistyped and mended leaves no mark" {
  var sequence = set_rows([("Press her left piriformis.", 30)])
  sequence.sentences[0].rule(:left, 0, :client)
  side = each(Side.all)
  swap_in(edit sequence, side, "piriformis", "piriformus")
  expect report(sequence) == "30?"
  swap_in(edit sequence, each(Side.all), "piriformus", "piriformis")
  expect report(sequence) == "30"
}

type Step = toggle_opening | toggle_ending | rule(is_second: Bool, ruling: Ruling) | keep | mirror
type Steps = List<(Step, Side)> where it.size <= 12

const opening = "With your left thumb, "

test "the mark is on just while some typing stands, through any rulings and sides" (steps: Steps) {
  var sequence = set_rows([("press her left calf along the left edge for a while", 40)])
  var has_opening = false, has_ending = false
  for (step, side) in steps {
    if not sequence.sentences[0].is_on(side) { continue }
    text = text_on(sequence, side)
    match step {
      :toggle_opening => {
        rest = text.cut_text(", ").1 else text
        retype(edit sequence, side, if has_opening { rest } else { opening + text })
        has_opening = not has_opening
      }
      :toggle_ending => {
        retype(
          edit sequence,
          side,
          if has_ending { text.trim_suffix(" longer") } else { "{text} longer" },
        )
        has_ending = not has_ending
      }
      :rule(is_second, ruling) =>
        sequence.sentences[0].rule(side, Int(has_opening) + Int(is_second), ruling)
      :keep => sequence.sentences[0].keep_to(side)
      :mirror => sequence.sentences[0].is_one_sided = false
    }

    expect report(sequence) == if has_opening or has_ending { "40?" } else { "40" }
  }
}

test "the first piece with words keeps the set time" {
  (ahead, after, answer) = each(
    ("\n", "", "- 40"),
    (" \n\n", "\n", "- 40 -"),
    ("", "\n", "40 -"),
    ("", " Rock her hip.", "40 -"),
    ("Kneel. ", "", "40? -"),
    ("\nKneel.\n", "", "- 40? -"),
  )
  var sequence = set_rows([(calf, 40)])
  side = each(Side.all)
  retype(edit sequence, side, "{ahead}{text_on(sequence, side)}{after}")
  expect report(sequence) == answer
}

test "a row that's emptied loses its set time, and can't be given one" {
  var sequence = set_rows([(calf, 40)])
  retype(edit sequence, each(Side.all), each("", " ", "\u{a0}"))
  expect report(sequence) == "-"
  sequence.sentences[0].set_lines(some([]))
  retype(edit sequence, :left, calf)
  expect report(sequence) == "-"
}

test "joined rows keep the lines of both, and only an empty row adds no mark" {
  hip = "Rock her left hip."
  (given, answer) = each(
    (set_rows([(calf, 40), (hip, 25)]), "40+25?"),
    (set_rows([(calf, 40), (hip, none)]), "40?"),
    (set_rows([(calf, none), (hip, 25)]), "25?"),
    (set_rows([(calf, none), (hip, none)]), "-"),
    (set_rows([(" ", none), (hip, 25)]), "25"),
    (set_rows([(calf, 40), (" ", none)]), "40"),
  )
  var sequence = given
  expect sequence.join_with_previous(1, each(Side.all)) is not none
  expect report(sequence) == answer
}

test "parting joined rows clears the mark only if the time is back with its own words" {
  (first, second, answer) =
    each((some(40), none, "40 -"), (none, some(25), "25? -"), (some(40), some(25), "40+25? -"))
  var sequence = set_rows([(calf, first), ("Rock her left hip.", second)])
  _ = sequence.join_with_previous(1, each(Side.all))
  swap_in(edit sequence, each(Side.all), ". ", ".\n")
  expect report(sequence) == answer
}

test "a row that's cut in two and joined again is marked" {
  var sequence = set_rows([(calf, 40)])
  swap_in(edit sequence, :left, " for", "\nfor")
  _ = sequence.join_with_previous(1, :left)
  expect text_on(sequence, :left) == calf and report(sequence) == "40?"
}

test "a file keeps set times and their marks" {
  var sequence = set_rows([(calf, 40), (calf, 3600), (calf, 1), (calf, 2), (calf, none)])
  swap_in(edit sequence, :right, "while", "bit")
  _ = sequence.join_with_previous(3, :left)
  sequence.sentences[3].id = 4
  script = Script { sequences: [sequence] }
  expect report(sequence) == "40? 3600 1+2? -"
  expect Script.from_file(json.encode(script)) == script
}

test "a file with a length outside the limits is refused" {
  file = json.encode(Script { sequences: [set_rows([(calf, 40)])] })
  expect Script.from_file(file.replace(":40", ":41")) is not none
  expect Script.from_file(file.replace(":40", each(":0", ":-5", ":3601", ":1.5", ":null"))) is none
}

test "typing the words back clears the mark, whichever copy has been turned round meanwhile" {
  text = each(
    "Make an anticlockwise turn of her left ankle for a while.",
    "Turn her left ankle Counter-Clockwise for a while.",
    "Circle her belly anticlockwise for a while.",
  )
  var sequence = set_rows([(text, 40)])
  side = each(Side.all)
  original = text_on(sequence, side)
  retype(edit sequence, each(Side.all), each("Go clockwise.", "Go anti-clockwise.", "Rest."))
  swap_in(edit sequence, each(Side.all), ".", "!")
  expect report(sequence) == "40?"
  retype(edit sequence, side, original)
  expect report(sequence) == "40"
}

test "a ruled word next to a direction is no difference, though the direction differs in each copy" {
  var sequence = set_rows([("Roll it left clockwise for a while.", 40)])
  sequence.sentences[0].rule(:left, 0, :client)
  side = each(Side.all)
  swap_in(edit sequence, side, "while", "bit")
  swap_in(edit sequence, side.other(), "bit", "while")
  expect report(sequence) == "40"
}
