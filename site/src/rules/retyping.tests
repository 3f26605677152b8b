fn sentences(text: Str) -> List<Text> {
  split(Wording { text }).map(excerpt => copy excerpt.wording.text)
}

test "text is split at the ends of sentences and of lines" {
  expect sentences("Press. Hold!  Is it “good?” Rest")
    == ["Press.", "Hold!", "Is it “good?”", "Rest"]
  expect sentences("Press\r\n\n  hold\n") == ["Press", "hold", ""]
  expect sentences("\nPress") == ["", "Press"]
}

test "one sentence is left exactly as it was typed" {
  text = each(
    "",
    " Press  here. ",
    "2. Press for 1.5 min. or so",
    "Work a line, e.g. Sen Sumana, on L. Leg",
  )
  expect sentences(text) == [text]
}

test "splitting loses no word" (words: List<Text>, ends: List<Bool>) {
  text = List
    .filled_by(words.size, i => words[i] + if ends.get(i) == true { ". A" } else { "\n" })
    .join("")
  expect unicode.words(sentences(text).join(" ")) == unicode.words(text)
}

test "rulings follow their words through a split and a join" {
  whole = Wording { text: "The left one. The right one.", rulings: [:student, :not_a_side] }
  excerpts = split(whole)
  expect excerpts.map(excerpt => copy excerpt.wording.rulings) == [[:student], [:not_a_side]]
  expect excerpts[1].start == 14
  expect joined(excerpts[0].wording, excerpts[1].wording) == whole
}

test "a ruling lasts until its word or a neighbor is changed" {
  before = Wording { text: "Now take the right one gently.", rulings: [:client] }
  expect retyped(before, "Now take the right one firmly.").rulings == [:client]
  expect retyped(before, "With your left hand take the right one gently.").rulings
    == [:unruled, :client]
  expect retyped(before, "Now take the right pressure gently.").rulings == [:unruled]
  expect retyped(before, "Now take it gently.").rulings == []
}

test "a ruling on the last word outlasts the end of its sentence" {
  before = Wording { text: "Roll her head right", rulings: [:client] }
  ending = each(".", ". ", ".\n", "\n", ". Then")
  expect retyped(before, before.text + ending).rulings == [:client]
}

const gaps: List<Text> = [" ", "\u{a0}", "\u{202f}", "\u{2007}", " \u{a0}", "\u{a0} ", "\n"]

const wrappers: List<(Text, Text)> = [
  ("", ""), ("(", ")"), ("[", "]"), ("\"", "\""), ("'", "'"), ("“", "”"), ("‘", "’"), ("«", "»"),
  ("(“", "”)"),
]

test "each pasted sentence gets a row, whatever parts or encloses them" (
  picks: List<(u8, u8, u8)>,
) {
  var text = "Begin.", rows: List<Text> = ["Begin."]
  for (gap, wrapper, kind) in picks {
    (open, close) = wrappers[wrapper % wrappers.size]
    row = "{open}{["Rock her hip.", "Ready?", "Étirez !"][kind % 3]}{close}"
    text.add("{gaps[gap % gaps.size]}{row}")
    rows.push(row)
  }

  expect sentences(text) == rows
}

test "no kind of space or bracket splits a single sentence" {
  text = each(
    "Hold for 30 sec. (about six breaths)",
    "Ask “Is it good?” and wait.",
    "2. (Gently) press",
    "Work a line (e.g. “Sen Sumana”) on L. Leg",
    "Ask Dr. Lek.",
  ).replace(" ", each(" ", "\u{a0}"))
  expect sentences(text) == [text]
}

test "the other copy keeps its spelling of a direction through edits" {
  image = Wording { text: "Make an anticlockwise turn, then go counter-clockwise." }.mirrored()
  (from, to, answer) = each(
    ("turn", "circle", "Make an anticlockwise circle, then go counter-clockwise."),
    ("Make a", "Begin the", "Begin the anticlockwise turn, then go counter-clockwise."),
    ("Make a", "A", "An anticlockwise turn, then go counter-clockwise."),
    ("Make a", "Make a slow", "Make a slow anticlockwise turn, then go counter-clockwise."),
    ("Make a clockwise turn, then", "Now", "Now go counter-clockwise."),
    (", then go clockwise", "", "Make an anticlockwise turn."),
    (
      "then",
      "then clockwise,",
      "Make an anticlockwise turn, then counterclockwise, go counter-clockwise.",
    ),
    ("a clockwise", "a counterclockwise", "Make a clockwise turn, then go counter-clockwise."),
    ("go clockwise", "go CLOCKWISE", "Make an anticlockwise turn, then go COUNTERCLOCKWISE."),
  )
  expect retyped(image, image.text.replace(from, to)).mirrored().text == answer
}

test "a spelling outlasts a word that runs into its direction, or a change that's taken back" {
  var words = Wording { text: "Make an anticlockwise turn." }.mirrored()
  slip = each("a slowclockwise turn", "a clockwiseturn", "a counterclockwise turn", "a Clockwise")
  words = retyped(retyped(words, "Make {slip}."), "Make a clockwise turn.")
  expect words.mirrored().text == "Make an anticlockwise turn."
}

test "a direction that's deleted and typed afresh has the usual mirror" {
  image = Wording { text: "Go anticlockwise." }.mirrored()
  expect retyped(retyped(image, "Go ."), "Go clockwise.").mirrored().text == "Go counterclockwise."
}

test "an “an” goes with its direction, even if it's typed again as “a” in the other copy" {
  image = Wording { text: "Make the anticlockwise turn." }.mirrored()
  expect retyped(image, "Make a clockwise turn.").mirrored().text == "Make an anticlockwise turn."
}

test "spellings follow their directions through a ruling, a split and a join" {
  texts: List<Text> = ["Go anticlockwise.", "Rest.", "Take the left one counter-clockwise."]
  image = ruled(Wording { text: texts.join(" ") }.mirrored(), 0, :not_a_side)
  excerpts = split(image).map(excerpt => copy excerpt.wording)
  expect excerpts.map(it => it.mirrored().text) == texts
  expect joined(Wording { text: "Go clockwise." }, joined(excerpts[2], excerpts[0])).mirrored().text
    == "Go counterclockwise. {texts[2]} {texts[0]}"
}
