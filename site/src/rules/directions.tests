import ./fixtures { mirror, timings }
import ./reading { Reading }
import ./timing { Timing }
import ./wording { Ruling, Wording }

test "a direction is reversed, with its capitals and its article, and comes back as it was" {
  (text, image) = each(
    ("Go clockwise.", "Go counterclockwise."),
    ("Go counterclockwise.", "Go clockwise."),
    ("Go counter-clockwise.", "Go clockwise."),
    ("Go anticlockwise.", "Go clockwise."),
    ("Go anti-clockwise.", "Go clockwise."),
    ("Go counter clockwise or anti\u{2011}clockwise.", "Go clockwise or clockwise."),
    ("Clockwise, then Anti-Clockwise.", "Counterclockwise, then Clockwise."),
    ("CLOCKWISE, then COUNTER-CLOCKWISE.", "COUNTERCLOCKWISE, then CLOCKWISE."),
    ("ANTIclockwise, then anti-CLOCKWISE.", "Clockwise, then clockwise."),
    ("clockwise-counterclockwise", "counterclockwise-clockwise"),
    ("Make a clockwise circle.", "Make a counterclockwise circle."),
    ("Make an anticlockwise circle.", "Make a clockwise circle."),
    ("An anti-clockwise turn of an ankle", "A clockwise turn of an ankle"),
    ("AN ANTICLOCKWISE TURN", "A CLOCKWISE TURN"),
    ("Make an\u{a0}“anticlockwise” circle.", "Make a\u{a0}“clockwise” circle."),
    ("an counterclockwise, a anticlockwise", "a clockwise, a clockwise"),
    ("Ask An, anticlockwise or not.", "Ask An, clockwise or not."),
    ("Wipe the counter, clockwise.", "Wipe the counter, counterclockwise."),
    ("Turn the left ankle anti-clockwise.", "Turn the right ankle clockwise."),
  )
  expect mirror(text) == image
  expect Wording { text }.mirrored().mirrored().text == text
}

test "only a whole direction is reversed" {
  text = each("Use counter-pressure.", "Watch the clock.", "anti-counterclockwise", "clockwisest")
  expect mirror(text) == text
}

test "nothing is reversed in a sentence about her belly, though its sides are swapped" {
  text = "Make an anti-clockwise turn of her left hip, then circle her belly Clockwise."
  expect mirror(text) == text.replace("left", "right")
}

test "a counterpart from a file that was edited by hand can't keep a direction" {
  counterparts: List<Direction> = [
    Direction { word: each("Clockwise", "belly", ""), article: "the" },
  ]
  expect Wording { text: "a clockwise turn", counterparts }.mirrored().text
    == "a counterclockwise turn"
}

const jumble: List<Text> = [
  "clockwise", "CLOCKWISE", "counterclockwise", "Anticlockwise", "anti", "Counter", "a", "an", "AN",
  "her", "your", "left", "right", "belly", "ankle", "on", "she", "of", "circle", "10", "s",
]

test "jumbled directions come back as they were, and both copies read alike" (
  picks: List<(u8, u8)>,
  rulings: List<Ruling>,
) {
  gaps = [" ", " ", " ", "-", "-", ", ", "’", ""]
  text = picks.map(it => "{jumble[it.0 % jumble.size]}{gaps[it.1 % gaps.size]}").join("")
  words = Wording { text, rulings }
  expect words.mirrored().mirrored().text == text
  expect Reading(words.mirrored(), :right) == Reading(words, :left)
}

// Each spelling and its mirror, as the rules give them.
const spellings: List<(Text, Text)> = [
  ("a clockwise", "a counterclockwise"),
  ("a counterclockwise", "a clockwise"),
  ("a counter-clockwise", "a clockwise"),
  ("an anticlockwise", "a clockwise"),
  ("an Anti-clockwise", "a Clockwise"),
  ("A CLOCKWISE", "A COUNTERCLOCKWISE"),
]

// Each step, and whether it's about her belly.
const steps: List<(Text, Bool)> = [
  ("give her left ankle # turn for 20 seconds", false),
  ("with the client on her stomach, give the left hip # turn", false),
  ("move from your belly in # circle", false),
  ("rub the belly of her left calf in # circle for 5 seconds", false),
  ("hold for 10 seconds after # turn", false),
  ("rub her abdomen in # circle for 1 minute", true),
  ("make # circle below her navel with your left hand", true),
]

type Picks = List<(u8, u8)> where it.size <= 4

test "drawn sentences are mirrored as a plain model says, and no time moves" (picks: Picks) {
  is_belly = picks.any(it => steps[it.0 % steps.size].1)
  var written = List<Text>(), due = List<Text>(), unturned = List<Text>()
  for (step, spelling) in picks {
    (form, (here, there)) = (steps[step % steps.size].0, spellings[spelling % spellings.size])
    written.push(form.replace("#", here))
    due.push(form.replace("left", "right").replace("#", if is_belly { here } else { there }))
    unturned.push(form.replace("#", "a clockwise"))
  }

  text = written.join(", then ")
  expect mirror(text) == due.join(", then ")
  timing = timings([text])[0]
  expect timing == timings([mirror(text)], side: :right)[0]
    and timing == timings([unturned.join(", then ")])[0]
  expect is_belly or not timing.credits.any(it => it.place.area == :belly)
}

// Each "#" stands for a word that says how the work is done.
const phrases: List<Text> = [
  "#",
  "#",
  "rotate #",
  "and circle #",
  ", then #",
  "rub her back",
  "take her right ankle",
  "her calf",
  "place your hand on her belly",
  "hold",
  "repeat",
  "before",
  "turning",
  "she lies",
  "on her back",
  "on the left",
  "on the right side",
  "the other side",
  "in a # circle",
  "and",
  ",",
  "for 10s",
  "for 20 seconds",
  "3 times",
  "each",
]

type Phrases = List<u8> where it.size <= 12

fn timed_after_a_knee(text: Str) -> List<Timing> {
  timings(["Bend her left knee.", text, "Hold for 5s."])
}

test "any sentence is timed as if its directions said “slowly”, and so is a later hold" (
  picks: Phrases,
  spelling: u8,
) {
  direction = ["clockwise", "Counterclockwise", "anti-clockwise"][spelling % 3]
  text = picks.map(it => phrases[it % phrases.size]).join(" ")
  expect (text, timed_after_a_knee(text.replace("#", direction)))
    == (text, timed_after_a_knee(text.replace("#", "slowly")))
}

test "a step that's only a direction and a time is timed as a hold is" {
  lead = each("", "Now ", "Then ", "And then ", "Then gently ")
  time = each("20 seconds", "a minute", "1:30", "1 minute 30 seconds", "20-30s", "5s, three times")
  for step in ["# for {time}", "#: {time}", "{time} #", "for {time}, #", "# again for {time}"] {
    text = "{lead}{step.replace("#", "counterclockwise")}."
    expect (text, timed_after_a_knee(text)) == (text, timed_after_a_knee("Hold for {time}."))
  }
}

test "a direction doesn't make work of a step that has something else in it" {
  text = each("Stir the oil clockwise", "Clockwise stirring", "Kneel clockwise", "Wait clockwise")
  expect timed_after_a_knee("{text} for 20s.")[1] == Timing { uncounted: 20 }
}

test "a hold on a breath goes on with the work, and holding one's breath doesn't" {
  breath = each("exhalation", "inhalation", "next exhalation", "out-breath")
  expect timed_after_a_knee("Hold on {each("the", "her", "each")} {breath} for 20s.")
    == timed_after_a_knee("Hold for 20s.")
  expect timed_after_a_knee("Hold your {breath} for 20s.")[1] == Timing { uncounted: 20 }
}

test "the other way round of something that isn't work on her isn't work either" {
  first = each("Rotate your wrists", "Swing your arms", "Stir the oil")
  text = "{first} clockwise for 5s, then counterclockwise for 5s, then clockwise for 5s."
  expect timed_after_a_knee(text)[1] == Timing { uncounted: 15 }
}

test "the work goes on the other way after a pause" {
  pause = each("pause briefly for 3s", "wait 3s for the joint to settle")
  text = "Rotate it for 5s, {pause}, then counterclockwise for 5s."
  expect timed_after_a_knee(text)[1].uncounted == 3
}

test "a direction doesn't part the work from its side, in a phrase or after “then her right”" {
  how = each("in a clockwise direction", "in clockwise circles", "in an anticlockwise motion")
  expect timed_after_a_knee("Rub her back {how} on the left side for 20s.")
    == timed_after_a_knee("Rub her back on the left side for 20s.")
  expect timed_after_a_knee(
    "Rub her left hip clockwise, then her right anticlockwise, for 9s each."
  ) == timed_after_a_knee("Rub her left hip, then her right, for 9s each.")
}
