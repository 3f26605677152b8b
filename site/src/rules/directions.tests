import ./mentions { Mention }
import ./reading { Reading }
import ./sides { Side }
import ./timing { Timing, time_sentence }
import ./wording { Ruling, Wording }

fn mirror(text: Str) -> Text { Wording { text }.mirrored().text }

test "a direction is reversed, with its capitals and its article, and comes back as it was" {
  (text, image) = each(
    ("Go clockwise.", "Go counterclockwise."),
    ("Go counterclockwise.", "Go clockwise."),
    ("Go counter-clockwise.", "Go clockwise."),
    ("Go anticlockwise.", "Go clockwise."),
    ("Go anti-clockwise.", "Go clockwise."),
    ("Go counter clockwise or anti\u{2011}clockwise.", "Go clockwise or clockwise."),
    ("Clockwise, then Anti-Clockwise.", "Counterclockwise, then Clockwise."),
    ("CLOCKWISE, then COUNTER-CLOCKWISE.", "COUNTERCLOCKWISE, then CLOCKWISE."),
    ("ANTIclockwise, then anti-CLOCKWISE.", "Clockwise, then clockwise."),
    ("clockwise-counterclockwise", "counterclockwise-clockwise"),
    ("Make a clockwise circle.", "Make a counterclockwise circle."),
    ("Make an anticlockwise circle.", "Make a clockwise circle."),
    ("An anti-clockwise turn of an ankle", "A clockwise turn of an ankle"),
    ("AN ANTICLOCKWISE TURN", "A CLOCKWISE TURN"),
    ("Make an\u{a0}“anticlockwise” circle.", "Make a\u{a0}“clockwise” circle."),
    ("an counterclockwise, a anticlockwise", "a clockwise, a clockwise"),
    ("Ask An, anticlockwise or not.", "Ask An, clockwise or not."),
    ("Wipe the counter, clockwise.", "Wipe the counter, counterclockwise."),
    ("Turn the left ankle anti-clockwise.", "Turn the right ankle clockwise."),
  )
  expect mirror(text) == image
  expect Wording { text }.mirrored().mirrored().text == text
}

test "only a whole direction is reversed" {
  text = each("Use counter-pressure.", "Watch the clock.", "anti-counterclockwise", "clockwisest")
  expect mirror(text) == text
}

test "nothing is reversed in a sentence about her belly, though its sides are swapped" {
  text = "Make an anti-clockwise turn of her left hip, then circle her belly Clockwise."
  expect mirror(text) == text.replace("left", "right")
}

test "a counterpart from a file that was edited by hand can't keep a direction" {
  counterparts: List<Direction> = [
    Direction { word: each("Clockwise", "belly", ""), article: "the" },
  ]
  expect Wording { text: "a clockwise turn", counterparts }.mirrored().text
    == "a counterclockwise turn"
}

const jumble: List<Text> = [
  "clockwise", "CLOCKWISE", "counterclockwise", "Anticlockwise", "anti", "Counter", "a", "an", "AN",
  "her", "your", "left", "right", "belly", "ankle", "on", "she", "of", "circle", "10", "s",
]

test "jumbled directions come back as they were, and both copies read alike" (
  picks: List<(u8, u8)>,
  rulings: List<Ruling>,
) {
  gaps = [" ", " ", " ", "-", "-", ", ", "’", ""]
  text = picks.map(it => "{jumble[it.0 % jumble.size]}{gaps[it.1 % gaps.size]}").join("")
  words = Wording { text, rulings }
  expect words.mirrored().mirrored().text == text
  expect Reading(words.mirrored(), :right) == Reading(words, :left)
}

// Each spelling and its mirror, as the rules give them.
const turns: List<(Text, Text)> = [
  ("a clockwise", "a counterclockwise"),
  ("a counterclockwise", "a clockwise"),
  ("a counter-clockwise", "a clockwise"),
  ("an anticlockwise", "a clockwise"),
  ("an Anti-clockwise", "a Clockwise"),
  ("A CLOCKWISE", "A COUNTERCLOCKWISE"),
]

// Each step, and whether it's about her belly.
const steps: List<(Text, Bool)> = [
  ("give her left ankle # turn for 20 seconds", false),
  ("with the client on her stomach, give the left hip # turn", false),
  ("move from your belly in # circle", false),
  ("rub the belly of her left calf in # circle for 5 seconds", false),
  ("hold for 10 seconds after # turn", false),
  ("rub her abdomen in # circle for 1 minute", true),
  ("make # circle below her navel with your left hand", true),
]

type Picks = List<(u8, u8)> where it.size <= 4

test "drawn sentences are mirrored as a plain model says, and no time moves" (picks: Picks) {
  is_belly = picks.any(it => steps[it.0 % steps.size].1)
  var written = List<Text>(), due = List<Text>(), unturned = List<Text>()
  for (step, turn) in picks {
    (form, (here, there)) = (steps[step % steps.size].0, turns[turn % turns.size])
    written.push(form.replace("#", here))
    due.push(form.replace("left", "right").replace("#", if is_belly { here } else { there }))
    unturned.push(form.replace("#", "a clockwise"))
  }

  words = Wording { text: written.join(", then ") }
  expect words.mirrored().text == due.join(", then ")
  timing = timing_of(words, :left)
  expect timing == timing_of(words.mirrored(), :right)
    and timing == timing_of(Wording { text: unturned.join(", then ") }, :left)
  expect is_belly or not timing.credits.any(it => it.place.area == :belly)
}

fn timing_of(words: Wording, side: Side) -> Timing {
  var focus = List<Mention>()
  time_sentence(Reading(words, side), edit focus)
}
