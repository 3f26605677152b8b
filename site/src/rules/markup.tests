import ./fixtures { made_up_word, mirror }

fn meanings(text: Str) -> List<Meaning> { notes(Wording { text }).map(note => note.meaning) }

fn inked(text: Str, ink: Ink) -> Text {
  spans(Wording { text }).filter(span => span.ink == ink).map(span => span.text).join("")
}

test "each left and right is explained" {
  expect meanings("Put your right hand on her left knee and turn left.")
    == [:student, :client, :unowned]
  expect meanings("Press her neck on the left.") == [:client]
  expect meanings("Kneel at her left side, on your right.") == [:client, :student]
  expect meanings("With time left, find the right depth right there.")
    == [:kept(:remaining), :kept(:correct), :kept(:other)]
}

test "a word that plainly isn't a side raises no question" {
  (text, why) = each(
    ("Do it the right way.", Kept.correct),
    ("Get it right.", :correct),
    ("Ask if that feels right.", :correct),
    ("Bend the knee to a right angle.", :other),
    ("Make an L shape.", :other),
  )
  expect meanings(text) == [:kept(why)]
}

test "a word that could be a side is asked about" {
  text = each(
    "Take the left one.",
    "Follow the right line.",
    "Roll her head right.",
    "Shift your weight left to reach.",
    "Learn the right hand position.",
    "Hold 10 seconds left leg.",
    "Find the left position.",
    "Find the right shoulder blade position.",
    "Give her the right head and neck support.",
    "Let the right neck support do the work.",
    "Teach the right hand holds.",
    "Use the right hip stretching technique.",
    "With the right neck support her head stays level.",
  )
  expect meanings(text) == [:kept(:unsure)]
}

// No list of nouns can be complete, so most of these words are made up.
test "a word that the page doesn't know, after “the right” and a part, is never guessed at" (
  letters: List<u8>,
) {
  made_up = made_up_word(letters)
  for word in [made_up, "{made_up}s", "{made_up}ing", "support", "rest", "cradles", "หมอน"] {
    for part in ["neck", "finger", "upper arm", "lower back", "shoulder blade", "feet"] {
      for side in ["right", "left"] {
        text = "Give her the {side} {part} {word} for her size."
        expect mirror(text) == text and meanings(text) == [:kept(:unsure)]

        // A ruling comes first, and so does "her" or "your".
        ruled = Wording { text, rulings: [:client] }
        expect ruled.mirrored().text != text
        expect meanings("Press her {side} {part} {word}.") == [:client]
        expect meanings("Use your {side} {part} {word}.") == [:student]
      }
    }
  }
}

test "everyday instructions are swapped without a question" {
  text = each(
    "Palm the left thigh slowly.",
    "Rotate the left ankle five times.",
    "Pull the left arm back.",
    "Turn the left foot outward.",
    "Keep the left knee bent.",
    "Press the left shoulder blade for 30 seconds.",
    "Stretch the left hip flexor.",
    "Work the left leg lines again.",
    "Lift the left foot and lean back.",
    "Let the left arm rest.",
    "Keep the left leg supported.",
    "Press the left calf using your thumb.",
    "Palm the left thigh working upward.",
    "Make sure the left hip stays down.",
    "Give the left leg a shake.",
    "Rock the left leg side to side.",
    "Press the left calf 30s x3.",
  )
  expect mirror(text) == text.replace("left", "right")
  expect meanings(text) == [:client]
}

test "a ruling on one word says nothing of another that's joined to it" {
  found = notes(Wording { text: "left’left", rulings: [:student] })
  expect found[0].meaning == :student and found[1].meaning is :kept(_)
}

test "phrases are colored by whose they are" {
  text = "With your right hand, press the sole of her left foot for half a minute."
  expect inked(text, :student) == "your right hand"
  expect inked(text, :client) == "the sole of her left foot"
  expect inked(text, :time) == "half a minute"
}

test "the colors show as swapped just the words that the mirror swaps" (
  picks: List<(u8, u8)>,
  rulings: List<Ruling>,
) {
  words = "left Right L the her your to leg hand of and press 10 s one clockwise Anti counterclockwise belly".words()
    .list()
  gaps = [" ", " ", " ", ", ", "-", "’", "."]
  original = Wording {
    text: picks.map(it => "{words[it.0 % words.size]}{gaps[it.1 % 7]}").join(""),
    rulings,
  }

  (here, there) = (spans(original), spans(original.mirrored()))
  for i, span in here { expect span.is_swapped == (span.text != there[i].text) }
}

test "a direction is shaded or dotted as a whole, and is never a word to rule on" {
  word = each("clockwise", "Counter-clockwise", "anti clockwise")
  (turned, kept) = ("Circle her knee {word}.", "Circle her navel {word}.")
  expect spans(Wording { text: turned }).filter(it => it.is_swapped).map(it => it.text) == [word]
  expect not spans(Wording { text: kept }).any(it => it.is_swapped)
  expect inked(turned, :kept) == "" and inked(kept, :kept) == word
  expect meanings(turned).is_empty() and meanings(kept).is_empty()
}

test "a side that isn't swapped is asked about" {
  expect meanings("Cross her left over her right.") == [:kept(:unsure), :client]
  expect meanings("Press two fingers left of her navel for 30 seconds.") == [:kept(:unsure)]
}

test "a word that's used as a side is swapped or asked about, and never just kept" {
  side = each(sides.Side.all)
  (word, initial) = (side.name, side.title.first_bytes(1))
  lead = each("two fingers", "one inch", "just", "about", "the next is", "for 10 seconds")
  longer = each("ward", "wards", "most", "hand")
  text = match each(0..5) {
    0 => "With {each("her", "your", "the client’s")} {each(word, initial)} "
      + each("over hers", "off the mat", "grip her ankle", "touch it", "place it", "trap")
    1 => "Press {lead} {word} {each("of her navel", "of the spine", "inner thigh", "side")}"
    2 => "{each("Take two steps", "Move a little further", "Slide three inches")} {word}."
    3 => "Press her neck {each("on the {initial}", "({initial})", "{initial} 30s")}"
    else => "Sweep " + each(word + longer, side.title + longer, (word + longer).upper_ascii())
  }

  expect (text, meanings(text).map(it => it is :kept(:correct | :remaining | :other)))
    == (text, [false])
}

test "the student's hand stays the student's, between a part and the limb that names its side" {
  words = Wording { text: "Press the sole with your left thumb on her right foot." }
  expect notes(words).map(it => it.meaning) == [:student, :client]
}
