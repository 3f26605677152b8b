import ./fixtures { mirror }

fn mirrors(a: Str, b: Str) -> Bool { mirror(a) == b and mirror(b) == a }

test "the client's limbs and the student's hands both change sides" {
  expect mirrors(
    "With your right hand, press her left inner thigh.",
    "With your left hand, press her right inner thigh.",
  )
  expect mirrors("Left palm on RIGHT knee.", "Right palm on LEFT knee.")
  expect mirrors("Press L calf; lift R. foot", "Press R calf; lift R. foot")
  expect mirrors("Kneel on the client’s left-hand side", "Kneel on the client’s right-hand side")
  expect mirrors("Gently press left calf", "Gently press right calf")
  expect mirrors("The left hand holds it", "The right hand holds it")
  expect mirrors("With the left hand press the calf", "With the right hand press the calf")
  expect mirrors("Stretch the L hip rotators", "Stretch the R hip rotators")
  expect mirrors("Knead the inner left thigh", "Knead the inner right thigh")
}

test "a direction changes sides" {
  expect mirrors("Kneel on her left.", "Kneel on her right.")
  expect mirrors("Lean to the left, then the right.", "Lean to the right, then the left.")
  expect mirrors("Cross her left leg over her right.", "Cross her right leg over her left.")
  expect mirrors("Rock her hips left to right.", "Rock her hips right to left.")
  expect mirrors("Rock her hips left to right now.", "Rock her hips right to left now.")
  expect mirrors("Press her left and right hips.", "Press her right and left hips.")
  expect mirrors("Now turn left and sweep leftward.", "Now turn right and sweep rightward.")
}

test "a side is swapped beside a word that only looks like one" {
  expect mirrors(
    "With 10 seconds left, find the right pressure right above her left knee.",
    "With 10 seconds left, find the right pressure right above her right knee.",
  )
  expect mirrors("Is any oil left on the left leg?", "Is any oil left on the right leg?")
}

test "“right” meaning correct is never swapped" {
  text = each(
    "Find the right pressure.",
    "Use the right amount of weight.",
    "Ask if that feels right.",
    "That's right, hands stay soft.",
    "Right, now the feet.",
    "Get it right and move on.",
    "Get each step right.",
    "Sink to the right depth.",
    "Sink to the right, comfortable depth.",
    "Learn the right hand position.",
    "Use the right thumb pressure.",
    "You are on the right track.",
    "Get off on the right foot.",
    "Take the right leg and not the wrong one.",
    "When the pressure's right palm the thigh.",
    "If it feels right hands can rest.",
    "Check that you're in the right.",
    "Treat her right.",
    "Choose the right finger for the job.",
    "Is this the right side to start on?",
    "Check that you have the right leg.",
    "Make sure you are on the right leg.",
    "It is her right to stop.",
    "Keep the knee at a right angle.",
    "Press right above the knee, right away.",
    "Lean right back.",
    "Bring her right back to the mat.",
    "Lower her right back down.",
    "Give her the right lower back support.",
    "Sit upright under a bright light.",
  )
  expect mirror(text) == text
}

test "“left” meaning remaining is never swapped" {
  text = each(
    "If there is time left, repeat.",
    "With 10 seconds left palm the thigh.",
    "If you have oil left thumb along the line.",
    "Use the time left hand over hand.",
    "There is one leg left.",
    "There is one step left.",
    "With one turn left, slow down.",
    "No tension should be left in the calf.",
    "She is covered and left face down.",
    "Pick up where you left off.",
    "Use what's left of the balm.",
    "Wipe off the left-over oil and any leftovers.",
    "Once you have left her side, wait.",
    "Make an L shape at L4.",
  )
  expect mirror(text) == text
}

test "the teacher's ruling comes before the page's own reading" {
  text = "Take the left one with your right hand."
  expect mirror(text) == "Take the left one with your left hand."
  ruled = Wording { text, rulings: [:client, :not_a_side] }
  expect ruled.mirrored().text == "Take the right one with your right hand."
}

const word_pool: List<Text> = [
  "left", "right", "Left", "RIGHT", "L", "R", "rIght", "rightward", "the", "her", "your", "to",
  "and", "leg", "hand", "back", "pressure", "turn", "on", ",", "-", "’s", "10", "ซ้าย", " ",
]

test "mirroring twice gives back the words" (picks: List<(u8, Bool)>, rulings: List<Ruling>) {
  words = picks.map(((pick, is_spaced)) => word_pool[pick % 25] + if is_spaced { " " } else { "" })
  wording = Wording { text: words.join(""), rulings }
  expect wording.mirrored().mirrored() == wording
}

// A mirror that swapped nothing would keep every rule above.
test "a side between “her” or “your” and a part is swapped, wherever the phrase stands" {
  part = each("foot", "lower leg", "inner thigh", "palm", "neck", "lower back", "upper back")
  (whose, after) = (each("her", "his", "your", "the client’s"), each("", " down", " position"))
  before = each("", "Press ", "Make sure you have ", "With time left, choose ")
  expect mirrors("{before}{whose} left {part}{after}.", "{before}{whose} right {part}{after}.")
}

test "the correct leg is still the correct one if the sentence goes on" {
  text = "Make sure you are on the right leg before you start."
  expect mirror(text) == text
}

test "a word that means correct or remaining is kept, however its sentence begins and ends" {
  check =
    each("make sure", "be sure", "check that", "check", "ensure", "confirm that", "ask whether")
  choice = each("choose", "pick", "select", "find", "locate", "practice choosing", "try finding")
  part = each("leg", "shoulder point", "inner thigh line")
  for phrase in [
    "{check} you are on the right {part}",
    "{check} you’re working the right {part}",
    "{choice} the right {part}",
    "lay the mat the right side up",
    "stay on the right side of her pain threshold",
    "attend to her right of refusal",
    "sink to the right, firm and steady pressure",
    "sink to the right (not too deep) depth",
    "go on with one foot left and right now",
    "make an L hand shape",
  ] {
    for opening in ["", "First, ", "Kneel and "] {
      for ending in [".", " before you start.", " for this.", " each time, then rest."] {
        text = "{opening}{phrase}{ending}"
        expect mirror(text) == text
      }
    }
  }
}
