import ./fixtures { made_up_word, spent }

test "a hold goes on with what was being worked" {
  expect spent(["Stretch her right hip and hold for 15 seconds."]) == "far hip 15"
  expect spent(["Stretch her left hip.", "Hold the stretch for three breaths."]) == "near hip 15"
  expect spent(["Stretch her left hip.", "Hold with your left hand for 15s."]) == "near hip 15"
  expect spent(["Stretch her left hip.", "15 seconds."]) == "near hip 15"
  expect spent(["Hold for 15 seconds."]) == "uncounted 15"
  expect spent(["Stretch her hip.", "Shake your hands.", "Continue for 15s."]) == "uncounted 15"
}

test "time on the oil or the wall isn't the client's" {
  expect spent(["Press her left calf.", "Warm up the oil for 30 seconds."]) == "uncounted 30"
  expect spent(["Press her left calf.", "Lean against the wall for 30 seconds."]) == "uncounted 30"
}

// No list of the things in a room can be complete, so the thing is made up.
test "time that's spent on anything else never goes to the last part" (letters: List<u8>) {
  thing = made_up_word(letters)
  for verb in ["Warm", "Lean", "Press firmly", "Walk slowly"] {
    for way in ["", " up", " out", " on", " down on", " back against", " around", " over to"] {
      for object in ["the {thing}", "a {thing}", "her {thing}", "the edge of the {thing}s"] {
        text = "{verb}{way} {object} for 9s."
        expect (text, spent(["Press her calf.", text])) == (text, "uncounted 9")
      }

      // The work does go on in the same words, if they point back to it.
      for object in ["it", "the inner line", "that point", "the tender spot"] {
        text = "{verb}{way} {object} for 9s."
        expect (text, spent(["Press her calf.", text])) == (text, "near calf 9")
      }
    }
  }
}

test "a warm-up or a rest isn't work, and a hold still is, however it's timed" {
  idle =
    each("Warm up for 9s.", "Press again with 9 seconds rest.", "Repeat with a 9-second pause.")
  expect spent(["Press her calf.", idle]) == "uncounted 9"
  work = each(
    "Hold on the exhale",
    "Press into the mat",
    "Press in a circle",
    "Hold against your knee",
    "Work up and down",
    "Hold at the top",
  )
  expect spent(["Press her calf.", "{work} for 9s."]) == "near calf 9"
  expect spent(["Press her calf.", "Hold up to a minute."]) == "near calf 60"
}

test "a bare word after a verb may be a thing, unless it's known or a way has come first" {
  (step, answer) = each(
    ("Warm towels", "uncounted 9"),
    ("Warm up towels", "uncounted 9"),
    ("Warm up there", "near calf 9"),
    ("Press down hard", "near calf 9"),
    ("Hold forearm pressure", "near calf 9"),
  )
  expect spent(["Press her calf.", "{step} for 9s."]) == answer
}

test "pressing down to the mat goes on with the last part" {
  expect spent(["Bend her left knee.", "Press down to the mat for 20 seconds."]) == "near knee 20"
  expect spent(["Bend her left knee.", "Lean against the wall for 20 seconds."]) == "uncounted 20"
}

test "“to the mat” and “to the floor” make no difference to where a step's time goes" {
  step = each("Press", "Push", "Lean", "Sink slowly", "Lower it", "Kneel")
    + each("", " down", " gently down")
  (way, rest) = (each("mat", "floor"), each("", " with your palms", " against the wall", " again"))
  text = "{step} to the {way}{rest} for 9s."
  expect (text, spent(["Bend her knee.", text]))
    == (text, spent(["Bend her knee.", "{step}{rest} for 9s."]))
  expect spent(["Bend her knee.", "Walk over to the {way} cushion for 9s."]) == "uncounted 9"
}

test "everyday work keeps its time, near words that could take it away" {
  text = each(
    "Rock her calf for 9s, left and right.",
    "Press her calf with your thumbs, right and left, for 9s.",
    "Sit on your right, warm left calf for 9s.",
    "Never rush the work on her left calf for 9s.",
    "Work across the fibres for 9s.",
    "Repeat one last time for 9s.",
    "Press on the same side for 9s.",
  )
  expect spent(["Press her calf.", text]) == "near calf 9"
  expect spent(["Press her calf.", "Walk around to the other side for 9s."]) == "uncounted 9"
}
