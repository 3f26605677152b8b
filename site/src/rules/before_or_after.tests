import ./fixtures { spent }

test "what only comes before or after an instruction gets none of its time" {
  text = each(
    "Press her left calf for 20 seconds before stretching her hip.",
    "After warming her left foot, press her calf for 20 seconds.",
    "Before you move on, press her left calf for 20 seconds.",
  )
  expect spent([text]) == "near calf 20"
}

test "what comes before or after keeps a time of its own" {
  expect spent(["Press her calf for 20s before stretching her hip for 10s."])
    == "near calf 20, near hip 10"
  expect spent(["After holding her ankle for 20s, press her thigh."]) == "near foot 20"
  expect spent(["Press her calf for 10s after warming her foot, and her thigh for 20s."])
    == "near calf 10, near thigh 20"
  expect spent(["Wait before kneeling at her feet for 10s."]) == "uncounted 10"
}

test "a list stays with its before or after" {
  expect spent(["Warm your hands for 15s before touching her feet, her calves, and her thighs."])
    == "uncounted 15"
}

test "an instruction goes on past a before or an after" {
  text = each(
    "Press her calf, after warming her foot, for 20s.",
    "Press her calf for 10s before releasing, and repeat twice.",
    "Press her calf before her thigh for 20s.",
    "Press her calf as before for 20s.",
    "After that press her calf for 20s.",
    "Once her foot is warm, press her calf for 20s.",
    "Press for 20s just before her shin.",
    "Pause for 20s on her calf.",
  )
  expect spent([text]) == "near calf 20"
}

test "a hold goes on with what was worked, and not with what was said to come next" {
  expect spent(["Press her calf.", "Before stretching her hip, hold for 5s."]) == "near calf 5"
  expect spent(["Press her calf.", "After stretching her hip, hold for 5s."]) == "near hip 5"
  expect spent(["Press her calf before stretching her hip.", "Hold for 5s."]) == "near calf 5"
  expect spent(["Breathe out before stretching her hip.", "Hold for 5s."]) == "near hip 5"
}

// Timed instructions of each kind, and where their time belongs.
const timed: List<(Text, Text)> = [
  ("press her left calf for 20 seconds", "near calf 20"),
  ("knead her right calf and thigh for 21 seconds", "far calf 11, far thigh 10"),
  ("press just above her knee for 10 seconds, three times", "near knee 30"),
  ("warm your hands for 15 seconds", "uncounted 15"),
  ("wait 30 seconds", "uncounted 30"),
]

test "an instruction's time goes to the same place, whatever comes before or after it" {
  (instruction, answer) = timed[each(0..timed.size)]
  link = each("before", "after", "just before", "prior to", "once")
  doing = each("touching", "gently stretching", "you rock", "you begin to knead", "any work on")
  other = "{link} {doing} {each("her feet", "the left hip twice", "her neck, back and arms")}"
  if link == "once" and not doing.starts_with("you") { return }

  expect spent(["{instruction} {other}."]) == answer
  expect spent(["{instruction}, {other}."]) == answer
  expect spent(["{other}, {instruction}."]) == answer
  expect spent(["{other} {instruction}."]) == answer
}
