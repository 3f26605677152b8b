import ./fixtures { spent }

test "the student's stance takes none of the time" {
  text = "Keep the back straight and the arms locked as you press her left thigh for 30 seconds."
  expect spent([text]) == "near thigh 30"
}

// Ways to say how a body is held, which can come ahead of an instruction or after it.
fn posture() -> Text {
  whose = each("the ", "your ", "her ", "")
  each(
    "{whose}arms locked",
    "{whose}back straight and {whose}arms locked",
    "{whose}back straight, {whose}shoulders relaxed and {whose}elbows soft",
    "your back straight and {whose}knees bent",
    "her leg straight and {whose}foot flexed",
    "{whose}neck and shoulders loose",
  )
}

test "saying how a body is held changes no time, now or later" {
  (held, work) = (posture(), "press her left thigh")
  for text in [
    "Keep {held} as you {work} for 30s.",
    "Keep {held} and {work} for 30s.",
    "{work} and keep {held} for 30s.",
    "Keeping {held}, {work} for 30s.",
    "With {held}, {work} for 30s.",
    "{held}, {work} for 30s.",
    "{work} for 30s, keeping {held}.",
    "{work} with {held} for 30s.",
    "{work} for 30s, {held}.",
    "{work} slowly, {held}, for 30s.",
  ] {
    expect (text, spent([text])) == (text, "near thigh 30")
    expect (text, spent([text, "Hold for 30s."])) == (text, "near thigh 30")
  }

  expect spent(["Keep {held} for 30s."]) == "uncounted 30"
  expect spent(["{work}.", "Keep {held}.", "Hold for 30s."]) == "near thigh 30"
}

test "a run of postures after “keep” takes no time, in words that the page doesn't know" {
  run = each(
    "the back very straight and the arms fully locked",
    "the head up and the back straight",
    "the back straight but the arms loose",
    "the spine neutral, the neck zqk and the wrists aligned",
  )
  expect spent(["Keep {run} as you press her left thigh for 30s."]) == "near thigh 30"
}

test "a posture can come ahead of its part" {
  stance = each("locked arms", "soft knees", "a straight back and locked elbows")
  expect spent(["Press her left thigh for 30s with {stance}."]) == "near thigh 30"
}

test "other advice on stance takes no time either" {
  advice = each("Lock the elbows", "Lean from the hips", "Keep the shoulders down")
  expect spent(["{advice} and press her left thigh for 30s."]) == "near thigh 30"
  expect spent(["Press her left thigh.", "{advice}.", "Hold for 30s."]) == "near thigh 30"
  expect spent(["{advice} for 30s."]) == "uncounted 30"
}

test "a part that's worked into a posture is still worked" {
  expect spent(["Pull her left arm straight for 30s."]) == "near upper_arm 15, near forearm 15"
  expect spent(["Hold her foot and knee flexed for 30s."]) == "near foot 15, near knee 15"
  expect spent(["Shake her calf, her knee and her hip loose for 30s."])
    == "near calf 10, near knee 10, near hip 10"
  expect spent(["Keep her knee bent and press her calf slowly and her foot gently for 30s."])
    == "near calf 15, near foot 15"
  expect spent(["Lock her left elbow for 30s."]) == "near forearm 30"
  expect spent(["Left foot raised: 30s"]) == "near foot 30"
  expect spent(["Press the shoulders down for 30s."]) == "both shoulder 30"
  expect spent(["With your hands, press her foot flat for 30s."]) == "near foot 30"
  expect spent(["Press her calf, knee bent, for 30s."]) == "near calf 30"
}
