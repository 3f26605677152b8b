import ./fixtures { spent }

test "a part that's only mentioned takes none of the time" {
  text = each(
    "With the client on her back, press her left thigh for 30 seconds.",
    "While she lies on her stomach, knead her left thigh for 30 seconds.",
    "Press her left thigh for 30 seconds, watching her face.",
    "Press her left thigh for 30 seconds as your left hand steadies her knee.",
    "Your left hand holds her ankle and your right hand presses her left thigh for 30 seconds.",
    "Work up the left thigh and back down for 30 seconds.",
  )
  expect spent([text]) == "near thigh 30"
}

test "a hold doesn't refer to a part that's only watched" {
  expect spent(["Stretch her left hip.", "Watch her face.", "Hold for 20 seconds."])
    == "near hip 20"
}

test "a part that's pressed on, or held by itself, is worked" {
  expect spent(["Press on her back for 20 seconds."]) == "both back 20"
  expect spent(["Hold her left ankle for 20 seconds."]) == "near foot 20"
  expect spent(["Knead her left calf and thigh for 21 seconds."]) == "near calf 11, near thigh 10"
}

test "“on her back” is work unless it's the client who is on it" {
  text = each(
    "Rest your hands on her back for 20s.",
    "Let your forearm lie on her back for 20s.",
    "Warm your hands and place them on her back for 20s.",
    "Massage the client slowly on her back for 20s.",
    "Look for a knot in her back and press for 20s.",
    "On her back, press for 20s.",
    "With the client on her stomach, press her back for 20s.",
    "With her head resting on her arms, press her back for 20s.",
  )
  expect spent([text]) == "both back 20"
}

test "work shares the time of watching, unless it has its own" {
  expect spent(["Watch her face for 30s while you press her thigh."]) == "near thigh 30"
  expect spent(["Press her thigh and watch her face for 30s."]) == "near thigh 30"
  expect spent(["Press her thigh, then watch her face for 30s."]) == "uncounted 30"
  expect spent(["Release her leg and watch her face for 30s."]) == "uncounted 30"
  expect spent(["Lower her leg and watch her face for 30s."]) == "uncounted 30"
  expect spent(["Press her thigh for 30s as you watch her face for 5s."])
    == "near thigh 30, uncounted 5"
  expect spent(["Let her rest on her back for 30s as you cover her feet."]) == "uncounted 30"
}

// Ways to name a part without working it. Each can come ahead of an instruction or after it.
fn bystander() -> Text {
  match each(0..3) {
    0 => each("with the client", "while she lies", "as she rests", "with her lying flat")
      + each(" on her back", " on her stomach", " on her right hip")
    1 => each("watching", "while you watch", "as you look at", "keeping an eye on", "observing")
      + each(" her face", " her chest, neck and hands", " the rise of her belly")
    else => each(
      "as your left hand steadies",
      "while you hold",
      "while supporting",
      "steadying",
      "with one hand on",
      "as the right hand cradles",
    ) + each(" her knee", " the left ankle", " her head and neck")
  }
}

test "naming a part that's lain on, watched or steadied changes no time, now or later" {
  (work, answer) = each(
    ("press her left thigh", "near thigh 30"),
    ("knead her right calf and hip", "far calf 15, far hip 15"),
    ("thumb just below her shoulder", "near shoulder 30"),
  )
  remark = bystander()
  for text in [
    "{remark}, {work} for 30s.",
    "{work} for 30s {remark}.",
    "{work} for 30s, {remark}.",
    "{work} {remark} for 30s.",
  ] {
    expect spent([text]) == answer
    expect spent([text, "Hold for 30s."]) == answer
  }
}

test "lying or watching by itself is never credited, and a hold goes on past it" {
  doing = each(
    each("Let her rest", "Have her lie", "She lies", "Ask the client to turn over", "Keep him")
      + each(" on her back", " onto his stomach", " on her back with a bolster under her knees"),
    each("Watch", "Observe", "Keep your eyes on", "Watch for tension in") + " her face and belly",
  )
  expect spent(["Stretch her hip.", "{doing} for 30s."]) == "uncounted 30"
  expect spent(["{doing} for 30s, then press her calf for 5s."]) == "near calf 5, uncounted 30"
  expect spent(["{doing} for 30s and press her calf for 5s."]) == "near calf 5, uncounted 30"
  expect spent(["Stretch her hip.", "{doing}.", "Hold for 20s."]) == "near hip 20"
}

test "a part that was worked earlier, only responds or is the student's stance gets no time" {
  text = each(
    "Having warmed her foot, press her thigh for 30s.",
    "Press her thigh for 30s as her knee softens.",
    "Relax the shoulders as you press her thigh for 30s.",
  )
  expect spent([text]) == "near thigh 30"
}

test "a remark on what was done, on how she responds or on stance changes no time" {
  work = "press her left thigh"
  done = "having {each("warmed", "gently stretched", "held")} {each("her foot", "both hands")}"
  response = each("as ", "while ", "until ")
    + each("her knee softens", "her shoulders relax", "the hip lets go", "her belly rises")
  stance = each("relax the shoulders", "bend the knees")
  for text in [
    "{done}, {work} for 30s.", "{work} for 30s, {done}.", "{response}, {work} for 30s.",
    "{work} for 30s {response}.", "{work} {response} for 30s.", "{stance} as you {work} for 30s.",
    "{stance} while you {work} for 30s.",
  ] {
    expect (text, spent([text])) == (text, "near thigh 30")
    expect (text, spent([text, "Hold for 30s."])) == (text, "near thigh 30")
  }

  // If nothing else is worked, the part that responds is where the work is.
  expect spent(["Press for 30s until her knee softens, then rock her hip."]) == "near knee 30"
}
