import ./fixtures { spent }

test "a word for a part isn't always a part of the client" {
  expect spent(["Elbow her left hip for 30s."]) == "near hip 30"
  expect spent(["Stretch the students’ forearms for 30s."]) == "uncounted 30"
  expect spent(["Pull her left foot.", "Lean your weight back for 30s."]) == "near foot 30"
  expect spent(["Rock her using straight arms for 30s."]) == "uncounted 30"
  expect spent(["Press her right thigh adductors for 30s."]) == "far thigh 30"
}

test "her low back is her back" {
  expect spent(["Press her left low back for 30 seconds."]) == "near back 30"
  expect spent(["Press her calf.", "Press into her sore back for 30 seconds."]) == "both back 30"
}

test "a part whose name is a verb too is still a part when it's described" {
  (part, words) =
    (each("back", "head", "face", "palm", "thumb"), each("sore", "open", "tired, stiff"))
  for whose in ["her", "the client’s", "your clients’", "your"] {
    text = "Knead {whose} {words} {part} for 9s."
    plain = "Knead {if whose == "your" { "your" } else { "her" }} {part} for 9s."
    expect (text, spent(["Press her calf.", text])) == (text, spent([plain]))
  }
}

// A word for each area.
const part_names: List<Text> = [
  "head", "neck", "shoulder", "chest", "upper arm", "back", "belly", "forearm", "hip", "hand",
  "thigh", "knee", "calf", "heel", "neck and shoulder", "forearm or elbow",
]

test "a part that only describes pressure or a pillow makes no difference to the time" {
  part = part_names[each(0..part_names.size)]
  for form in [
    "Apply #pressure to her right thigh for 9s.",
    "Press her right thigh for 9s, adding #pressure.",
    "Hold the #pressure for 9s.",
    "Warm the #pillow for 9s.",
    "Shake out her #pillows for 9s.",
    "Press her right thigh against the #pillow for 9s.",
    "Lean on the edge of the #pillow for 9s.",
  ] {
    (text, due) = (form.replace("#", "{part} "), form.replace("#", ""))
    expect (text, spent(["Press her calf.", text])) == (text, spent(["Press her calf.", due]))
    expect spent(["Press her calf.", text, "Hold 5s."])
      == spent(["Press her calf.", due, "Hold 5s."])
  }
}

test "a part is still worked where the pressure is put on it" {
  text = each(
    "Press her right foot pressure points for 9s.",
    "Give her right foot pressure for 9s.",
    "Press her right foot, pressure light, for 9s.",
    "Rest her right foot on the pillow for 9s.",
  )
  expect spent([text]) == "far foot 9"
}
