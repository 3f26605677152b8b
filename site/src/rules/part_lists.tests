import ./fixtures { spent }

test "“the” goes on with a list of the student's parts as “your” does" {
  (first, second) = each(("left wrist", "forearm"), ("hands", "left elbow"), ("knee", "calf"))
  for form in [
    "Stretch # for 9s.", "Warm up # for 9s.", "Stretch # with your other hand for 9s.",
    "Press her thigh with # for 9s.", "Rest her arm on # for 9s.",
  ] {
    text = form.replace("#", "your {first} and the {second}")
    due = form.replace("#", "your {first} and your {second}")
    expect (text, spent(["Press her hip.", text])) == (text, spent(["Press her hip.", due]))
  }

  expect spent(["Stretch your {first}, the neck and the {second} for 9s."]) == "uncounted 9"
}

test "“the” after the student's part is hers where it starts something new" {
  (text, answer) = each(
    (
      "Press her hand with your thumb and the forearm with your palm for 8s.",
      "near hand 4, near forearm 4",
    ),
    (
      "Press her hand for 4s with your thumb and the forearm for 8s.",
      "near hand 4, near forearm 8",
    ),
    ("Press her calf with your thumb and the thigh for 8s.", "near calf 4, near thigh 4"),
    ("Take the hand and the forearm for 8s.", "near forearm 8"),
  )
  expect spent([text]) == answer
}

test "going back along a limb isn't work on her back" {
  (stroke, answer) = each(
    ("Work up the left thigh", "near thigh 30"),
    ("Thumb down her forearm", "near forearm 30"),
    ("Palm from her ankle to her knee", "near foot 15, near knee 15"),
  )
  way = each("back", "back down", "back up again", "back again")
  expect spent(["{stroke}{each(" and", ", and")} {way} for 30s."]) == answer
}
