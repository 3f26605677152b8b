import ./fixtures { spent }

test "a hold can go on to the other side" {
  expect spent(["Hold her neck on the left for 10s, then on the right for 5s."])
    == "near neck 10, far neck 5"
  expect spent(["Hold her left hip for 10s, then the right for 5s, then the left for 2s."])
    == "near hip 10, far hip 5, near hip 2"
  expect spent(["Hold her left hip and her right for 10s."]) == "near hip 5, far hip 5"
  expect spent(["Press her back with one hand on the left and one on the right for 10s."])
    == "both back 10"
}

test "“switch sides” crosses just as “repeat on the other side” does" {
  work = each(
    "Press her left calf",
    "Press her right hip and knee",
    "Rub both feet",
    "Press one side of her ankle",
    "Press her left lower back",
    "Shake your hands",
  )
  for form in [
    "# and hold for 20s.",
    "Now # for 20s.",
    "#.",
    "Hold for 5s, then #, and hold for 20s.",
  ] {
    (text, due) = (form.replace("#", "switch sides"), form.replace("#", "repeat on the other side"))
    expect (text, spent([work, text])) == (text, spent([work, due]))
    expect (text, spent(["{work} for 9s; {text}"])) == (text, spent(["{work} for 9s; {due}"]))
    expect spent([work, text, "Hold for 5s."]) == spent([work, due, "Hold for 5s."])
  }
}

test "a switch that's said twice crosses once, and one that isn't the work's doesn't cross" {
  (text, answer) = each(
    ("Switch sides and repeat on the other side for 20s.", "far calf 20"),
    ("Switch sides, then repeat on the other side for 20s.", "far calf 20"),
    ("Switch sides and repeat on the right for 20s.", "far calf 20"),
    ("Switch sides for 20s, then repeat on the other side for 5s.", "far calf 20, near calf 5"),
    ("Do not switch sides, and hold for 20s.", "near calf 20"),
    ("Switch sides of the mat and hold for 20s.", "near calf 20"),
    ("Switch hands and hold for 20s.", "near calf 20"),
  )
  expect spent(["Press her left calf.", text]) == answer
}
