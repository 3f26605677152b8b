import ./fixtures { spent }

test "a landmark gets time only if nothing else is named" {
  expect spent(["Thumb her left calf from the ankle to the knee for 40s."]) == "near calf 40"
  expect spent(["Press just above her knee for 40s."]) == "near knee 40"
  expect spent(["Holding her ankle, press her thigh for 40s."]) == "near thigh 40"
}

test "a part that the student is warned off gets no time" {
  text = "Press her left thigh for 30 seconds without putting any weight on her knee."
  expect spent([text]) == "near thigh 30"
  expect spent(["Do not press directly on her left knee for 30 seconds."]) == "uncounted 30"
}

test "a warning changes no time, now or later, however far it is from its part" {
  (act, acting) =
    each(("press", "pressing"), ("put any weight", "putting any weight"), ("dig", "digging"))
  place = each(" on", " directly on", " too hard or deep into")
    + each(" her knee", " the back of her knee")
  work = "Press her thigh for 30s"
  for warning in [
    "do not {act}", "don’t ever {act}", "never {act}", "be careful not to {act}", "avoid {acting}",
    "without {acting}", "with no pressure",
  ] {
    for text in ["{work}, {warning}{place}.", "{warning}{place}, and {work}."] {
      expect (text, spent([text])) == (text, "near thigh 30")
    }

    expect spent([work, "{warning}{place}.", "Hold for 30s."]) == "near thigh 30"
  }
}

test "a “not” that's about something else leaves the work its time" {
  opening = each(
    "Don’t forget to",
    "If it does not hurt",
    "Without lifting your hands",
    "Do not be afraid to",
  )
  expect spent(["{opening} lean slowly into her thigh for 30s."]) == "near thigh 30"
  expect spent(["Press her thigh.", "{opening}, hold for 30s."]) == "near thigh 30"
  expect spent(["Press firmly but not too hard on her thigh for 30s."]) == "near thigh 30"
}

test "a part that the student stays off gets no time" {
  expect spent(["Press her left thigh for 30 seconds, staying off her knee."]) == "near thigh 30"
}

test "keeping off a part changes no time, now or later, however it's put" {
  (keep, keeping) =
    each(("stay", "staying"), ("keep", "keeping"), ("keep your weight", "keeping your weight"))
  place = each(" off", " well off", " off of", " clear of", " away from")
    + each(" her knee", " the back of her knee", " her sore knee and ankle")
  work = "press her left thigh"
  for text in [
    "{work} for 30s, {keeping}{place}.", "{work}, {keeping}{place}, for 30s.",
    "{keeping}{place}, {work} for 30s.", "{keep}{place} and {work} for 30s.",
    "{work} for 30s, but {keep}{place}.", "{work} and {keep}{place} for 30s.",
  ] {
    expect (text, spent([text])) == (text, "near thigh 30")
    expect (text, spent([text, "Hold for 30s."])) == (text, "near thigh 30")
  }

  expect spent([work, "{keep}{place}.", "Hold for 30s."]) == "near thigh 30"
}

test "a part is still worked if the student stays on it, or presses just off it" {
  text = each("Stay on her back", "Press just off her spine", "Thumb away from her spine")
  expect spent(["{text} for 30s."]) == "both back 30"
}
