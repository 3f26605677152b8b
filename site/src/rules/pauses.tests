import ./fixtures { spent }

test "a pause is never credited, whatever it's for" {
  pause = each("Wait", "Wait for", "Pause for about", "Rest for", "Let her rest for")
  reason = each("for her calf to soften", "until her hip lets go", "so that her back can settle")
  expect spent(["Press her left foot.", "{pause} 30 seconds {reason}."]) == "uncounted 30"
}

test "a break is never credited, however it's put, and the work goes on after it" {
  (length, seconds) = each(("5 minute", 300), ("5-minute", 300), ("90 seconds", 90), ("2 min", 120))
  for form in [
    "# break", "# Break.", "# rest", "# pause", "a # break", "take a # water break", "break for #",
    "take a short break for #", "give her calf a break for #", "# of rest",
  ] {
    pause = form.replace("#", length)
    expect (pause, spent(["Press her calf.", pause])) == (pause, "uncounted {seconds}")
    expect (pause, spent(["Press her calf.", pause, "Hold 9s."])) == (pause, "near calf 9")
    for link in [", ", ", then ", " and "] {
      text = "Press her calf for 9s{link}{pause}"
      expect (text, spent([text])) == (text, "near calf 9, uncounted {seconds}")
    }
  }
}

test "work with no break in it, or next to one, keeps its time" {
  text = each(
    "Press her calf without a break for 9s.",
    "Press her calf without taking a break for 9s.",
    "Press her calf with no break for 9s.",
    "Press her calf 9s no break",
    "Press her calf after a break for 9s.",
    "Press her calf for 9s before a break.",
    "Press her calf 9s break up the knots.",
    "Break up the knots in her calf for 9s.",
    "9s rest your hands on her calf",
    "9 second hold",
  )
  expect spent(["Press her calf.", text]) == "near calf 9"
}

test "a rest that has an object or a place is a verb, unless “a” or “with” calls for a noun" {
  expect spent(["Press her calf.", "Repeat with a 9-second pause each time."]) == "uncounted 9"
  expect spent(["Press her calf.", "9 seconds rest on the calf"]) == "near calf 9"
}
