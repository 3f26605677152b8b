import ./fixtures { made_up_word, spent }

test "time goes to the client's part, and not to the student's" {
  expect spent(["With your right hand, press her left calf for 30 seconds."]) == "near calf 30"
  expect spent(["Rest her right foot on your left knee for 20 seconds."]) == "far foot 20"
  expect spent(["For 30 seconds, press your thumbs into her sole."]) == "near foot 30"
  expect spent(["Roll the forearm over her left IT band for 30s."]) == "near thigh 30"
  expect spent(["The student presses her left calf with her right thumb for 30s."])
    == "near calf 30"
  expect spent(["Hold her foot and with the other hand press her calf for 10s."]) == "near calf 10"
  expect spent(["Left calf: 45s"]) == "near calf 45"
}

test "time that isn't spent on the client is never credited" {
  text = each(
    "Shake out your hands for 10 seconds.",
    "Stretch your left wrist beside her feet for 10 seconds.",
    "Rub the hands together for 10 seconds.",
    "The student stretches her own left wrist for 10 seconds.",
    "Students should shake their hands for 10 seconds.",
    "Rest for 10 seconds.",
    "Warm the oil for 10 seconds.",
    "Kneel at her feet for 10 seconds.",
    "Meditate for 10 seconds.",
    "Avoid her left knee for 10 seconds.",
    "Do not press her left knee for 10 seconds.",
    "Don’t touch her left knee for 10 seconds.",
    "Look at her face and wait 10 seconds.",
  )
  expect spent(["Press her left calf.", text]) == "uncounted 10"
}

test "a sentence that names only the student's body credits nothing" (picks: List<(u8, u8)>) {
  verbs = "Press|Shake|Rest|Stretch|Lean on|Hold|Use".split('|').list()
  parts = "left hand|wrists|right knee|back|neck and shoulder|own feet".split('|').list()
  text = picks.map(it => "{verbs[it.0 % 7]} your {parts[it.1 % 6]} for 5s").join(", then ")
  expect spent([text]) == if picks.is_empty() { "" } else { "uncounted {picks.size * 5}" }
}

// No list of describing words can be complete, so one of these is made up.
test "a part that's called “your” gets no time, whatever words describe it" (letters: List<u8>) {
  made_up = made_up_word(letters)
  for words in [made_up, "left {made_up}", "{made_up} left", "two", "warm", "strong working"] {
    for part in ["arms", "wrist", "knee", "lower back", "thigh adductors"] {
      expect spent(["Press her calf.", "Stretch your {words} {part} for 9s."]) == "uncounted 9"
      expect spent(["Press her calf with your {words} {part} for 9s."]) == "near calf 9"
      expect spent(["Rest her calf on the side of your {words} {part} for 9s."]) == "near calf 9"
    }

    // And hers is hers, though a hand with nobody named would be the student's.
    expect spent(["Lift her {words} hand for 9s."]) == "near hand 9"
    expect spent(["Press the back of her {words} knee for 9s."]) == "near knee 9"
  }
}

test "the student's arms get no time, though two words describe them" {
  expect spent(["Shake out your strong, steady arms for 30 seconds."]) == "uncounted 30"
  expect spent(["Stretch your left or right wrist for 30 seconds."]) == "uncounted 30"
}

test "a list of describing words changes neither whose a part is nor where its time goes" {
  (a, b) = (each("strong", "tired", "sore"), each("steady", "warm", "zqk"))
  words = each("{a}, {b}", "{a} and {b}", "{a} but {b}", "{a}/{b}", "cold, {a}, and {b}")
  for part in ["arms", "wrist", "hand", "knee", "lower back"] {
    for frame in ["Lift her ", "Stretch your ", "Avoid her ", "Press her calf with your "] {
      text = "{frame}{words} {part} for 9s."
      expect (text, spent([text])) == (text, spent(["{frame}{part} for 9s."]))
    }

    for unknown in ["zqk, {b}", "left/right", "left, then right"] {
      expect spent(["Stretch your {unknown} {part} for 9s."]) == "uncounted 9"
    }
  }
}

test "“one foot” or “one knee” that's placed on her is timed as the student's own is" {
  limb = each("foot", "knee", "bent knee")
  place =
    each("on her right thigh", "gently onto the back of the calf", "against your client’s hip")
  for form in [
    "Place # for 9s.",
    "Put # and press for 9s.",
    "Rest #, then hold for 9s.",
    "#, lean in for 9s.",
    "Pull her arm for 9s, placing #.",
    "Put one hand on her shoulder and # and press for 9s.",
  ] {
    (text, due) =
      (form.replace("#", "one {limb} {place}"), form.replace("#", "your {limb} {place}"))
    expect (text, spent([text])) == (text, spent([due]))
  }
}

test "“one foot” or “one knee” is hers if anything else is done with it" {
  (text, answer) = each(
    ("Place one foot on your thigh for 8s.", "near foot 8"),
    ("Place one foot on the mat beside her hip for 8s.", "near foot 8"),
    ("Place one foot on the knee pillow for 8s.", "near foot 8"),
    ("Bend one knee onto her chest for 8s.", "near knee 4, both chest 4"),
    ("Fold one knee onto her chest for 8s.", "near knee 4, both chest 4"),
    ("Place one of her feet on her hip for 8s.", "both foot 4, near hip 4"),
  )
  expect spent([text]) == answer
}
