import ./wording { Wording }

fn is_about(text: Str) -> Bool { is_about_belly(Reading(Wording { text }, :left)) }

test "the client's belly is known by each of its words, whatever is done with it" {
  word = each("belly", "abdomen", "stomach", "navel", "waist", "BELLY", "lower abdomen")
  for form in [
    "Circle her # for 1 minute.",
    "Circle the # with your left hand.",
    "# circles come next.",
    "Press on her #.",
    "On her #, circle slowly.",
    "On her #, circle around her left hip.",
    "On her #, move her left hand in circles.",
    "Circle on her #, lift her left knee.",
    "Your slow # rub comes last.",
    "Circle your client’s #.",
    "Circle the left side of his #.",
    "Trace her #’s edge.",
    "Keep your # strokes slow.",
    "Watch her # as you rotate her left ankle.",
    "Rotate her left hip, avoiding her #.",
    "With one hand on her #, rotate her left knee.",
    "With the client on her back, circle her #.",
    "With the client on her stomach, reach under her # and circle.",
    "With the client on her back and her # bare, circle slowly.",
    "With the client on her back trace outward from her #.",
    "Lean from your # and circle her #.",
  ] {
    expect (form, is_about(form.replace("#", word))) == (form, true)
  }
}

test "a belly that's only lain on, or isn't the client's, doesn't count" {
  text = each(
    "With the client on her stomach, rotate her left ankle.",
    "While she lies on her belly, rotate her left ankle.",
    "Rotate her left ankle with the client face down on her belly.",
    "Have her roll onto her stomach, and circle her left hip.",
    "Lying on her stomach, she circles her left foot.",
    "With the client on her back or stomach, rotate her left ankle.",
    "On her stomach, rotate her left ankle.",
    "Move from your belly as you rotate her left ankle.",
    "Lean from the waist and rotate her left ankle.",
    "Circle the belly of her left calf.",
    "Circle her back.",
    "",
  )
  expect not is_about(text)
}

test "a ruling says whose a belly is" {
  text = "Brace the left waist."
  expect is_about(text)
  expect not is_about_belly(Reading(Wording { text, rulings: [:student] }, :left))
}
