import ./fixtures { made_up_word, spent }
import ./wording { Wording }

fn is_about(text: Str) -> Bool { is_about_belly(Reading(Wording { text }, :left)) }

test "the client's belly is known by each of its words, whatever is done with it" {
  word = each("belly", "abdomen", "stomach", "navel", "waist", "BELLY", "lower abdomen")
  for form in [
    "Circle her # for 1 minute.",
    "Circle the # with your left hand.",
    "# circles come next.",
    "Press on her #.",
    "On her #, circle slowly.",
    "On her #, circle around her left hip.",
    "On her #, move her left hand in circles.",
    "Circle on her #, lift her left knee.",
    "Your slow # rub comes last.",
    "Circle your client’s #.",
    "Circle the left side of his #.",
    "Trace her #’s edge.",
    "Keep your # strokes slow.",
    "Watch her # as you rotate her left ankle.",
    "Rotate her left hip, avoiding her #.",
    "With one hand on her #, rotate her left knee.",
    "With the client on her back, circle her #.",
    "With the client on her stomach, reach under her # and circle.",
    "With the client on her back and her # bare, circle slowly.",
    "With the client on her back trace outward from her #.",
    "Lean from your # and circle her #.",
  ] {
    expect (form, is_about(form.replace("#", word))) == (form, true)
  }
}

test "a belly that's only lain on, or isn't the client's, doesn't count" {
  text = each(
    "With the client on her stomach, rotate her left ankle.",
    "While she lies on her belly, rotate her left ankle.",
    "Rotate her left ankle with the client face down on her belly.",
    "Have her roll onto her stomach, and circle her left hip.",
    "Lying on her stomach, she circles her left foot.",
    "With the client on her back or stomach, rotate her left ankle.",
    "On her stomach, rotate her left ankle.",
    "Move from your belly as you rotate her left ankle.",
    "Lean from the waist and rotate her left ankle.",
    "Circle the belly of her left calf.",
    "Circle her back.",
    "",
  )
  expect not is_about(text)
}

test "a ruling says whose a belly is" {
  text = "Brace the left waist."
  expect is_about(text)
  expect not is_about_belly(Reading(Wording { text, rulings: [:student] }, :left))
}

const names: List<Text> = [
  "belly", "bellies", "abdomen", "abdominal", "abdominals", "abs", "stomach", "tummy", "tummies",
  "navel", "waist", "hara", "colon",
]

// No list of the things that a teacher calls her work could be complete, so the noun is made up.
test "a belly that only describes the student's work is the client's" (letters: List<u8>) {
  noun = made_up_word(letters)
  for name in names {
    for lead in ["Keep", "Begin with", "Move on from", "Weigh this against", "In"] {
      text = "{lead} your {name} {noun} and go clockwise."
      expect (text, is_about(text)) == (text, true)
    }
  }
}

test "“your belly” is the student's after “from” or “against”, and nowhere else" {
  (name, lead) = (names[each(0..names.size)], each("from", "against", "on", "over", "with", "use"))
  phrase = each("your #", "your own lower #", "your hips and #", "the side of your #")
  for ending in [", then rotate", " as you rotate", " rotate"] {
    text = "Work {lead} {phrase.replace("#", name)}{ending} her left ankle clockwise."
    expect (text, is_about(text)) == (text, lead is not "from" | "against")
  }

  expect is_about("Circle clockwise {lead} {each("her", "the")} {name}.")
}

test "whatever is put on her belly, and however she's told to lie, a circle there is kept" {
  name = names[each(0..names.size)]
  for opening in ["", "Warm your hands, ", "Take the compresses and "] {
    for verb in ["place them", "keep them", "with them", "let them rest", "roll them"] {
      for circle in ["circle clockwise", "work clockwise toward their left hip"] {
        text = "{opening}{verb} on their {name} and {circle}."
        expect (text, is_about(text)) == (text, true)
      }
    }
  }

  expect is_about("Stack your hands, lay them on their {name} and circle their ribs clockwise.")
  expect is_about(
    "On her {name}, bend her knees {each("and circle", "then make circles")} clockwise."
  )
}

test "a limb's circle is still reversed where the words show that she's lying on her belly" {
  text = each(
    "Have them lie on their # and circle clockwise.",
    "Warm your hands, roll them onto their # and rotate their left ankle clockwise.",
    "Place them on their # and rotate their left ankle clockwise.",
    "With the client on her #, circle clockwise.",
    "On her #, rotate her left ankle clockwise, then counterclockwise.",
    "On her #, lift her left leg and rotate the ankle in a slow, clockwise circle.",
    "On her #, take her left ankle and rotate it clockwise.",
  )
  expect not is_about(text.replace("#", each("stomach", "tummy", "bellies")))
}

test "a direction just ahead of “on her belly” is about it, however she lies" {
  lead = each("Circle as she relaxes", "Roll her", "Stack your hands and turn them", "Now")
  expect is_about("{lead} clockwise on {each("her", "their")} belly, lift her left knee.")
}

test "a muscle's bellies aren't hers" {
  expect not is_about("Circle the bellies of her calves clockwise.")
}

test "the belly is timed alike by each of its names" {
  name = each("tummy", "abs", "abdominals", "abdominal muscles", "bellies", "hara", "colon")
  expect spent(["Press her {name} for 30s."]) == "both belly 30"
  expect spent(["Stack your hands, place them on their {name} and press for 30s."])
    == "both belly 30"
  expect spent(["Press her calf.", "Rub your {name} for 30s."]) == "uncounted 30"
}

test "a name for the belly takes no time from other work, where it isn't worked" {
  text = each(
    "On her tummy, press her left calf for 30s.",
    "On their bellies, press the left calf for 30s.",
    "Press her left calf for 30s and encourage abdominal breathing.",
    "Press her left calf for 30s during slow tummy breaths.",
    "Press her left calf along the muscle bellies for 30s.",
    "Engage the abs and press her left calf for 30s.",
  )
  expect spent([text]) == "near calf 30"
}
