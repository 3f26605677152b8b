import ./fixtures { counted, made_up_word, spent, timings }

test "several parts share the time, in whole seconds" {
  expect spent(["Palm her left leg for 45 seconds."]) == "near thigh 23, near calf 22"
  expect spent(["Knead her calf, knee and thigh for 20s."])
    == "near calf 7, near knee 7, near thigh 6"
  expect spent(["Knead her calf and thigh for 20s each."]) == "near calf 20, near thigh 20"
  expect spent(["Press her heel and toes for 20s."]) == "near foot 20"
}

test "each clause has its own time" {
  expect spent(["Lift her left foot and press the calf for 10s, then the thigh for 20s."])
    == "near calf 10, near thigh 20"
  expect spent(["Press her calf for 10s and her thigh for 20s."]) == "near calf 10, near thigh 20"
  expect spent(["Press her calf for 10s, then rest for 5s."]) == "near calf 10, uncounted 5"
}

test "a hold goes on with what was being worked" {
  expect spent(["Stretch her right hip and hold for 15 seconds."]) == "far hip 15"
  expect spent(["Stretch her left hip.", "Hold the stretch for three breaths."]) == "near hip 15"
  expect spent(["Stretch her left hip.", "Hold with your left hand for 15s."]) == "near hip 15"
  expect spent(["Stretch her left hip.", "15 seconds."]) == "near hip 15"
  expect spent(["Hold for 15 seconds."]) == "uncounted 15"
  expect spent(["Stretch her hip.", "Shake your hands.", "Continue for 15s."]) == "uncounted 15"
}

test "what only comes before or after an instruction gets none of its time" {
  text = each(
    "Press her left calf for 20 seconds before stretching her hip.",
    "After warming her left foot, press her calf for 20 seconds.",
    "Before you move on, press her left calf for 20 seconds.",
  )
  expect spent([text]) == "near calf 20"
}

test "what comes before or after keeps a time of its own" {
  expect spent(["Press her calf for 20s before stretching her hip for 10s."])
    == "near calf 20, near hip 10"
  expect spent(["After holding her ankle for 20s, press her thigh."]) == "near foot 20"
  expect spent(["Press her calf for 10s after warming her foot, and her thigh for 20s."])
    == "near calf 10, near thigh 20"
  expect spent(["Wait before kneeling at her feet for 10s."]) == "uncounted 10"
}

test "a list stays with its before or after" {
  expect spent(["Warm your hands for 15s before touching her feet, her calves, and her thighs."])
    == "uncounted 15"
}

test "an instruction goes on past a before or an after" {
  text = each(
    "Press her calf, after warming her foot, for 20s.",
    "Press her calf for 10s before releasing, and repeat twice.",
    "Press her calf before her thigh for 20s.",
    "Press her calf as before for 20s.",
    "After that press her calf for 20s.",
    "Once her foot is warm, press her calf for 20s.",
    "Press for 20s just before her shin.",
    "Pause for 20s on her calf.",
  )
  expect spent([text]) == "near calf 20"
}

test "a hold goes on with what was worked, and not with what was said to come next" {
  expect spent(["Press her calf.", "Before stretching her hip, hold for 5s."]) == "near calf 5"
  expect spent(["Press her calf.", "After stretching her hip, hold for 5s."]) == "near hip 5"
  expect spent(["Press her calf before stretching her hip.", "Hold for 5s."]) == "near calf 5"
  expect spent(["Breathe out before stretching her hip.", "Hold for 5s."]) == "near hip 5"
}

test "repeats multiply the time of their own clause" {
  expect spent(["Press her calf for 10 seconds, three times."]) == "near calf 30"
  expect spent(["Press her calf for 10 seconds and repeat twice."]) == "near calf 20"
  expect spent(["Press her calf 3 times and hold for 5 seconds each."]) == "near calf 15"
  expect spent(["Rock her hip five times, then hold for 10 seconds."]) == "near hip 10"
  expect spent(["Circle her ankle five times, about 20 seconds."]) == "near foot 20"
  expect spent(["Press her calf 3 times, 10 seconds each."]) == "near calf 30"
  expect spent(["Circle her ankle five times in 20 seconds."]) == "near foot 20"
  expect spent(["Press her calf and thigh for 10s each, three times."])
    == "near calf 30, near thigh 30"
  expect spent(["Rock her hip five times, then press her calf and thigh for 10s each."])
    == "near calf 10, near thigh 10"
}

const word_pool = """
  left right her your the both of and then , . - x times each for press palm hold shake with not
  hand leg back feet 1.5 20 1:30 a half seconds minute
  """

test "any jumble of a teacher's words can be timed" (picks: List<u8>) {
  words = word_pool.words().list()
  text = picks.map(pick => "{words[pick % words.size]}").join(" ")
  _ = spent([text, text])
}

const phrase_pool: List<Text> = [
  "hold", "press", "watch", "steadies", "she lies", "with", "on her back", "her neck", "the knee",
  "your hand", "on", "on the left", "on the right", "of", "and", "then", "while", "as", "before",
  "after", ",", "for 10s",
]

type Picks = List<u8> where it.size <= 30

test "any jumble of a teacher's phrases can be timed, and loses no second" (picks: Picks) {
  chosen = picks.map(pick => phrase_pool[pick % phrase_pool.size])
  timing = timings([chosen.join(" ")])[0]
  expect counted(timing) + timing.uncounted == 10 * chosen.count(it => it == "for 10s")
}

// A step of a lesson, drawn as values so that its seconds are known without reading its words.
type Length = Int where 1 <= it <= 150
type Count = Int where 2 <= it <= 12
type Unit = seconds | short | minutes | breaths | clock | mixed | range | halves

type Repeat =
  | once
  | twice
  | times_after(Count)
  | times_ahead(Count)
  | sign(Count)
  | each_ahead(Count)

type Doing = calf | leg | feet | each_part | own_hands | waiting | watching
data Step { doing: Doing, length: Length, unit: Unit, repeat: Repeat }
type Steps = List<Step> where 1 <= it.size <= 4

table written(unit: Unit, n: Int) -> (Text, Int) {
  :seconds | _ => ("{n} seconds", n)
  :short   | _ => ("{n}s", n)
  :minutes | _ => ("{n} min", n * 60)
  :breaths | _ => ("{n} slow breaths", n * 5)
  :clock   | _ => ("{n / 60}:{(n % 60).zero_pad(2)}", n)
  :mixed   | _ => ("2 minutes and {n} seconds", 120 + n)
  :range   | _ => ("{n}-{n + 5} seconds", n)
  :halves  | _ => ("{n} and a half minutes", n * 60 + 30)
}

// A step's words, and the seconds that it states.
fn Step.written(self) -> (Text, Int) {
  (time, seconds) = written(@unit, @length)
  (work, parts) = match @doing {
    :calf => ("press her left calf", 1)
    :leg => ("palm her right leg", 1)
    :feet => ("squeeze both feet", 1)
    :each_part => ("knead her hip, knee and shoulder", 3)
    :own_hands => ("shake out your hands", 1)
    :waiting => ("wait", 1)
    :watching => ("watch her face", 1)
  }

  span = if parts > 1 { "for {time} each" } else { "for {time}" }
  match @repeat {
    :once => ("{work} {span}", seconds * parts)
    :twice => ("{work} {span} twice", seconds * parts * 2)
    :times_after(n) => ("{work} {span}, {n} times", seconds * parts * n)
    :sign(n) => ("{work} {span} x{n}", seconds * parts * n)
    :times_ahead(n) => ("{work} {n} times for {time}", seconds * n)
    :each_ahead(n) => ("{work} {n} times, {time} each", seconds * n)
  }
}

test "the counted and uncounted seconds are the stated times, with their repeats" (steps: Steps) {
  var working = 0, idle = 0
  for step in steps {
    is_work = step.doing is :calf | :leg | :feet | :each_part
    if is_work { working += step.written().1 } else { idle += step.written().1 }
  }

  for link in [", then ", "; ", ". "] {
    text = steps.map(it => it.written().0).join(link)
    timing = timings([text])[0]
    expect (text, counted(timing), timing.uncounted) == (text, working, idle)
  }
}

// Timed instructions of each kind, and where their time belongs.
const timed: List<(Text, Text)> = [
  ("press her left calf for 20 seconds", "near calf 20"),
  ("knead her right calf and thigh for 21 seconds", "far calf 11, far thigh 10"),
  ("press just above her knee for 10 seconds, three times", "near knee 30"),
  ("warm your hands for 15 seconds", "uncounted 15"),
  ("wait 30 seconds", "uncounted 30"),
]

test "an instruction's time goes to the same place, whatever comes before or after it" {
  (instruction, answer) = timed[each(0..timed.size)]
  link = each("before", "after", "just before", "prior to", "once")
  doing = each("touching", "gently stretching", "you rock", "you begin to knead", "any work on")
  other = "{link} {doing} {each("her feet", "the left hip twice", "her neck, back and arms")}"
  if link == "once" and not doing.starts_with("you") { return }

  expect spent(["{instruction} {other}."]) == answer
  expect spent(["{instruction}, {other}."]) == answer
  expect spent(["{other}, {instruction}."]) == answer
  expect spent(["{other} {instruction}."]) == answer
}

test "a pause is never credited, whatever it's for" {
  pause = each("Wait", "Wait for", "Pause for about", "Rest for", "Let her rest for")
  reason = each("for her calf to soften", "until her hip lets go", "so that her back can settle")
  expect spent(["Press her left foot.", "{pause} 30 seconds {reason}."]) == "uncounted 30"
}

test "time on the oil or the wall isn't the client's" {
  expect spent(["Press her left calf.", "Warm up the oil for 30 seconds."]) == "uncounted 30"
  expect spent(["Press her left calf.", "Lean against the wall for 30 seconds."]) == "uncounted 30"
}

// No list of the things in a room can be complete, so the thing is made up.
test "time that's spent on anything else never goes to the last part" (letters: List<u8>) {
  thing = made_up_word(letters)
  for verb in ["Warm", "Lean", "Press firmly", "Walk slowly"] {
    for way in ["", " up", " out", " on", " down on", " back against", " around", " over to"] {
      for object in ["the {thing}", "a {thing}", "her {thing}", "the edge of the {thing}s"] {
        text = "{verb}{way} {object} for 9s."
        expect (text, spent(["Press her calf.", text])) == (text, "uncounted 9")
      }

      // The work does go on in the same words, if they point back to it.
      for object in ["it", "the inner line", "that point", "the tender spot"] {
        text = "{verb}{way} {object} for 9s."
        expect (text, spent(["Press her calf.", text])) == (text, "near calf 9")
      }
    }
  }
}

test "a warm-up or a rest isn't work, and a hold still is, however it's timed" {
  idle =
    each("Warm up for 9s.", "Press again with 9 seconds rest.", "Repeat with a 9-second pause.")
  expect spent(["Press her calf.", idle]) == "uncounted 9"
  work = each(
    "Hold on the exhale",
    "Press into the mat",
    "Press in a circle",
    "Hold against your knee",
    "Work up and down",
    "Hold at the top",
  )
  expect spent(["Press her calf.", "{work} for 9s."]) == "near calf 9"
  expect spent(["Press her calf.", "Hold up to a minute."]) == "near calf 60"
}

test "a bare word after a verb may be a thing, unless it's known or a way has come first" {
  (step, answer) = each(
    ("Warm towels", "uncounted 9"),
    ("Warm up towels", "uncounted 9"),
    ("Warm up there", "near calf 9"),
    ("Press down hard", "near calf 9"),
    ("Hold forearm pressure", "near calf 9"),
  )
  expect spent(["Press her calf.", "{step} for 9s."]) == answer
}

test "everyday work keeps its time, near words that could take it away" {
  text = each(
    "Rock her calf for 9s, left and right.",
    "Press her calf with your thumbs, right and left, for 9s.",
    "Sit on your right, warm left calf for 9s.",
    "Never rush the work on her left calf for 9s.",
    "Work across the fibres for 9s.",
    "Repeat one last time for 9s.",
    "Press on the same side for 9s.",
  )
  expect spent(["Press her calf.", text]) == "near calf 9"
  expect spent(["Press her calf.", "Walk around to the other side for 9s."]) == "uncounted 9"
}

test "pressing down to the mat goes on with the last part" {
  expect spent(["Bend her left knee.", "Press down to the mat for 20 seconds."]) == "near knee 20"
  expect spent(["Bend her left knee.", "Lean against the wall for 20 seconds."]) == "uncounted 20"
}

test "“to the mat” and “to the floor” make no difference to where a step's time goes" {
  step = each("Press", "Push", "Lean", "Sink slowly", "Lower it", "Kneel")
    + each("", " down", " gently down")
  (way, rest) = (each("mat", "floor"), each("", " with your palms", " against the wall", " again"))
  text = "{step} to the {way}{rest} for 9s."
  expect (text, spent(["Bend her knee.", text]))
    == (text, spent(["Bend her knee.", "{step}{rest} for 9s."]))
  expect spent(["Bend her knee.", "Walk over to the {way} cushion for 9s."]) == "uncounted 9"
}

test "a break is never credited, however it's put, and the work goes on after it" {
  (length, seconds) = each(("5 minute", 300), ("5-minute", 300), ("90 seconds", 90), ("2 min", 120))
  for form in [
    "# break", "# Break.", "# rest", "# pause", "a # break", "take a # water break", "break for #",
    "take a short break for #", "give her calf a break for #", "# of rest",
  ] {
    pause = form.replace("#", length)
    expect (pause, spent(["Press her calf.", pause])) == (pause, "uncounted {seconds}")
    expect (pause, spent(["Press her calf.", pause, "Hold 9s."])) == (pause, "near calf 9")
    for link in [", ", ", then ", " and "] {
      text = "Press her calf for 9s{link}{pause}"
      expect (text, spent([text])) == (text, "near calf 9, uncounted {seconds}")
    }
  }
}

test "work with no break in it, or next to one, keeps its time" {
  text = each(
    "Press her calf without a break for 9s.",
    "Press her calf without taking a break for 9s.",
    "Press her calf with no break for 9s.",
    "Press her calf 9s no break",
    "Press her calf after a break for 9s.",
    "Press her calf for 9s before a break.",
    "Press her calf 9s break up the knots.",
    "Break up the knots in her calf for 9s.",
    "9s rest your hands on her calf",
    "9 second hold",
  )
  expect spent(["Press her calf.", text]) == "near calf 9"
}

test "a rest that has an object or a place is a verb, unless “a” or “with” calls for a noun" {
  expect spent(["Press her calf.", "Repeat with a 9-second pause each time."]) == "uncounted 9"
  expect spent(["Press her calf.", "9 seconds rest on the calf"]) == "near calf 9"
}
