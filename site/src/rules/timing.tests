// How a time is shared, multiplied and accounted for. Which part it goes to is tested beside the
// rule that decides that, such as owners.stet, part_sides.stet or pauses.stet.
import ./fixtures { counted, spent, timings }

test "several parts share the time, in whole seconds" {
  expect spent(["Palm her left leg for 45 seconds."]) == "near thigh 23, near calf 22"
  expect spent(["Knead her calf, knee and thigh for 20s."])
    == "near calf 7, near knee 7, near thigh 6"
  expect spent(["Knead her calf and thigh for 20s each."]) == "near calf 20, near thigh 20"
  expect spent(["Press her heel and toes for 20s."]) == "near foot 20"
}

test "each clause has its own time" {
  expect spent(["Lift her left foot and press the calf for 10s, then the thigh for 20s."])
    == "near calf 10, near thigh 20"
  expect spent(["Press her calf for 10s and her thigh for 20s."]) == "near calf 10, near thigh 20"
  expect spent(["Press her calf for 10s, then rest for 5s."]) == "near calf 10, uncounted 5"
}

test "repeats multiply the time of their own clause" {
  expect spent(["Press her calf for 10 seconds, three times."]) == "near calf 30"
  expect spent(["Press her calf for 10 seconds and repeat twice."]) == "near calf 20"
  expect spent(["Press her calf 3 times and hold for 5 seconds each."]) == "near calf 15"
  expect spent(["Rock her hip five times, then hold for 10 seconds."]) == "near hip 10"
  expect spent(["Circle her ankle five times, about 20 seconds."]) == "near foot 20"
  expect spent(["Press her calf 3 times, 10 seconds each."]) == "near calf 30"
  expect spent(["Circle her ankle five times in 20 seconds."]) == "near foot 20"
  expect spent(["Press her calf and thigh for 10s each, three times."])
    == "near calf 30, near thigh 30"
  expect spent(["Rock her hip five times, then press her calf and thigh for 10s each."])
    == "near calf 10, near thigh 10"
}

// A step of a lesson, drawn as values so that its seconds are known without reading its words.
type Length = Int where 1 <= it <= 150
type Count = Int where 2 <= it <= 12
type Unit = seconds | short | minutes | breaths | clock | mixed | range | halves

type Repeat =
  | once
  | twice
  | times_after(Count)
  | times_ahead(Count)
  | sign(Count)
  | each_ahead(Count)

type Doing = calf | leg | feet | each_part | own_hands | waiting | watching
data Step { doing: Doing, length: Length, unit: Unit, repeat: Repeat }
type Steps = List<Step> where 1 <= it.size <= 4

table written(unit: Unit, n: Int) -> (Text, Int) {
  :seconds | _ => ("{n} seconds", n)
  :short   | _ => ("{n}s", n)
  :minutes | _ => ("{n} min", n * 60)
  :breaths | _ => ("{n} slow breaths", n * 5)
  :clock   | _ => ("{n / 60}:{(n % 60).zero_pad(2)}", n)
  :mixed   | _ => ("2 minutes and {n} seconds", 120 + n)
  :range   | _ => ("{n}-{n + 5} seconds", n)
  :halves  | _ => ("{n} and a half minutes", n * 60 + 30)
}

// A step's words, and the seconds that it states.
fn Step.written(self) -> (Text, Int) {
  (time, seconds) = written(@unit, @length)
  (work, parts) = match @doing {
    :calf => ("press her left calf", 1)
    :leg => ("palm her right leg", 1)
    :feet => ("squeeze both feet", 1)
    :each_part => ("knead her hip, knee and shoulder", 3)
    :own_hands => ("shake out your hands", 1)
    :waiting => ("wait", 1)
    :watching => ("watch her face", 1)
  }

  span = if parts > 1 { "for {time} each" } else { "for {time}" }
  match @repeat {
    :once => ("{work} {span}", seconds * parts)
    :twice => ("{work} {span} twice", seconds * parts * 2)
    :times_after(n) => ("{work} {span}, {n} times", seconds * parts * n)
    :sign(n) => ("{work} {span} x{n}", seconds * parts * n)
    :times_ahead(n) => ("{work} {n} times for {time}", seconds * n)
    :each_ahead(n) => ("{work} {n} times, {time} each", seconds * n)
  }
}

test "the counted and uncounted seconds are the stated times, with their repeats" (steps: Steps) {
  var working = 0, idle = 0
  for step in steps {
    is_work = step.doing is :calf | :leg | :feet | :each_part
    if is_work { working += step.written().1 } else { idle += step.written().1 }
  }

  for link in [", then ", "; ", ". "] {
    text = steps.map(it => it.written().0).join(link)
    timing = timings([text])[0]
    expect (text, counted(timing), timing.uncounted) == (text, working, idle)
  }
}

const word_pool = """
  left right her your the both of and then , . - x times each for press palm hold shake with not
  hand leg back feet 1.5 20 1:30 a half seconds minute
  """

test "any jumble of a teacher's words can be timed" (picks: List<u8>) {
  words = word_pool.words().list()
  text = picks.map(pick => "{words[pick % words.size]}").join(" ")
  _ = spent([text, text])
}

const phrase_pool: List<Text> = [
  "hold", "press", "watch", "steadies", "she lies", "with", "on her back", "her neck", "the knee",
  "your hand", "on", "on the left", "on the right", "of", "and", "then", "while", "as", "before",
  "after", ",", "for 10s",
]

type Picks = List<u8> where it.size <= 30

test "any jumble of a teacher's phrases can be timed, and loses no second" (picks: Picks) {
  chosen = picks.map(pick => phrase_pool[pick % phrase_pool.size])
  timing = timings([chosen.join(" ")])[0]
  expect counted(timing) + timing.uncounted == 10 * chosen.count(it => it == "for 10s")
}
