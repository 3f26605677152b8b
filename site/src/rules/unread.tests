import ./fixtures { counted, made_up_word, timings }

// The seconds that a sentence credits after work on the calf, and how many of its times are unread.
fn timed(text: Str) -> (Int, Int) {
  timing = timings(["Press her left calf.", text])[1]
  (counted(timing), timing.unread)
}

test timed {
  "Press her left calf for 30 seconds, then repeat three times." => (30, 1)
  "Press her left calf for 30 seconds and repeat three times." => (90, 0)
  "Hold for 30 seconds (about six breaths)."                   => (30, 0)
  "Press her calf two more times, 10 seconds each."            => (10, 1)
  "Hold for 1 min 30."                                         => (90, 0)
  "Work the second line."                                      => (0, 0)
  "Take a deep breath."                                        => (0, 0)
}

// Ways to give a step its time, each with the seconds that count and the times that aren't read.
const endings: List<(Text, Int, Int)> = [
  ("for 20 seconds", 20, 0),
  ("for 20-30 secs", 20, 0),
  ("for 30 seconds to 1 minute", 30, 0),
  ("for two slow breaths", 10, 0),
  ("for a minute and a half", 90, 0),
  ("for 0:30 (six breaths)", 30, 0),
  ("for 20 seconds, never more than 1 minute", 20, 0),
  ("for 10 seconds and repeat twice", 20, 0),
  ("for 10 seconds, repeating 3 times", 30, 0),
  ("twice, for a total of 30 seconds", 30, 0),
  ("a second time for 5 seconds", 5, 0),
  ("one more time for 5 seconds", 5, 0),
  ("for a second pass", 0, 0),
  ("on the out breath", 0, 0),
  ("five times", 0, 0),
  ("for a few seconds", 0, 1),
  ("for several slow breaths", 0, 1),
  ("for a couple of mins", 0, 1),
  ("for a good minute", 0, 1),
  ("for a second or two", 0, 1),
  ("for another deep breath", 0, 1),
  ("for 1,5s", 0, 1),
  ("for a slow count of five", 0, 1),
  ("every 5 seconds", 0, 1),
  ("after 1:30", 0, 1),
  ("for 20 seconds (a few breaths)", 20, 1),
  ("for 20 seconds and repeat", 20, 1),
  ("for 20 seconds and repeat on the other side", 20, 1),
  ("for 20 seconds and repeat three more times", 20, 1),
  ("for 20 seconds, twice, and repeat 3 times", 40, 1),
  ("for 20 seconds, and one more time", 20, 1),
  ("two more times for 10 seconds", 10, 1),
  ("for a few seconds and repeat", 0, 2),
]

type Picks = List<u8> where it.size <= 4

test "each time is either counted or marked, whatever else its sentence has" (picks: Picks) {
  chosen = picks.map(pick => copy endings[pick % endings.size])
  for link in [", then ", "; "] {
    text = chosen.map(it => "press her calf {it.0}").join(link)
    expect (text, timed(text)) == (text, (chosen.sum(it => it.1), chosen.sum(it => it.2)))
  }
}

// No list of vague amounts can be complete, so this one is made up.
test "an amount that the page doesn't know is marked, in any unit" (letters: List<u8>) {
  amount = made_up_word(letters)
  for unit in ["seconds", "secs", "sec", "minutes", "minute", "mins", "min", "breaths"] {
    expect (unit, timed("Hold for {amount} {unit}.")) == (unit, (0, 1))
  }
}

test "a total takes in the time and the repeats that it sums, read or not" {
  time = each("10 seconds", "10 seconds (two breaths)", "a few seconds")
  again = each("three times", "two more times", "and repeat")
  total = each("for a total of 30 seconds", "30 seconds in all")
  expect timed("Hold for {time}, {again}, {total}.") == (30, 0)
}

test "a repeat isn't marked if it has a time of its own, or brings in a side" {
  text = each(
    "Repeat on the right for 30 seconds.",
    "For 30 seconds, repeat the stretch.",
    "Repeat three times, 10 seconds each.",
    "Repeat three times and hold for 10 seconds each.",
    "Press her neck for 30 seconds on the left, then repeat on the right.",
  )
  expect timed(text) == (30, 0)
}

test "a pause isn't a repeat's own time" {
  expect timed("Repeat with a 9-second pause.") == (0, 1)
  expect timed("Hold for 10 seconds, rest for 5 seconds, and repeat three times.") == (10, 1)
}

test "the time of day isn't a time to read" { expect timed("Class starts at 10:30.") == (0, 0) }

test "a repeat doesn't own the time of a step whose verb the page doesn't know" {
  step = each("Effleurage her calf for 30 seconds", "Left calf: 30 seconds")
  expect timed("{step}{each(", repeat.", " and repeat.")}") == (30, 1)
}
