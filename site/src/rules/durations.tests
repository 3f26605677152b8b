import ./wording { Wording }

fn seconds(text: Str) -> List<Int> {
  durations(Reading(Wording { text }, :left)).map(it => Int(it.value))
}

fn count(text: Str) -> Int? {
  terms = Reading(Wording { text }, :left).terms
  Int(try repeats(terms, 0, terms.size())?.value)
}

test "a time can be written in many ways" {
  text = each(
    "90 seconds",
    "90s",
    "a total of 90 seconds",
    "a 90-second hold",
    "ninety secs",
    "1.5 min",
    "1½ minutes",
    "1 1/2 minutes",
    "1:30",
    "1:30 min",
    "1m30s",
    "1 minute and 30 seconds",
    "a minute and a half",
    "one and a half minutes",
    "eighteen slow breaths",
    "90-120 seconds",
    "90 to 120 seconds",
    "90 seconds to 2 minutes",
    "line 2 - 90 seconds",
  )
  expect seconds("Hold for {text}.") == [90]
}

test "words and fractions" {
  expect seconds("Hold forty-five seconds, then half a minute, then .5 min.") == [45, 30, 30]
  expect seconds("Press 10 seconds and 20 seconds.") == [10, 20]
  expect seconds("Rest an hour, then a full minute, then 2 hours.") == [3600, 60, 7200]
}

test "a time is rounded to a whole second" {
  expect seconds("2.4 seconds, 2.5 seconds, 0.33 minutes") == [2, 3, 20]
}

test "a time that isn't spent isn't counted" {
  text = each(
    "With 10 seconds left, slow down.",
    "You have about 20 seconds left for the calf.",
    "Press every 5 seconds.",
    "Do it a second time.",
    "Press the second line.",
    "Ease off for the last 5 seconds.",
    "Take a breath.",
    "Class starts at 10:30.",
    "Hold for 99999999999999999999 seconds.",
    "",
  )
  expect seconds(text).is_empty()
}

test "a side after a time doesn't make it the time that's left" {
  expect seconds("30 seconds left calf") == [30]
  expect seconds("Press for 10 seconds right above her knee.") == [10]
}

test "repeats" {
  expect count("Hold 10s, three times") == 3 and count("Hold 10s twice") == 2
  expect count("Hold 10s x4") == 4 and count("Hold 5 × 10s") == 5 and count("3-5 times") == 3
  expect count("Hold 10s") is none
}

test "a number is read whole" {
  expect seconds("Hold for one hundred twenty seconds.") == [120]
  expect seconds(".5 min on her calf") == [30]
  expect seconds("Hold for 1/4 minute, then 1,000 seconds.") == [15, 1000]
}

// A number up to 999, spelled out with no help from the code that reads it.
fn spelled(n: Int, link: Str) -> Text {
  small = """
    zero one two three four five six seven eight nine ten eleven twelve thirteen fourteen fifteen
    sixteen seventeen eighteen nineteen
    """.words()
    .list()
  round = "twenty thirty forty fifty sixty seventy eighty ninety".words().list()
  if n < 20 { return small[n] }
  if n < 100 {
    return "{round[n / 10 - 2]}" + if n % 10 == 0 { "" } else { "-{small[n % 10]}" }
  }

  "{small[n / 100]} hundred" + if n % 100 == 0 { "" } else { "{link}{spelled(n % 100, link)}" }
}

test "every whole number reads back, in words or in digits" {
  n = each(1..1000)
  for number in [spelled(n, " "), spelled(n, " and ").replace("one hundred", "a hundred")] {
    expect (number, seconds("Hold for {number} seconds.")) == (number, [n])
  }

  expect seconds("Hold for {n % 9 + 1},{n.zero_pad(3)} seconds.") == [(n % 9 + 1) * 1000 + n]
}

test "a fraction reads back, however it's written and wherever it stands" {
  (quarters, point, slash, sign, words) = each(
    (1, ".25", "1/4", "¼", "a quarter"),
    (2, ".5", "1/2", "½", "a half"),
    (3, ".75", "3/4", "¾", "three quarters"),
  )
  (name, article, length) = each(("minute", "a", 60), ("hour", "an", 3600), ("hr", "an", 3600))
  (opening, whole) = (each("", "Hold for ", "Hold (", "It should last "), each(1, 12))
  fraction = quarters * length / 4
  for number in [point, slash, sign, words, "{words} of {article}", "{slash} of one"] {
    expect (number, seconds("{opening}{number} {name}")) == (number, [fraction])
  }

  for number in ["{whole}{point}", "{whole} {slash}", "{whole}{sign}", "{whole} and {words}"] {
    expect (number, seconds("{opening}{number} {name}s")) == (number, [whole * length + fraction])
  }
}

test "a number reaches its unit or its repeats over the words between" {
  n = each(2, 5, 12)
  number = each("{n}", spelled(n, " "))
  manner = each("easy", "extra", "slow, deep", "long and even", "more calm")
  expect seconds("Hold for {number} {manner} breaths.") == [n * 5]
  for text in ["{number} sets of 10s", "10s, {number} repetitions", "{number} 10-second presses"] {
    expect (text, count(text), seconds(text)) == (text, n, [10])
  }
}

test "one length of time is counted once, though it's written with two numbers" {
  expect seconds("Hold for 0:30-1:00.") == [30]
  expect seconds("Hold for 30 seconds (about six breaths).") == [30]
}

type Length = Int where 1 <= it <= 600
type Form = plain | clock | mixed
type Link = hyphen | dash | long_dash | to | either | between

table written(form: Form, n: Int) -> Text {
  :plain | _ => "{n} seconds"
  :clock | _ => "{n / 60}:{(n % 60).zero_pad(2)}"
  :mixed | _ => "{n / 60} min {n % 60} sec"
}

table ranged(link: Link, from: Str, to: Str) -> Text {
  :hyphen    | _ | _ => "{from}-{to}"
  :dash      | _ | _ => "{from} – {to}"
  :long_dash | _ | _ => "{from}—{to}"
  :to        | _ | _ => "{from} to {to}"
  :either    | _ | _ => "{from} or {to}"
  :between   | _ | _ => "between {from} and {to}"
}

test "any range counts as its shorter end" (a: Length, b: Length, forms: (Form, Form), link: Link) {
  in_full = ranged(link, written(forms.0, a), written(forms.1, b))
  for text in [in_full, ranged(link, "{a}", "{b} seconds")] {
    expect (text, seconds("Hold for {text}.")) == (text, [min(a, b)])
  }
}

test "saying a time again, or its total or its limit, adds nothing" (a: Length, form: Form) {
  (time, total) = (written(form, a), written(form, a * 3))
  for remark in [" ({a}s)", " (about {a / 5} breaths)", ", never more than {total}"] {
    expect (remark, seconds("Hold for {time}{remark}.")) == (remark, [Int(a)])
  }

  for sum in [", for a total of {total}", " ({total} total)", ", {total} in all"] {
    expect (sum, seconds("Hold for {time}, three times{sum}.")) == (sum, [a * 3])
    expect seconds("Press her calf for {time} and her thigh for {a * 2}s{sum}.") == [a, a * 2]

    // The total of another step is a time of its own.
    expect seconds("Hold for {time}, then rock her hip three times{sum}.") == [a, a * 3]
  }
}

test "the seconds after a minute needn't be named" { expect seconds("Hold for 1 min 30.") == [90] }

test "a time reads the same without the word “seconds”, whatever is said next" (length: Length) {
  (minutes, rest) = (length / 60 + 1, length % 60)
  for time in [
    "{minutes} min {rest}",
    "{minutes}m{rest.zero_pad(2)}",
    "{minutes} minutes {spelled(rest % 50 + 10, "")}",
  ] {
    for next in [
      "", ".", ", then rest", " on each side", " and release", " using your thumbs", " gently",
      " 3 times", " x3", " total", " to warm it", " - 20 min", " or 20 minutes",
    ] {
      (short, full) = ("Hold for {time}{next}", "Hold for {time} seconds{next}")
      expect (short, seconds(short), count(short)) == (short, seconds(full), count(full))
    }
  }
}

test "a number after the minutes isn't seconds if it counts something else" {
  next = each(
    "3 times",
    "12 times",
    "3 x",
    "10-12 times",
    "2 or 3 times",
    "10 more times",
    "10 slow circles",
    "2 inches above her knee",
    "2-3 finger widths below it",
    "15 cm from the mat",
    "45° from the mat",
    "one at a time",
    "one hand on her knee",
    "90",
    "1.5",
  )
  expect seconds("Hold for 1 minute {next}.") == [60]
  expect count("Hold for 1 minute {next}.") == count("Hold {next}.")
}
