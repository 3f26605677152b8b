test "a length is whole seconds, or minutes and seconds" {
  (typed, seconds) = each(
    ("90", 90),
    ("1:30", 90),
    (" 01:30 ", 90),
    ("1", 1),
    ("3600", 3600),
    ("60:00", 3600),
    ("0:59", 59),
  )
  expect read_length(typed) == Length.of(seconds)
}

test "anything else is refused" {
  typed = each(
    "0",
    "1.5",
    "1:75",
    "-5",
    "60:01",
    "soon",
    "",
    " ",
    "0:00",
    "3601",
    "0:60",
    "1:5",
    "1:005",
    ":30",
    "1:",
    "+5",
    "1:-5",
    "1:+5",
    "1:00:00",
    "1 30",
    "30s",
    "1e2",
    "99999999999999999999",
    "9223372036854775807:00",
  )
  expect read_length(typed) is none
}

test "every length reads back as it's shown, and as a number" {
  for seconds in 1..=3600 {
    expect read_length(clock(seconds)) == Length.of(seconds)
      and read_length("{seconds}") == Length.of(seconds)
  }
}

test "what a copy is credited is set unchanged, if no line is edited" (
  lines: List<SetLine>,
  passage: Side,
) {
  credits = lines.map(it => Credit { place: it.place, seconds: it.seconds })
  expect lines_of(drafts_of(credits, passage), passage) == lines
}

test "a line names the client's side as it is in that copy, and a place with no time gets none" {
  credits = [
    Credit { place: Place { area: :thigh, reach: :far }, seconds: 1 },
    Credit { place: Place { area: :calf, reach: :far }, seconds: 0 },
  ]
  expect drafts_of(credits, :right) == [Draft { id: 1, length: "0:01", area: :thigh, sides: :left }]
}

test "one length that's refused stops every line" {
  good = Draft { id: 1, length: "10", area: :calf, sides: :left }
  expect lines_of([good, Draft { ..good, length: "soon" }], :left) is none
}
