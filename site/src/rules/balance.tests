import ./fixtures { only, set_line, set_to, shared }
import ./set_times { Length }
import ./wording { Wording }

fn report(sentences: [Sentence]) -> Text {
  totals([Timetable.of(sentences)])
    .filter(it => it.left + it.right > 0)
    .map(it => "{it.area.name} {it.left}/{it.right}")
    .join(", ")
}

test "a shared sentence gives each side the same time" {
  expect report([shared("Palm her left leg for 45s.")]) == "thigh 23/23, calf 22/22"
  expect report([shared("Press her right shoulder for 10s.")]) == "shoulder 10/10"
  expect report([]) == ""
}

test "work on both feet is done in each passage, and counts for each foot" {
  expect report([shared("Palm both feet for 15s.")]) == "foot 30/30"
  expect report([only(:left, "Palm both feet for 15s.")]) == "foot 15/15"
}

test "a one-sided sentence credits the side that it names" {
  expect report([only(:left, "Press her left calf for 20s.")]) == "calf 20/0"
  expect report([only(:left, "Press her right calf for 20s.")]) == "calf 0/20"
  expect report([only(:right, "Press the calf for 20s.")]) == "calf 0/20"
}

test "a hold follows whatever came before it in its own passage" {
  sentences = [
    shared("Press her left calf."),
    only(:left, "Lift her left foot."),
    shared("Hold 5s."),
  ]
  expect report(sentences) == "calf 0/5, foot 5/0"
}

test "the largest imbalance comes first" {
  sentences = [only(:left, "Press her thigh for 1s."), only(:right, "Press her foot for 9s.")]
  expect imbalances(totals([Timetable.of(sentences)])).map(it => it.area) == [:foot, :thigh]
}

test "a set time replaces all that was read, counted or not" {
  text = "Press her left calf for 30s, wait 10 seconds, then rock her hip for a few minutes."
  sentence = set_to(only(:left, text), [set_line(5, :foot, :far)])
  expect report([sentence]) == "foot 0/5"
  timetable = Timetable.of([sentence])
  expect timetable.left[0].uncounted == 0 and timetable.left[0].unread == 0
  expect timetable.unread == [0] and length_of(timetable.left) == 5
}

test "lines for the same place add up, even past the longest length" {
  lines = [set_line(3600, :calf, :near), set_line(15, :calf, :near), set_line(1, :calf, :both)]
  expect report([set_to(only(:left, "Press."), lines)]) == "calf 3616/1"
}

test "a later hold counts each place that was set once, and leaves it on its side" {
  lines = [set_line(1, :calf, :near), set_line(1, :hip, :near), set_line(1, :calf, :near)]
  (text, answer) = each(
    ("Hold for 11 seconds.", "hip 6/0, calf 8/0"),
    ("Hold for 10 seconds each.", "hip 11/0, calf 12/0"),
    ("Hold for 10 seconds on each side.", "hip 6/0, calf 7/0"),
    ("Repeat on the other side for 11 seconds.", "hip 1/5, calf 2/6"),
  )
  work = set_to(only(:left, "Press one side of her ankle."), lines)
  expect report([work, only(:left, text)]) == answer
}

// A sentence drawn as values. `named` is the side that its words name, in the copy that's written.
type Work =
  | calf
  | ankle_side
  | lower_back
  | neck_on
  | feet
  | belly
  | own_wrist
  | hold
  | repeat_on
  | other_side

type Seconds = Int where 1 <= it <= 90

// A line of a set time, as it shows in the copy that's written. With no side, it's for both.
data Given { seconds: Length, is_calf: Bool, side: Side? }
type Givens = List<Given> where it.size <= 3

fn Given.area(self) -> Area {
  if @is_calf { :calf } else { :back }
}

data Line {
  work: Work,
  named: Side,
  seconds: Seconds,
  written_on: Side,
  is_one_sided: Bool,
  set: Givens?,
}

type Lines = List<Line> where it.size <= 6
type Lesson = List<Lines> where it.size <= 3

fn Line.sentence(self) -> Sentence {
  work = match @work {
    :calf => "Press her {@named.name} calf"
    :ankle_side => "Press one side of her {@named.name} ankle"
    :lower_back => "Palm her {@named.name} lower back"
    :neck_on => "Knead her neck on the {@named.name}"
    :feet => "With your {@named.name} hand, rub both feet"
    :belly => "Circle her belly"
    :own_wrist => "Stretch your {@named.name} wrist"
    :hold => "Hold"
    :repeat_on => "Repeat on the {@named.name}"
    :other_side => "Repeat on the other side"
  }

  wording = Wording { text: "{work} for {@seconds} seconds." }
  var sentence = Sentence { id: 0, written_on: @written_on, wording, is_one_sided: @is_one_sided }
  sentence.set_lines(@set.map(all => all.map(it => {
    set_line(
      it.seconds,
      it.area(),
      if it.side is none { :both } else if it.side == @written_on { :near } else { :far },
    )
  })))

  sentence
}

// An area that a student's hands are on. With no side, they're on both.
type Spot = (Area, Side?)

fn across(side: Side?) -> Side? { side.map(it => it.other()) }

fn distinct(spots: [Spot]) -> List<Spot> {
  var found = List<Spot>()
  for it in spots {
    if not found.has(it) { found.push(it) }
  }

  found
}

fn spend(edit spent: Map<(Area, Side), Int>, spot: Spot, seconds: Int) {
  for side in Side.all {
    if spot.1 != side.other() { spent.get_or_insert((spot.0, side), 0) += seconds }
  }
}

// What a student's hands are on when she comes to this line of a passage.
// `has_two_sides` is whether the last part that was named came with "one side of".
fn Line.touches(self, passage: Side, before: [Spot], has_two_sides: Bool) -> List<Spot> {
  side = if passage == @written_on { @named } else { @named.other() }
  match @work {
    :calf => [(:calf, side)]
    :ankle_side => [(:foot, side)]
    :lower_back => [(:back, side)]
    :neck_on => [(:neck, side)]
    :feet => [(:foot, none)]
    :belly => [(:belly, none)]
    :own_wrist => []
    :hold => before
    :repeat_on => distinct(before.map(it => (it.0, some(side))))
    :other_side if has_two_sides => before
    :other_side => before.map(it => (it.0, across(it.1)))
  }
}

test "the totals are what a student would spend, going through each passage" (lesson: Lesson) {
  expect_totals_as_spent(lesson.map(lines => lines.map(it => Line { ..it, set: none })))
}

test "they still are when some rows have a set time" (lesson: Lesson) {
  expect_totals_as_spent(lesson)
}

fn expect_totals_as_spent(lesson: [List<Line>]) {
  var spent = Map<(Area, Side), Int>()
  for lines in lesson {
    for passage in Side.all {
      var touched = List<Spot>(), has_two_sides = false
      for line in lines {
        if line.is_one_sided and line.written_on != passage { continue }
        if line.set is some(given) {
          spots = given.map(
            it => (it.area(), if passage == line.written_on { it.side } else { across(it.side) })
          )
          for i, spot in spots { spend(edit spent, spot, given[i].seconds) }
          if not given.is_empty() { (touched, has_two_sides) = (distinct(spots), false) }
          continue
        }

        touched = line.touches(passage, touched, has_two_sides)
        if line.work is not :hold | :repeat_on | :other_side {
          has_two_sides = line.work == :ankle_side
        }

        // The seconds are dealt out one at a time, from the first place.
        if touched.is_empty() { continue }
        for second in 0..line.seconds { spend(edit spent, touched[second % touched.size], 1) }
      }
    }
  }

  found = totals(lesson.map(lines => Timetable.of(lines.map(it => it.sentence()))))
  for area in Area.all {
    (left, right) = (spent.get((area, :left)) else 0, spent.get((area, :right)) else 0)
    expect found[Int(area)] == AreaTime { area, left, right }
    expect imbalances(found).any(it => it.area == area) == (left != right)
  }
}

test "a side straight after the part is the side that's worked, and where the student kneels isn't" {
  expect report([only(:left, "Press her neck on the right for 30 seconds.")]) == "neck 0/30"
  expect report([only(:left, "Kneel on her left side and press her lower back for 20 seconds.")])
    == "back 20/20"
}

test "one side of any area on the midline shows as an imbalance, however that side is named" {
  (part, area) = each(
    ("head", "head"),
    ("temples", "head"),
    ("neck", "neck"),
    ("chest", "chest"),
    ("lower back", "back"),
    ("belly", "belly"),
  )
  (whose, side, passage) = (each("the", "her", "his", "their"), each(Side.all), each(Side.all))
  named = "on {whose} {side.name}{each("", " side", "-hand side")}"
  answer = if side == :left { "{area} 30/0" } else { "{area} 0/30" }

  expect report([only(passage, "Press her {part} {named} for 30s.")]) == answer
  expect report([only(passage, "Press her {part} {named} gently for 30s.")]) == answer
  expect report([only(passage, "Rub her {part} {named}."), only(passage, "Hold 30s.")]) == answer
  expect report([shared("Press her {part} {named} for 30s.")]) == "{area} 30/30"

  // Where the student is makes no difference.
  expect report([only(passage, "Kneel {named} and press her {part} for 30s.")]) == "{area} 30/30"
  expect report([only(passage, "Press her {part} for 30s, kneeling {named}.")]) == "{area} 30/30"
}

test "work on each side in turn isn't an imbalance" {
  text = each(
    "Press her neck on the left and on the right for 30s.",
    "Press her neck on the left and right sides for 30s.",
    "Press her left and right lower neck for 30s.",
    "Press her neck on the left for 30s and on the right for 30s.",
    "Press her neck on the left side for 30s, then repeat on the right side for 30s.",
  )
  expect report([only(:left, text)]) == "neck 30/30"
}

test "a side that belongs to something else isn't the part's" {
  text = each(
    "Press her neck on your left for 30s.",
    "Rest her neck on your left knee for 30s.",
    "Kneeling at her neck on the left, press for 30s.",
    "Press her neck on the right spot for 30s.",
  )
  expect report([only(:left, text)]) == "neck 30/30"
}

test "one side of her upper or lower back shows as an imbalance, in either order of the words" {
  (side, passage, level) = (each(Side.all), each(Side.all), each("lower", "upper", "mid"))
  part = each("{side.name} {level} back", "{level} {side.name} back")
  text = "Press {each("her ", "his ", "the client’s ", "the ", "")}{part} for 30 seconds."
  expect report([only(passage, text)]) == if side == :left { "back 30/0" } else { "back 0/30" }
  expect report([shared(text)]) == "back 30/30"
}

test "her lower back is a part, even ahead of what could be a verb's object" {
  expect report([only(:left, "Press her left lower back the same way for 30s.")]) == "back 30/0"
}

test "a side that's set off from its part, or comes after the time, shows as an imbalance" {
  (part, area) = each(("back", "back"), ("neck", "neck"), ("shoulders", "shoulder"))
  (side, passage) = (each(Side.all), each(Side.all))
  ending = each(
    " on the {side.name} for 30s",
    " ({side.name} side) for 30s",
    ", {side.name} side only, for 30s",
    " for 30 seconds on the {side.name}",
    " for half a minute, on her {side.name} side",
    " for 30s ({side.name} side)",
    " for 30s on the {side.name} with your {side.other().name} hand",
  )
  text = "Knead her {part}{ending}."
  expect report([only(passage, text)]) == if side == :left { "{area} 30/0" } else { "{area} 0/30" }
  expect report([shared(text)]) == "{area} 30/30"
}

test "such a side makes no imbalance if it isn't the only side that's worked" {
  (text, answer) = each(
    ("Knead her neck for 30s on the left and 30s on the right.", "neck 30/30"),
    ("Knead her neck (left and right sides) for 30s.", "neck 30/30"),
    ("Knead her neck, left hand on the mat, for 30s.", "neck 30/30"),
    ("Knead her neck, left side up, for 30s.", "neck 30/30"),
    ("Rest her hands on the left for 30s.", "hand 30/30"),
    ("Knead both feet on the left for 30s.", "foot 30/30"),
  )
  expect report([only(:left, text)]) == answer
}

test "time goes to the side that the sentence names for it" {
  expect report([only(:left, "Press her back gently on the left for 30s.")]) == "back 30/0"
  expect report([only(:left, "Press her calf on the right for 30s.")]) == "calf 0/30"
  expect report([
    only(:left, "Press her left calf for 30s."),
    only(:left, "Repeat on the right for 20s."),
  ]) == "calf 30/20"
}

test "a side counts alike ahead of its part and after it, whatever is said of the manner" {
  (side, passage) = (each(Side.all), each(Side.all))
  part = each("lower back", "neck", "calf", "inner thigh", "shoulder blade")
  manner = each(
    "",
    " gently",
    " slowly and firmly",
    " with your palms",
    " with your left thumb",
    " twice",
    " very deeply",
  )
  answer = report([only(passage, "Press her {side.name} {part}{manner} for 30s.")])
  for ending in [" on the {side.name} for 30s", " for 30s on her {side.name} side"] {
    text = "Press her {part}{manner}{ending}."
    expect (text, report([only(passage, text)])) == (text, answer)
  }

  // A side of its own comes first.
  text = "Press her {side.name} {part}{manner} on the {side.other().name} side for 30s."
  expect (text, report([only(passage, text)])) == (text, answer)
}

test "“both” is both sides, whatever the part" {
  (part, area) =
    each(("hamstrings", "thigh"), ("big toes", "foot"), ("shoulder blades", "shoulder"))
  text = "Press {each("both", "both her", "both of her")} {part} for 30s."
  expect report([only(:left, text)]) == "{area} 30/30"
  expect report([only(:left, "Press both sides of her calf for 30s.")]) == "calf 30/0"
}

test "going on to the other side counts as naming the part again" {
  (side, passage, part) = (each(Side.all), each(Side.all), each("calf", "leg", "lower back"))
  (work, other) = ("Press her {side.name} {part} for 30s", side.other().name)
  hold = only(passage, "Hold for 4s.")
  answer = report([only(passage, work), only(passage, "Press her {other} {part} for 20s"), hold])
  for again in [
    "repeat on the {other} for 20s", "repeat for 20s on her {other} side",
    "press gently on the other side for 20s", "do the same on the {other} for 20s",
    "on the {other} for 20s", "20s on the {other}", "now the {other} for 20s",
  ] {
    expect (again, report([only(passage, work), only(passage, again), hold])) == (again, answer)
    for link in [", then ", " and ", "; "] {
      text = "{work}{link}{again}"
      expect (text, report([only(passage, text), hold])) == (text, answer)
    }
  }
}

test "a side that isn't where the work is moves no time" {
  text = each(
    "Kneel on her right.",
    "Stay on her right side.",
    "Lean to the left, then the right.",
    "Kneel on her left, then on her right.",
    "She lies on her right side.",
    "Press with your left hand, then the right.",
    "Hold, kneeling on her right.",
    "Rest her foot on the right.",
    "On the right, kneel down.",
    "Press the other side of the tendon.",
    "Press on the other side of her ankle.",
    "Press her foot on the right side of the bone.",
  )
  sentences = ["Press her left foot.", text, "Hold for 5s."].map(it => only(:left, it))
  expect report(sentences) == "foot 5/0"
}

test "a repeat on the side that's just been worked stays there" {
  expect report([
    only(:left, "Press her left calf for 30 seconds."),
    only(:left, "Repeat on the left for 20 seconds."),
  ]) == "calf 50/0"
}

test "the other side of both sides is still both" {
  expect report([
    only(:left, "Knead both shoulders for 30 seconds."),
    only(:left, "Repeat on the other side for 20 seconds."),
  ]) == "shoulder 50/50"
}

test "the other side of an ankle isn't the other foot" {
  text = "Press one side of her left ankle for 30 seconds, then the other side for 30 seconds."
  expect report([only(:left, text)]) == "foot 60/0"
  expect imbalances(totals([Timetable.of([only(:left, text)])])).map(it => it.area) == [:foot]
  text_of_calf = "Press her left calf for 30 seconds, then the other side for 30 seconds."
  expect report([only(:left, text_of_calf)]) == "calf 30/30"
}

test "after one side of a limb's part, the other side is more work on that part" {
  (side, passage) = (each(Side.all), each(Side.all))
  part = "her {side.name} {each("shin", "upper arm", "leg", "calf and thigh", "shoulder blade")}"
  work = "{each("Press", "Thumb along")} one side of {part} for 30s"
  hold = only(passage, "Hold for 4s.")
  answer = report([only(passage, "Press {part} for 50s."), hold])
  for again in ["the other side for 20s", "repeat on the opposite side for 20s"] {
    expect (again, report([only(passage, "{work}, then {again}."), hold])) == (again, answer)
    expect (again, report([only(passage, work), only(passage, again), hold])) == (again, answer)
  }
}

test "on the midline, the other side is still across the body" {
  text = "Press one side of her left lower back for 30s, then the other side for 20s."
  expect report([only(:left, text)]) == "back 30/20"
}
