import test_tabs { css }
import ./helpers { column, credits, open_left_only, open_with, outline }

with test_tabs

const left_ankle = "Rotate her left ankle clockwise for 20 seconds."
const right_ankle = "Rotate her right ankle counterclockwise for 20 seconds."

test "a circle turns the other way on the other side, in the handout too, and nothing is asked" {
  tab = open_with([left_ankle])
  expect column(tab, "Right") == [right_ankle]
  expect tab.texts(css(".painted .swapped")) == ["left", "clockwise", "right", "counterclockwise"]
  expect tab.count(css(".question, .doubts, .painted .ink-kept")) == 0
  expect outline(tab) == ["0:20 foot", "foot 0:20"]
  tab.click("Lefts and rights in Left 1.1")
  expect tab.texts(css(".rulings .phrase > span")) == ["left"]
  tab.press("escape")
  tab.click("Handout")
  expect tab.texts(css(".handout li")) == [left_ankle, right_ankle]
}

test "every direction is reversed with its capitals, even in a sentence with no side" {
  tab = open_with([
    "Circle her left wrist clockwise, then counterclockwise.",
    "Now counterclockwise.",
    "Clockwise circles loosen her left hip.",
    "Go CLOCKWISE.",
  ])
  expect column(tab, "Right") == [
    "Circle her right wrist counterclockwise, then clockwise.",
    "Now clockwise.",
    "Counterclockwise circles loosen her right hip.",
    "Go COUNTERCLOCKWISE.",
  ]
  expect tab.is_visible("Lefts and rights in Left 1.1")
    and not tab.is_visible("Lefts and rights in Left 1.2")
}

test "the belly is circled the same way from either side, but only in its own sentence" {
  belly = each("belly", "abdomen")
  tab = open_with([
    "Circle her {belly} clockwise with your left hand for 1 minute.",
    "Circle clockwise.",
  ])
  expect column(tab, "Right") == [
    "Circle her {belly} clockwise with your right hand for 1 minute.",
    "Circle counterclockwise.",
  ]
  expect tab.texts(css(".painted .ink-kept")) == ["clockwise", "clockwise"]
  expect tab.texts(css(".painted .swapped")) == ["left", "right", "clockwise", "counterclockwise"]
  expect credits(tab) == ["1:00 belly, both sides", "1:00 belly, both sides"]
}

test "naming the belly in the copy that she wrote turns the other copy's circle back" {
  tab = open_with(["Circle clockwise."])
  expect column(tab, "Right") == ["Circle counterclockwise."]
  tab.type("Left 1.1", "Circle her belly clockwise.")
  expect column(tab, "Left") == ["Circle her belly clockwise."]
  expect column(tab, "Right") == ["Circle her belly clockwise."]
}

test "a belly circle's sides are swapped until both are ruled not to be sides" {
  text = "Circle her belly clockwise, up the right side and down the left side, for 1 minute."
  tab = open_with([text])
  expect column(tab, "Right")
    == ["Circle her belly clockwise, up the left side and down the right side, for 1 minute."]
  tab.click("Lefts and rights in Left 1.1")
  tab.type("Meaning of “the right side”", "Not a side: keep “right” in both")
  tab.type("Meaning of “the left side”", "Not a side: keep “left” in both")
  tab.press("escape")
  expect column(tab, "Left") == [text] and column(tab, "Right") == [text]
  expect credits(tab) == ["1:00 belly, both sides", "1:00 belly, both sides"]
}

test "a belly that she only lies on keeps no direction" {
  tab = open_with([
    "With the client on her stomach, rotate her left ankle clockwise for 10 seconds.",
  ])
  expect column(tab, "Right")
    == ["With the client on her stomach, rotate her right ankle counterclockwise for 10 seconds."]
  expect outline(tab) == ["0:10 foot", "foot 0:10"]
}

test "a direction that's changed in the other copy turns the first one round, until it's undone" {
  tab = open_with([left_ankle])
  tab.type("Right 1.1", "Rotate her right ankle clockwise for 20 seconds.")
  expect column(tab, "Left") == ["Rotate her left ankle counterclockwise for 20 seconds."]
  tab.click("Undo")
  expect column(tab, "Left") == [left_ankle] and column(tab, "Right") == [right_ankle]
}

test "a copy that's kept to its side keeps its direction" {
  tab = open_with([left_ankle])
  tab.click("Right only, 1.1")
  expect column(tab, "Right") == [right_ankle] and column(tab, "Left").is_empty()
  expect tab.texts(css(".gap")) == ["The left foot gets 20 seconds less than the right."]
}

test "the teacher's own spelling comes back after the other copy is edited or kept to its side" {
  text = "Make an anticlockwise turn of her left {each("ankle", "ankle along the left edge")}"
  tab = open_with([text])
  expect tab.value("Right 1.1").starts_with("Make a clockwise turn of her right ankle")
  tab.press_in("Right 1.1", "end")
  tab.press(".")
  expect column(tab, "Left") == ["{text}."]
  tab.click("Right only, 1.1")
  tab.reload()
  tab.click("Right only, 1.1")
  expect column(tab, "Left") == ["{text}."]
}

test "a set time is marked when its direction is changed, and not when that's mirrored" {
  set: List<Text> = ["0:30 left foot", "set by you", "0:30 right foot", "set by you"]
  tab = open_with([left_ankle])
  tab.click("Time of Right 1.1")
  expect tab.texts(css("dialog h2")) == ["Time in the right passage"]
  tab.type("Length of line 1", "0:30")
  tab.click("Apply")
  expect credits(tab) == set and outline(tab) == ["0:30 foot", "foot 0:30"]
  tab.type("Left 1.1", "Rotate her left ankle counterclockwise for 20 seconds.")
  expect tab.texts(css(".credits .unchecked")) == ["check time", "check time"]
  tab.type("Left 1.1", left_ankle)
  expect credits(tab) == set
}

test "a circle on her belly keeps its direction, whatever the belly is called" {
  texts: List<Text> = [
    "Finish the abdominal massage with clockwise circles.",
    "Stack your hands, place them on their abdomen and circle clockwise for 1 minute.",
    "Keep your belly movements clockwise.",
    "Begin your abdomen routine with slow clockwise circles.",
    "Follow the colon clockwise.",
    "Circle her tummy clockwise for 1 minute.",
  ]
  expect column(open_with(texts), "Right") == texts
}

test "the belly gets its time by those names too" {
  tab = open_with(["Circle her {each("tummy", "abs", "hara")} clockwise for 1 minute."])
  expect credits(tab) == ["1:00 belly, both sides", "1:00 belly, both sides"]
  expect column(tab, "Right") == column(tab, "Left")
}

test "a belly that's lain on, the student's or a muscle's leaves a limb's circle to be reversed" {
  texts = [
    "With the client on her tummy, rotate her left ankle clockwise for 10 seconds.",
    "Move from your belly as you rotate her left hip clockwise.",
    "Hold her left foot against your belly and rotate the ankle clockwise.",
    "Lean from the waist and rotate her left ankle clockwise.",
    "Circle the belly of her left calf clockwise.",
    "Press her left calf for 30 seconds, using abdominal breathing.",
  ]
  tab = open_with(texts)
  expect column(tab, "Right")
    == texts.map(it => it.replace("left", "right").replace("clockwise", "counterclockwise"))
  expect credits(tab) == ["0:10 left foot", "0:10 right foot", "0:30 left calf", "0:30 right calf"]
}

test "one-sided work with a direction is counted, and shows as an imbalance" {
  tab = open_left_only(["Take her left ankle and rotate clockwise for 20 seconds."])
  expect credits(tab) == ["0:20 left foot"]
  expect tab.texts(css(".gap")) == ["The right foot gets 20 seconds less than the left."]
}

test "a direction neither loses time nor moves it to another side" {
  (text, answer) = each(
    ("Rub her back clockwise on the left side for 20 seconds.", "0:20 left side of the back"),
    (
      "Place your left hand on her belly and circle clockwise for 1 minute.",
      "1:00 belly, both sides",
    ),
    ("Rotate her ankle clockwise on the right for 20 seconds.", "0:20 right foot"),
    (
      "Rotate her left ankle clockwise for 20 seconds, then counterclockwise for 20 seconds.",
      "0:20 left foot, 0:20 left foot",
    ),
  )
  expect credits(open_left_only([text])).join(", ") == answer
}

test "a hold on the exhalation goes on with the last part" {
  tab = open_left_only([
    "Press her left calf for 30 seconds.",
    "Hold on the exhalation for 20 seconds.",
  ])
  expect credits(tab) == ["0:30 left calf", "0:20 left calf"]
}
