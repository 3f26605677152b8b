import test_tabs { css, open_tab, wait }
import ./helpers { credits, open_left_only, open_on, open_with, outline }
import ./rules/fixtures { set_line, set_to, shared }
import ./rules/sentence { Sentence }

with test_tabs

test "the example's times are totalled for each area" {
  tab = open_tab("/")
  expect tab.texts(css(".label.left")) == [
    "0:15 shoulder", "0:20 upper arm", "0:20 forearm", "0:15 hip", "0:25 hand", "1:00 thigh",
    "1:20 calf", "0:30 foot",
  ]
  expect tab.texts(css(".label.right")) == [
    "shoulder 0:15", "upper arm 0:20", "forearm 0:20", "hip 0:15", "hand 0:25", "thigh 1:00",
    "calf 1:00", "foot 0:30",
  ]
  expect tab.texts(css(".side-totals dd")) == ["4:25", "4:05"]
  expect tab.texts(css(".length")) == ["3:05", "2:45", "1:20", "1:20"]
  expect tab.texts(css(".gap")) == ["The right calf gets 20 seconds less than the left."]
  expect tab.is_visible("1 area is uneven") and tab.count(css(".area.uneven")) == 2
}

test "mirroring the one-sided sentence evens the example out" {
  tab = open_tab("/")
  tab.click("Left only, 1.4")
  expect tab.is_visible("Both sides are even") and tab.count(css(".area.uneven")) == 0
  expect tab.texts(css(".side-totals dd")) == ["4:25", "4:25"]
}

test "sides with the same total can still be uneven" {
  tab = open_with(["Press her left foot for 10s.", "Press her left knee for 10s."])
  tab.click("Left only, 1.1")
  tab.click("Right only, 1.2")
  expect tab.texts(css(".side-totals dd")) == ["0:10", "0:10"]
  expect tab.texts(css(".gap")) == [
    "The left knee gets 10 seconds less than the right.",
    "The right foot gets 10 seconds less than the left.",
  ]
}

test "each copy says where its time goes, and the student gets none" {
  tab = open_with(["Shake your left hand for 10s."])
  expect tab.is_visible("Nothing is timed yet") and tab.count(css(".area.timed")) == 0
  expect credits(tab) == ["0:10 not counted", "0:10 not counted"]
  tab.type("Left 1.1", "Press her right hip for 10s, then her belly for 5s.")
  expect credits(tab)
    == ["0:10 right hip", "0:05 belly, both sides", "0:10 left hip", "0:05 belly, both sides"]
}

test "an area can be picked, to mark the sentences that work on it" {
  tab = open_tab("/")
  tab.click("Show why the calf is uneven")
  expect tab.texts(css(".copy.lit .credits"))
    == ["1:00 left calf", "1:00 right calf", "0:20 left calf"]
  tab.click("Right foot, 0:30")
  expect tab.texts(css(".copy.lit .credits")) == ["0:30 left foot", "0:30 right foot"]
  tab.press_in("Right foot, 0:30", "enter")
  expect tab.count(css(".copy.lit")) == 0
}

test "a hold after a one-sided sentence goes to a different place in each copy" {
  tab = open_with(["Press her left calf.", "Lift her left foot.", "Hold 5s."])
  tab.click("Right only, 1.2")
  expect credits(tab) == ["0:05 left calf", "0:05 right foot"]
}

test "time on the client's right is shaded on the right of the outline, by its label" {
  tab = open_with(["Press her left calf for 10s."])
  tab.click("Right only, 1.1")
  expect tab.count(css(".area.timed")) == 1
  (figure, shaded) = (tab.bounding_box(css("#balance > svg")), tab.bounding_box(css(".area.timed")))
  expect shaded.x > figure.x + figure.width / 2.0
  expect shaded.overlaps(tab.bounding_box(css(".label.right circle")))
}

test "Show why goes to the sentence that's the cause, and not to the first on that area" {
  var texts = List.filled(22, "Breathe."[..])
  (texts[0], texts[21]) = ("Press her left calf for 10s.", "Knead her left calf for 5s.")
  tab = open_with(texts)
  tab.resize(1200, 700)
  tab.click("Left only, 1.22")
  tab.click("Name of the script")
  expect tab.bounding_box("Left 1.22").y > 700.0
  tab.click("Show why the calf is uneven")
  wait(1s)
  expect 0.0 < tab.bounding_box("Left 1.22").y < 700.0
}

test "on a desktop, a row's credits use the width of their column" {
  tab = open_with(["Palm her left leg for 20 seconds."])
  for width in [1100, 1200, 1280, 1440] {
    tab.resize(width, 800)
    tops = ["left thigh", "left calf", "right thigh", "right calf"].map(
      it => tab.bounding_box(css(".credits li", text: "0:10 {it}")).y
    )
    expect tops.all(it => it == tops[0])
  }
}

test "the keyboard can find out why a time isn't counted" {
  tab = open_with(["Wait for 10s."])
  tab.press_in("Left 1.1", "tab")
  wait(1s)
  expect tab.is_visible("No part of the client’s body is worked for this time")
}

test "the student's own time, or a pause, doesn't go to the part that's worked next" {
  tab = open_with([
    "Warm your hands for 15 seconds before touching her feet.",
    "Wait 30 seconds before pressing her left calf again.",
    "Let her rest on her back for 2 minutes.",
  ])
  expect credits(tab) == [
    "0:15 not counted", "0:15 not counted", "0:30 not counted", "0:30 not counted",
    "2:00 not counted", "2:00 not counted",
  ]
  expect tab.is_visible("Nothing is timed yet")
}

test "the student's limb and a thing get none of the client's time" {
  (text, answer) = each(
    ("Apply forearm pressure to her left thigh for 30 seconds.", "0:30 left thigh"),
    ("Place one foot on her left thigh and press for 30 seconds.", "0:30 left thigh"),
    ("Stretch your left wrist and the forearm for 10 seconds.", "0:10 not counted"),
    ("Warm the neck pillow for 2 minutes.", "2:00 not counted"),
  )
  expect credits(open_left_only([text])).join(", ") == answer
}

test "a break isn't counted, and the work goes on after it" {
  tab = open_left_only([
    "Press her left calf for 30 seconds.",
    "5 minute break",
    "Hold for 20 seconds.",
  ])
  expect credits(tab) == ["0:30 left calf", "5:00 not counted", "0:20 left calf"]
  expect tab.texts(css(".label.left")) == ["0:50 calf"]
}

test "work on the client keeps its time, beside those same words" {
  (text, answer) = each(
    ("Apply pressure to her left forearm for 30 seconds.", "0:30 left forearm"),
    ("Press with your thumbs and stretch the forearm for 20 seconds.", "0:20 left forearm"),
    ("Lift one foot and shake it for 10 seconds.", "0:10 left foot"),
    ("Press her left calf for 30 seconds without a break.", "0:30 left calf"),
  )
  expect credits(open_left_only([text])).join(", ") == answer
}

test "work on one side of the back alone shows as an imbalance" {
  tab = open_with(["Press her lower back on the left side for 30 seconds."])
  expect tab.value("Right 1.1") == "Press her lower back on the right side for 30 seconds."
  expect tab.texts(css(".side-totals dd")) == ["0:30", "0:30"]
  tab.click("Left only, 1.1")
  expect tab.texts(css(".side-totals dd")) == ["0:30", "0:00"]
  expect tab.texts(css(".gap"))
    == ["The right side of the back gets 30 seconds less than the left."]
}

test "“her left lower back”, kept to the left, shows as an imbalance" {
  tab = open_with(["Press her left lower back for 30 seconds."])
  expect tab.value("Right 1.1") == "Press her right lower back for 30 seconds."
  tab.click("Left only, 1.1")
  expect tab.texts(css(".side-totals dd")) == ["0:30", "0:00"]
  expect tab.texts(css(".gap"))
    == ["The right side of the back gets 30 seconds less than the left."]
}

test "both sides of one ankle, kept to the left, show the feet as uneven" {
  tab = open_with([
    "Press one side of her left ankle for 30 seconds, then the other side for 30 seconds.",
  ])
  tab.click("Left only, 1.1")
  expect outline(tab) == ["1:00 foot", "foot 0:00"]
  expect tab.texts(css(".gap")) == ["The right foot gets 1 minute less than the left."]
}

test "“on her right foot” after a part of it only names that part's side" {
  tab = open_left_only(["Press the sole on her right foot for 30 seconds."])
  expect credits(tab) == ["0:30 right foot"]
  expect tab.texts(css(".gap")) == ["The left foot gets 30 seconds less than the right."]
}

test "so does “on her right leg”, and “on each leg” gives it each side" {
  (text, answer) = each(
    ("Press the calf on her right leg for 30 seconds.", "0:30 right calf"),
    ("Press her calf for 30 seconds on each leg.", "0:30 calf, both sides"),
  )
  expect credits(open_left_only([text])).join(", ") == answer
}

test "“then her right” is the same part on that side, and shares the time" {
  (first, second) = each(("left", "right"), ("right", "left"))
  (ending, time) = each((" each", "0:30"), ("", "0:15"))
  tab = open_left_only(["Press her {first} calf, then her {second}, for 30 seconds{ending}."])
  expect credits(tab) == ["{time} {first} calf", "{time} {second} calf"]
  expect tab.is_visible("Both sides are even")
}

test "“Switch sides” takes a hold across" {
  tab = open_left_only([
    "Press her left calf for 30 seconds.",
    "Switch sides and hold for 20 seconds.",
  ])
  expect credits(tab) == ["0:30 left calf", "0:20 right calf"]
}

test "a time that can't be read is marked in both copies, and adds nothing" {
  text = each(
    "Press her left calf for a few minutes.",
    "Hold for a count of ten.",
    "Hold for 1,5 minutes.",
    "Release after 10 seconds.",
    "Repeat on the right.",
    "Do this three more times.",
  )
  tab = open_with(["Press her left calf for 30 seconds.", text])
  expect credits(tab) == ["0:30 left calf", "0:30 right calf", "time not read", "time not read"]
}

test "the sides aren't called even while a one-sided time isn't read" {
  tab = open_with([
    "Press her left thigh for 30 seconds.",
    "Press her left calf for a few minutes.",
  ])
  tab.click("Left only, 1.2")
  expect credits(tab) == ["0:30 left thigh", "0:30 right thigh", "time not read"]
  expect outline(tab) == ["0:30 thigh", "thigh 0:30"]
  expect tab.texts(css(".verdict h2")) == ["1 one-sided time wasn’t read"]
  expect not tab.screen().contains("are even")
  tab.click("Handout")
  expect tab.texts(css(".warnings")) == ["Before you hand this out: 1 one-sided time wasn’t read."]
  tab.press("escape")

  tab.click("Left only, 1.2")
  expect tab.count(css(".credits .unread")) == 2 and tab.is_visible("Both sides are even")
  tab.click("Handout")
  expect tab.count(css(".warnings")) == 0
  tab.press("escape")

  tab.click("Left only, 1.2")
  tab.type("Left 1.2", "Press her left calf for 2 minutes.")
  expect tab.count(css(".credits .unread")) == 0
  expect tab.texts(css(".gap")) == ["The right calf gets 2 minutes less than the left."]
}

test "unread times are counted beside any imbalance, and the first can be reached" {
  tab = open_with([
    "Rock her left hip for a few seconds.",
    "Press her left thigh for a few breaths, then her knee for a count of five.",
    "Press her left calf for 30 seconds, then repeat three times.",
  ])
  expect tab.is_visible("Both sides are even")
  tab.click("Left only, 1.3")
  tab.click("Right only, 1.2")
  expect tab.texts(css(".verdict h2")) == ["1 area is uneven"]
  expect tab.texts(css(".gap")) == ["The right calf gets 30 seconds less than the left."]
  expect tab.texts(css(".verdict .unread")) == ["3 one-sided times weren’t read. Go there"]
  tab.click("Go there, to the first time that wasn’t read")
  expect tab.is_focused("Right 1.2")
  tab.click("Handout")
  expect tab.texts(css(".warnings"))
    == ["Before you hand this out: 1 area is uneven. 3 one-sided times weren’t read."]
}

test "an unread time is reported though nothing else is timed, if it's one-sided" {
  tab = open_with(["Press her left calf for a few minutes."])
  expect tab.is_visible("Nothing is timed yet")
  tab.click("Left only, 1.1")
  expect tab.texts(css(".verdict h2")) == ["1 one-sided time wasn’t read"]
  tab.click("Go there, to the first time that wasn’t read")
  expect tab.is_focused("Left 1.1")
}

// A mirrored sentence that's set to a minute on both feet.
fn set_to_a_minute(id: Int, text: Str) -> Sentence {
  set_to(shared(text, id: id), [set_line(60, :foot, :both)])
}

test "set times to check are counted beside unread ones and any imbalance, if they're one-sided" {
  tab = open_on([
    set_to_a_minute(1, "Palm both feet."),
    set_to_a_minute(2, "Rub both feet."),
    set_to_a_minute(3, "Pull both feet."),
    shared("Breathe.", id: 4),
  ])
  for row in 1..=3 { tab.type("Left 1.{row}", "Hold both feet.") }
  expect tab.count(css(".credits .unchecked")) == 6 and tab.is_visible("Both sides are even")
  tab.click("Right only, 1.2")
  tab.click("Left only, 1.3")
  expect tab.texts(css(".verdict h2")) == ["2 set times need checking"]
  expect tab.texts(css(".verdict p")) == ["The totals may hide an imbalance. Go there"]
  expect not tab.screen().contains("are even")
  tab.click("Go there, to the first set time that needs checking")
  expect tab.is_focused("Right 1.2")

  tab.click("Left only, 1.4")
  tab.type("Left 1.4", "Press her left calf for a few minutes.")
  expect tab.texts(css(".verdict h2, .verdict p")) == [
    "1 one-sided time wasn’t read",
    "The totals may hide an imbalance. Go there",
    "2 set times need checking. Go there",
  ]

  tab.type("Left 1.4", "Press her left calf for 30 seconds, then repeat three times.")
  expect tab.texts(css(".verdict h2, .verdict p")) == [
    "1 area is uneven",
    "The right calf gets 30 seconds less than the left. Show why",
    "1 one-sided time wasn’t read. Go there",
    "2 set times need checking. Go there",
  ]
  tab.click("Handout")
  expect tab.texts(css(".warnings")) == [
    "Before you hand this out: 1 area is uneven. 1 one-sided time wasn’t read. 2 set times need checking.",
  ]
}
