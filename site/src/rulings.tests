import test_tabs { BrowserTab, css, open_tab, wait }
import ./helpers { column, credits, open_with }

with test_tabs

test "a word in doubt isn't swapped until the teacher says so" {
  tab = open_tab("/")
  expect tab.value("Right 2.4").ends_with("along the left edge.")
    and tab.is_visible("1 word to check")
  tab.click("Go there")
  expect tab.is_focused("Left 2.4")
  expect tab.texts(css(".question p"))
    == ["Should “the left edge” be “the right edge” on the right side?"]
  tab.click("Yes, the client’s")
  tab.reload()
  expect tab.value("Right 2.4").ends_with("along the right edge.")
  expect tab.count(css(".question")) == 0 and not tab.is_visible("1 word to check")
}

test "questions come one at a time, and No keeps the word" {
  tab = open_with(["Take the left one, then the right line."])
  expect tab.is_visible("2 words to check")
  tab.click("Yes, the student’s")
  tab.click("No")
  expect tab.value("Right 1.1") == "Take the right one, then the right line."
  expect tab.count(css(".question")) == 0
}

test "a new question waits until the typing pauses" {
  tab = open_with([""])
  tab.type("Left 1.1", "Press the left ca")
  expect tab.count(css(".question")) == 0
  wait(2s)
  expect tab.count(css(".question")) == 1
  tab.type("Left 1.1", "Press the left calf")
  expect tab.count(css(".question")) == 0
}

test "a doubtful word that's corrected in the copy that she wrote is swapped and timed" {
  text = "Press her left traps for 30 seconds."
  tab = open_with([text])
  expect copies(tab) == [text, text] and tab.count(css(".question")) == 1
  expect credits(tab) == ["0:30 not counted", "0:30 not counted"]
  tab.type("Left 1.1", "Press her left trapezius for 30 seconds.")
  expect tab.count(css(".question, .doubts")) == 0
  expect copies(tab)
    == ["Press her left trapezius for 30 seconds.", "Press her right trapezius for 30 seconds."]
  expect credits(tab) == ["0:30 left shoulder", "0:30 right shoulder"]
}

test "a word that shouldn't be swapped can be kept, through later edits" {
  tab = open_with(["Hold the oil in your right hand."])
  expect tab.value("Right 1.1") == "Hold the oil in your left hand."
  tab.click("Lefts and rights in Left 1.1")
  tab.type("Meaning of “your right hand”", "Not a side: keep “right” in both")
  tab.press("escape")
  expect tab.value("Right 1.1") == "Hold the oil in your right hand."
  tab.press_in("Right 1.1", "end")
  tab.paste("Right 1.1", " Lift her right foot.")
  expect column(tab, "Left") == ["Hold the oil in your right hand.", "Lift her left foot."]
}

test "a side that's a fact is mirrored until it's ruled not a side, and the handout then keeps it" {
  fact = "Pregnant clients must lie on their left side."
  tab = open_with([fact])
  expect column(tab, "Right") == ["Pregnant clients must lie on their right side."]
  expect tab.count(css(".question, .doubts")) == 0
  tab.click("Lefts and rights in Left 1.1")
  tab.type("Meaning of “their left side”", "Not a side: keep “left” in both")
  tab.reload()
  tab.click("Handout")
  expect tab.texts(css(".handout li")) == [fact, fact]
}

test "saying that a limb is the student's takes its time off the outline" {
  tab = open_with(["Rest the left foot on the mat for 20 seconds."])
  expect tab.texts(css(".side-totals dd")) == ["0:20", "0:20"]
  tab.click("Lefts and rights in Right 1.1")
  tab.type("Meaning of “the right foot”", "The student’s side: swap it")
  expect tab.texts(css(".side-totals dd")) == ["0:00", "0:00"]
}

test "a one-sided sentence is asked about if the answer could show an imbalance" {
  tab = open_with(["Press her left back for 30 seconds."])
  tab.click("Left only, 1.1")
  expect tab.is_visible("1 word to check")
  expect tab.texts(css(".question p"))
    == ["Does “her left back” name a side? That decides where the time goes."]
  tab.click("Handout")
  expect tab.texts(css(".warnings")) == ["Before you hand this out: 1 word is still to be checked."]
  tab.press("escape")
  tab.click("Yes, the client’s")
  expect tab.texts(css(".side-totals dd")) == ["0:30", "0:00"]
  expect tab.count(css(".question")) == 0 and not tab.is_visible("1 word to check")
}

test "nothing is asked about a sentence that's neither mirrored nor timed" {
  tab = open_with(["Take the left one."])
  expect tab.is_visible("1 word to check")
  tab.click("Left only, 1.1")
  expect tab.count(css(".question")) == 0 and not tab.is_visible("1 word to check")
}

test "“the right” and a part, followed by a word that the page doesn't know, is kept and asked about" {
  texts = [
    "Give her the right neck support.",
    "Find the right finger spacing.",
    "Keep the right arm length between you.",
  ]
  tab = open_with(texts)
  expect column(tab, "Right") == column(tab, "Left")
  expect tab.is_visible("3 words to check") and tab.count(css(".question")) == 3
}

test "the teacher's answer settles such a word, and is saved" {
  (answer, mirror) = each(
    ("No", "Give her the right neck support."),
    ("Yes, the client’s", "Give her the left neck support."),
  )
  tab = open_with(["Give her the right neck support."])
  tab.click(answer)
  tab.reload()
  expect tab.value("Left 1.1") == "Give her the right neck support."
  expect tab.value("Right 1.1") == mirror and tab.count(css(".question")) == 0
}

test "an answer leaves the word as she wrote it, though the other copy was edited since" {
  tab = open_with(["Knead her left hand along the left edge"])
  tab.press_in("Right 1.1", "end")
  tab.press(".")
  tab.click("Yes, the client’s")
  expect tab.value("Left 1.1") == "Knead her left hand along the left edge."
  expect tab.value("Right 1.1") == "Knead her right hand along the right edge."
}

const correct_finger = "Use the right finger for the job."

fn open_ruled() -> BrowserTab {
  tab = open_with([correct_finger])
  tab.click("Lefts and rights in Left 1.1")
  tab.type("Meaning of “the right finger”", "Not a side: keep “right” in both")
  tab.press("escape")
  tab
}

fn copies(tab: BrowserTab) -> List<Text> { column(tab, "Left") + column(tab, "Right") }

test "a ruling holds while a word is typed key by key ahead of its neighbor, in either copy" {
  set_time_limit(120s)
  (tab, field) = (open_ruled(), each("Left 1.1", "Right 1.1"))
  tab.press_in(field, "home")
  for _ in 0.."Use ".size { tab.press("right") }
  for key in ["o", "n", "l", "y", "space"] { tab.press(key) }
  typed = "Use only the right finger for the job."
  expect copies(tab) == [typed, typed]
  tab.reload()
  expect copies(tab) == [typed, typed]
}

test "a ruling holds when its sentence is pasted over" {
  (tab, pasted) = (open_ruled(), "Always use the right finger for this job.")
  tab.type("Left 1.1", pasted)
  expect copies(tab) == [pasted, pasted]
}

test "a ruling lapses while a neighbor differs, and is back with it, even after a reload" {
  tab = open_ruled()
  tab.type("Left 1.1", "Use the right foot for the job.")
  expect column(tab, "Right") == ["Use the left foot for the job."]
  tab.reload()
  tab.type("Left 1.1", correct_finger)
  expect copies(tab) == [correct_finger, correct_finger]
}
