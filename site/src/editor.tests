import test_tabs { css, open_tab, wait }
import ./helpers { column, credits, open_with }

with test_tabs

test "a burst of typing is undone and redone in both copies at once" {
  tab = open_with(["Lift her left foot."])
  expect tab.is_disabled("Undo")
  tab.type("Right 1.1", "Rock her right hip.")
  wait(3s)
  tab.type("Right 1.1", "Rock her right knee.")
  tab.press("ctrl+z")
  expect column(tab, "Left") == ["Rock her left hip."]
  tab.press("ctrl+z")
  expect column(tab, "Right") == ["Lift her right foot."] and tab.is_disabled("Undo")
  tab.press("ctrl+shift+z")
  tab.click("Redo")
  expect column(tab, "Left") == ["Rock her left knee."] and tab.is_disabled("Redo")
}

test "a sequence can be added, moved, removed and brought back" {
  tab = open_tab("/")
  tab.click("Add a sequence")
  expect tab.is_focused("Name of sequence 3")
  tab.type("Name of sequence 3", "Neck")
  tab.click("Options for sequence 3")
  tab.click("Move up")
  expect tab.value("Name of sequence 2") == "Neck"
  tab.click("Options for sequence 1")
  tab.click("Remove this sequence")
  expect tab.value("Name of sequence 1") == "Neck"
  expect tab.texts(css(".side-totals dd")) == ["1:20", "1:20"]
  tab.click("Undo")
  expect tab.texts(css(".side-totals dd")) == ["4:25", "4:05"]
}

test "a sequence that's moved down comes later in the handout, and keeps its times" {
  tab = open_tab("/")
  tab.click("Options for sequence 1")
  tab.click("Move down")
  expect tab.texts(css(".side-totals dd")) == ["4:25", "4:05"]
  tab.click("Handout")
  expect tab.texts(css(".handout h3")) == ["Arm and shoulder", "Foot and leg lines"]
}

test "starting on the right changes the order of the columns, and not the words" {
  tab = open_with(["Press her left calf for 10s."])
  tab.click("Left only, 1.1")
  tab.click("Options for sequence 1")
  tab.click("Start on the right side")
  expect tab.texts(css("h3")) == ["Right side 0:00", "Left side 0:10"]
  expect column(tab, "Left") == ["Press her left calf for 10s."] and column(tab, "Right").is_empty()
}

test "a sentence is moved on both sides, and a hold then follows its new neighbor" {
  tab = open_with(["Lift her left foot.", "Press her left hip.", "Hold 10s."])
  tab.press_in("Move Lift her left foot.", "space")
  tab.press("down")
  tab.press("space")
  expect column(tab, "Right") == ["Press her right hip.", "Lift her right foot.", "Hold 10s."]
  expect credits(tab) == ["0:10 left foot", "0:10 right foot"]
}

test "two tabs share one script, and Undo can't erase the other's work" {
  first = open_with(["Lift her left foot.", "Press her left hip."])
  second = open_tab("/")
  first.type("Left 1.1", "Pull her left toes.")
  second.type("Right 1.2", "Rock her right knee.")
  first.press_in("Left 1.1", "ctrl+z")
  expect column(first, "Left") == ["Pull her left toes.", "Rock her left knee."]
  expect column(second, "Left") == column(first, "Left")
}
