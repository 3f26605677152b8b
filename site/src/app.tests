import test_tabs { css, open_tab }
import ./helpers { column, open_with, outline }

with test_tabs

test "the example opens with its other side written" {
  tab = open_tab("/")
  expect tab.value("Right 1.1")
    == "Kneel at her right foot and find the right distance before you lean in."
  expect tab.value("Right 1.6") == "If there is time left, rock her right hip for 15 seconds."
}

test "the first script in README.md goes as it says" {
  tab = open_tab("/")
  tab.click("start your own")
  tab.type("Left 1.1", "With your right hand, press her left calf for 30 seconds.")
  expect column(tab, "Right") == ["With your left hand, press her right calf for 30 seconds."]
  expect outline(tab) == ["0:30 calf", "calf 0:30"] and tab.is_visible("Both sides are even")
  tab.press("enter")
  tab.type("Left 1.2", "Knead her left calf for another 20 seconds.")
  tab.click("Left only, 1.2")
  expect column(tab, "Right").size == 1 and tab.count(css(".area.uneven")) == 2
  expect tab.is_visible("The right calf gets 20 seconds less than the left.")
  tab.click("Handout")
  expect tab.texts(css("h4")) == ["Left side (0:50)", "Now the other side: right (0:30)"]
  expect tab.texts(css(".warnings")) == ["Before you hand this out: 1 area is uneven."]
  expect tab.is_enabled("Print")
}

test "either copy can be edited, and both outlast a reload" {
  tab = open_tab("/")
  tab.type("Left 1.2", "Squeeze her left heel with your right hand.")
  expect tab.value("Right 1.2") == "Squeeze her right heel with your left hand."
  tab.type("Right 1.2", "Squeeze her right toes with your right hand.")
  tab.reload()
  expect tab.value("Left 1.2") == "Squeeze her left toes with your left hand."
  expect tab.value("Right 1.2") == "Squeeze her right toes with your right hand."
}

test "a pasted passage becomes a row for each sentence" {
  tab = open_with([""])
  tab.paste("Right 1.1", "Lift her right foot. Press it!\n\nRock her left hip.")
  expect column(tab, "Left") == ["Lift her left foot.", "Press it!", "Rock her right hip."]
  expect tab.is_focused("Right 1.3")
}

test "Enter starts a sentence, and Backspace takes it away" {
  tab = open_with([""])
  tab.type("Left 1.1", "Lift her left foot.")
  tab.press("enter")
  expect column(tab, "Left") == ["Lift her left foot.", ""] and tab.is_focused("Left 1.2")
  tab.press("backspace")
  expect column(tab, "Left") == ["Lift her left foot."] and tab.is_focused("Left 1.1")
}

test "a one-sided sentence stays on its side, whatever is typed into it" {
  tab = open_with(["Lift her left foot.", "Mind her left knee."])
  tab.click("Right only, 1.2")
  expect column(tab, "Left") == ["Lift her left foot."] and tab.is_visible("Not on the left side")
  tab.type("Right 1.2", "Mind her right knee. It has a scar.")
  tab.reload()
  expect column(tab, "Left") == ["Lift her left foot."]
  expect column(tab, "Right") == ["Lift her right foot.", "Mind her right knee.", "It has a scar."]
  tab.click("Right only, 1.2")
  expect column(tab, "Left") == ["Lift her left foot.", "Mind her left knee."]
}

test "sentences are added and removed on both sides at once" {
  tab = open_with(["Lift her left foot."])
  tab.click("Remove sentence 1.1")
  expect column(tab, "Right").is_empty()
  tab.click("Add a sentence to sequence 1")
  tab.click("Add a sentence to sequence 1")
  expect column(tab, "Right") == [""] and tab.is_focused("Left 1.1")
}

test "Enter in the middle of a mirrored copy splits it, and Backspace joins it again" {
  tab = open_with(["Lift her left foot up"])
  tab.press_in("Right 1.1", "end")
  for _ in 0..2 { tab.press("left") }
  tab.press("enter")
  expect column(tab, "Left") == ["Lift her left foot", "up"]
  tab.press("backspace")
  expect column(tab, "Left") == ["Lift her left foot up"] and tab.is_focused("Right 1.1")
}

test "the page fits a phone, even with a word too long for a line" {
  tab = open_with(["Take the left {"o".repeat(90)}.", "Palm both legs and her back for 2 minutes."])
  tab.resize(340, 700)
  expect not tab.overflows_horizontally(css("html"))
  expect tab.is_visible("Both sides are even: see the outline")
}

test "no run of clicks and keys breaks the page" {
  set_time_limit(120s)
  open_tab("/").run_random_steps(80)
}

test "the colored words that show are the words in the fields" {
  tab = open_with(["With your right hand, find the right depth on her left calf."])
  expect tab.texts(css(".painted")) == [tab.value("Left 1.1"), tab.value("Right 1.1")]
  expect tab.texts(css(".painted .swapped.ink-client")) == ["left", "right"]
  expect tab.texts(css(".painted .swapped.ink-student")) == ["right", "left"]
  expect tab.texts(css(".painted .ink-kept")) == ["right", "right"]
}

test "everything that has a tooltip can be reached with Tab" {
  tab = open_tab("/")
  expect tab.count(css("[data-tip]")) > 0
  expect tab.count(css("[data-tip]:not(button):not([tabindex='0'])")) == 0
}

test "pasted sentences are split at a no-break space, and ahead of a bracket or a quote" {
  tab = open_with([""])
  tab.paste(
    "Left 1.1",
    "Lift her left leg.\u{a0}Rock her left hip. (Go gently.) “Breathe out,” you say.",
  )
  expect column(tab, "Right")
    == ["Lift her right leg.", "Rock her right hip.", "(Go gently.)", "“Breathe out,” you say."]
}
