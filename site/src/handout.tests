import test_tabs { css, open_tab }
import ./helpers { open_with }
import ./rules/sides { Side }

with test_tabs

test "the handout has both passages, with a one-sided sentence in just one" {
  tab = open_with([
    "Press her left calf for 30s.",
    "",
    "Ease her left knee for 5s.",
    "Find the right depth.",
  ])
  tab.click("Left only, 1.3")
  tab.click("Handout")
  expect tab.texts(css("h4")) == ["Left side (0:35)", "Now the other side: right (0:30)"]
  expect tab.count(css(".handout li")) == 5
  expect tab.texts(css(".warnings")) == ["Before you hand this out: 1 area is uneven."]
  tab.click("Copy as text")
  expect tab.copied() == """
    Test

    Legs

    Left side (0:35)
    1. Press her left calf for 30s.
    2. Ease her left knee for 5s.
    3. Find the right depth.

    Now the other side: right (0:30)
    1. Press her right calf for 30s.
    2. Find the right depth.

    """
}

test "the printed passages keep a one-sided sentence to its side, whichever side is first" {
  (kept, first) = (each(Side.all), each(Side.all))
  tab = open_with(["Mind her left knee.", "Press her left calf."])
  tab.click("{kept.title} only, 1.1")
  if first == :right {
    tab.click("Options for sequence 1")
    tab.click("Start on the right side")
  }

  tab.click("Handout")
  var lines = List<Text>()
  for side in [first, first.other()] {
    lines.push(if side == first { "{side.title} side" } else { "Now the other side: {side.name}" })
    if side == kept { lines.push("Mind her {side.name} knee.") }
    lines.push("Press her {side.name} calf.")
  }

  expect tab.texts(css(".handout h4, .handout li")) == lines
}

test "a printout has the handout, and none of the editor" {
  tab = open_tab("/")
  tab.click("Handout")
  expect tab.is_visible("Copy as text") and tab.is_visible(css(".warnings"))
  tab.set_printing(true)
  expect tab.is_visible("Now the other side: right (2:45)")
  expect not tab.is_visible("Copy as text") and not tab.is_visible(css(".warnings"))
}

test "an empty script has an empty handout" {
  tab = open_with([""])
  tab.click("Handout")
  expect tab.is_visible("Nothing has been written yet.") and tab.count(css(".warnings")) == 0
  tab.press("escape")
  expect not tab.is_visible("Nothing has been written yet.")
}
