import test_tabs { BrowserTab, css, open_tab, wait }
import ./helpers { column, credits, first_credits, open_with, outline }

with test_tabs

fn lines(tab: BrowserTab) -> List<Text> {
  List.filled_by(tab.count(css("dialog input")), i => {
    ["Length", "Area", "Side"].map(field => tab.value("{field} of line {i + 1}")).join(" ")
  })
}

// Replaces a copy's lines. Each is a length, an area and a side.
fn set_time(tab: BrowserTab, label: Str, given: [(Str, Str, Str)]) {
  tab.click("Time of {label}")
  for _ in 0..lines(tab).size { tab.click("Remove line 1") }
  for i, (length, area, side) in given {
    tab.click("Add a line")
    tab.type("Length of line {i + 1}", length)
    tab.type("Area of line {i + 1}", area)
    tab.type("Side of line {i + 1}", side)
  }

  tab.click("Apply")
}

test "a row's time can be set, undone, reloaded and dropped, and no word changes" {
  text = "Press six points on her left sole, 5 seconds each."
  read: List<Text> = ["0:05 left foot", "0:05 right foot"]
  set: List<Text> = ["0:30 left foot", "set by you", "0:30 right foot", "set by you"]
  tab = open_with([text])
  tab.click("Time of Left 1.1")
  expect lines(tab) == ["0:05 foot left"] and not tab.is_visible("Let the page decide")
  tab.type("Length of line 1", "30")
  tab.click("Apply")
  expect credits(tab) == set and tab.texts(css(".length")) == ["0:30", "0:30"]
  tab.click("Handout")
  expect tab.texts(css(".handout h4, .handout li"))
    == ["Left side (0:30)", text, "Now the other side: right (0:30)", text.replace("left", "right")]
  tab.press("escape")
  tab.click("Undo")
  expect credits(tab) == read and tab.is_disabled("Undo")
  tab.click("Redo")
  tab.reload()
  expect credits(tab) == set
  tab.click("Time of Right 1.1")
  expect lines(tab) == ["0:30 foot right"]
  tab.click("Let the page decide")
  expect credits(tab) == read and column(tab, "Left") == [text]
  tab.click("Undo")
  expect credits(tab) == set
}

test "a hold and a repeat go on from the places that were set, in either copy" {
  tab = open_with([
    "Cross her left ankle over her right knee and press the knee down for 30 seconds.",
    "Hold for 15 seconds.",
    "Repeat on the other side for 10 seconds.",
  ])
  set_time(tab, "Right 1.1", [("0:20", "hip", "Right"), ("0:10", "knee", "Right")])
  expect first_credits(tab) == [
    "0:20 left hip", "0:10 left knee", "set by you", "0:08 left hip", "0:07 left knee",
    "0:05 right hip", "0:05 right knee",
  ]
  expect outline(tab) == ["0:33 hip", "0:22 knee", "hip 0:33", "knee 0:22"]
}

test "“Switch sides” takes a hold across from the place that was set" {
  tab = open_with(["Press her left calf for 30 seconds.", "Switch sides.", "Hold for 20 seconds."])
  tab.click("Time of Left 1.1")
  tab.type("Area of line 1", "hip")
  tab.click("Apply")
  expect first_credits(tab) == ["0:30 left hip", "set by you", "0:20 right hip"]
  expect outline(tab) == ["0:50 hip", "hip 0:50"] and tab.is_visible("Both sides are even")
}

test "a one-sided set time counts in its own passage alone" {
  tab = open_with([
    "Press her left thigh for 30 seconds.",
    "Press her left calf for a few minutes.",
  ])
  tab.click("Left only, 1.2")
  expect tab.is_visible("time not read")
  set_time(tab, "Left 1.2", [("3:00", "calf", "Left")])
  expect not tab.is_visible("time not read") and column(tab, "Right").size == 1
  expect tab.texts(css(".verdict p"))
    == ["The right calf gets 3 minutes less than the left. Show why"]
  tab.click("Show why the calf is uneven")
  expect tab.texts(css(".copy.lit .credits li")) == ["3:00 left calf", "set by you"]
  tab.click("Left only, 1.2")
  expect outline(tab) == ["0:30 thigh", "3:00 calf", "thigh 0:30", "calf 3:00"]
  expect tab.is_visible("Both sides are even")
  tab.click("Right only, 1.2")
  expect tab.texts(css(".gap")) == ["The left calf gets 3 minutes less than the right."]
}

test "a hold passes over a row that's set to no time" {
  tab = open_with([
    "Press her left calf for 30 seconds.",
    "The whole left leg should take about 10 minutes.",
    "Hold for 10 seconds.",
  ])
  tab.click("Time of Left 1.2")
  expect lines(tab) == ["5:00 thigh left", "5:00 calf left"]
  tab.click("Remove line 2")
  tab.click("Remove line 1")
  tab.click("Apply")
  expect first_credits(tab) == ["0:30 left calf", "takes no time", "set by you", "0:10 left calf"]
  expect outline(tab) == ["0:40 calf", "calf 0:40"]
}

test "the sides aren't called even while a one-sided set time needs checking" {
  tab = open_with(["Palm both feet for a while."])
  tab.click("Left only, 1.1")
  set_time(tab, "Left 1.1", [("1:00", "foot", "Both")])
  expect outline(tab) == ["1:00 foot", "foot 1:00"] and tab.is_visible("Both sides are even")
  tab.type("Left 1.1", "Palm both feet for a long while.")
  tab.reload()
  expect credits(tab) == ["1:00 foot, both sides", "set by you", "check time"]
  expect outline(tab) == ["1:00 foot", "foot 1:00"] and not tab.screen().contains("are even")
  expect tab.texts(css(".verdict h2")) == ["1 set time needs checking"]
  tab.click("Handout")
  expect tab.texts(css(".warnings")) == ["Before you hand this out: 1 set time needs checking."]
  tab.press("escape")

  way = each("delete", "apply", "mirror")
  if way == "delete" {
    tab.type("Left 1.1", "Palm both feet for a while.")
  } else if way == "apply" {
    tab.click("Time of Left 1.1")
    tab.click("Apply")
  } else {
    tab.click("Left only, 1.1")
  }

  expect tab.is_visible("Both sides are even")
  expect (tab.count(css(".credits .unchecked")), outline(tab))
    == if way == "mirror" {
      (2, ["2:00 foot", "foot 2:00"])
    } else {
      (0, ["1:00 foot", "foot 1:00"])
    }
}

fn open_with_set_calf() -> BrowserTab {
  tab = open_with(["Press her left calf for a while."])
  set_time(tab, "Left 1.1", [("0:40", "calf", "Left")])
  tab
}

test "a side that's typed over marks the set time, and doesn't move it" {
  tab = open_with_set_calf()
  tab.type("Right 1.1", "Press her left calf for a while.")
  expect credits(tab)
    == ["0:40 left calf", "set by you", "check time", "0:40 right calf", "set by you", "check time"]
}

test "Enter at the start of a row leaves the set time with its words, and so does Backspace" {
  tab = open_with_set_calf()
  set = credits(tab)
  tab.press_in("Left 1.1", "home")
  tab.press("enter")
  expect column(tab, "Left") == ["", "Press her left calf for a while."]
  expect not tab.is_visible("Time of Left 1.1") and tab.is_visible("Time of Left 1.2")
  expect tab.texts(css(".credits"))[..2] == ["", ""] and credits(tab) == set
  tab.press("backspace")
  expect column(tab, "Left").size == 1 and credits(tab) == set
}

test "a sentence that's typed after a set row is read, and joining them keeps both set times" {
  tab = open_with_set_calf()
  tab.press_in("Left 1.1", "end")
  for key in " Rock her left hip for 20 seconds.".chars {
    tab.press(if key == ' ' { "space" } else { "{key}" })
  }

  expect first_credits(tab) == ["0:40 left calf", "set by you", "0:20 left hip"]
  set_time(tab, "Left 1.2", [("0:25", "hip", "Left")])
  tab.press_in("Left 1.2", "home")
  tab.press("backspace")
  expect column(tab, "Left").size == 1
  expect first_credits(tab) == ["0:40 left calf", "0:25 left hip", "set by you", "check time"]
}

test "lengths are taken in either form, and lines for the same place add up" {
  (lengths, total) =
    each(("90", "1:30"), ("1:30", "1:30"), ("60:00", "60:00"), ("0:10 0:15", "0:25"))
  tab = open_with(["Press her left calf."])
  set_time(tab, "Left 1.1", lengths.words().list().map(it => (it, "calf", "Left")))
  expect outline(tab) == ["{total} calf", "calf {total}"]
}

test "any other length is refused beside its line, and nothing is applied" {
  tab = open_with(["Press her left leg for 10 seconds."])
  before = credits(tab)
  tab.click("Time of Left 1.1")
  tab.type("Length of line 1", "20")
  for length in ["0", "1.5", "1:75", "-5", "60:01", "soon", ""] {
    tab.type("Length of line 2", length)
    tab.click("Apply")
    expect tab.count(css(".refusal")) == 1
      and tab.has_text(css(".line:has(#length-2) .refusal"), "60:00")
    expect tab.is_focused("Length of line 2")
    tab.type("Length of line 2", "7")
    expect tab.count(css(".refusal")) == 0
  }

  tab.click("Cancel")
  expect credits(tab) == before and tab.is_disabled("Undo")
  tab.click("Time of Left 1.1")
  expect lines(tab) == ["0:05 thigh left", "0:05 calf left"]
}

test "a time of over an hour is refused as it's read, and can be set as two lines" {
  tab = open_with(["Press her left calf for 90 minutes."])
  tab.click("Time of Left 1.1")
  expect lines(tab) == ["90:00 calf left"]
  tab.click("Apply")
  expect tab.count(css(".refusal")) == 1 and credits(tab) == ["90:00 left calf", "90:00 right calf"]
  tab.type("Length of line 1", "60:00")
  tab.click("Add a line")
  tab.type("Length of line 2", "30:00")
  tab.click("Apply")
  expect first_credits(tab) == ["60:00 left calf", "30:00 left calf", "set by you"]
  expect outline(tab) == ["90:00 calf", "calf 90:00"]
}

test "a set time silences a one-sided question, and outlasts a ruling and a file" {
  tab = open_with(["Press her left piriformis for 30 seconds."])
  tab.click("Left only, 1.1")
  expect tab.count(css(".question")) == 1 and credits(tab) == ["0:30 not counted"]
  set_time(tab, "Left 1.1", [("0:30", "hip", "Left")])
  expect tab.count(css(".question, .doubts")) == 0
    and credits(tab) == ["0:30 left hip", "set by you"]
  tab.click("Left only, 1.1")
  wait(2s)
  tab.click("Yes, the client’s")
  tab.click("Script")
  tab.click("Save to a file")
  file = tab.downloads()[0]
  other = open_tab("/", browser: "school")
  other.add_file(file.name, "application/json", file.body)
  other.type("Open a file", file.name)
  for it in [tab, other] {
    expect column(it, "Right") == ["Press her right piriformis for 30 seconds."]
    expect credits(it) == ["0:30 left hip", "set by you", "0:30 right hip", "set by you"]
  }
}

test "a set time moves with its row" {
  tab = open_with(["Breathe.", "Hold 10s."])
  set_time(tab, "Left 1.1", [("5", "upper arm", "Right")])
  expect outline(tab) == ["0:15 upper arm", "upper arm 0:15"]
  tab.press_in("Move Breathe.", "space")
  tab.press("down")
  tab.press("space")
  expect first_credits(tab) == ["0:10 not counted", "0:05 right upper arm", "set by you"]
}

test "a time can be set by the keyboard alone" {
  tab = open_with(["Press her left calf for 5 seconds."])
  tab.press_in("Left 1.1", "tab")
  expect tab.is_focused("Time of Left 1.1")
  tab.press("enter")
  expect tab.is_focused("Length of line 1")
  tab.type("Length of line 1", "45")
  tab.press("enter")
  expect outline(tab) == ["0:45 calf", "calf 0:45"] and tab.is_focused("Time of Left 1.1")
}

test "a time can be set on a phone" {
  tab = open_with(["Palm her left leg for 2 minutes."])
  tab.resize(340, 700)
  tab.tap("Time of Right 1.1")
  expect not tab.overflows_horizontally(css("dialog"))
    and tab.bounding_box(css("dialog")).width < 340.0
  tab.tap("Remove line 1")
  tab.tap("Apply")
  expect outline(tab) == ["1:00 calf", "calf 1:00"] and not tab.overflows_horizontally(css("html"))
}

test "lines that are applied after another tab has edited the row don't undo that edit" {
  first = open_with(["Press her left calf for 5 seconds.", "Breathe."])
  second = open_tab("/")
  first.click("Time of Left 1.1")
  first.type("Length of line 1", "45")
  second.type("Right 1.1", "Knead her right calf.")
  expect first.texts(css("dialog .words")) == ["Knead her left calf."]
  first.click("Apply")
  expect column(second, "Left") == ["Knead her left calf.", "Breathe."]
  expect credits(second) == ["0:45 left calf", "set by you", "0:45 right calf", "set by you"]
}

test "Time is headed by the passage that it was opened in" {
  (label, heading) =
    each(("Left 1.1", "Time in the left passage"), ("Right 1.1", "Time in the right passage"))
  tab = open_with(["Press her left calf."])
  tab.click("Time of {label}")
  expect tab.texts(css("dialog h2")) == [heading]
}
