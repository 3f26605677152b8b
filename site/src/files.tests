import test_tabs { css, open_tab }
import ./helpers { column, credits, open_with }

with test_tabs

test "a saved file opens in another browser, with its marks and rulings" {
  tab = open_with(["Take the left one.", "Mind her left knee."])
  tab.click("Yes, the client’s")
  tab.click("Right only, 1.2")
  tab.click("Script")
  tab.click("Save to a file")
  file = tab.downloads()[0]
  expect file.name == "Test.json"

  other = open_tab("/", browser: "school")
  other.add_file(file.name, "application/json", file.body)
  other.type("Open a file", file.name)
  expect column(other, "Left") == ["Take the left one."]
  expect column(other, "Right") == ["Take the right one.", "Mind her right knee."]
}

test "a file that isn't a script changes nothing" {
  tab = open_with(["Lift her left foot."])
  tab.add_file("notes.json", "application/json", each("\{}", "[1]", "Lift her foot.").bytes)
  tab.type("Open a file", "notes.json")
  expect tab.is_visible("That file isn’t a script that was saved from this page.")
  expect column(tab, "Left") == ["Lift her left foot."]
}

test "the teacher's own work is replaced only if she agrees" {
  tab = open_with(["Lift her left foot."])
  tab.click("Script")
  tab.click("Start a blank script")
  tab.click("Cancel")
  expect column(tab, "Left") == ["Lift her left foot."]
  tab.click("Script")
  tab.click("Start a blank script")
  tab.click("Replace")
  expect column(tab, "Left") == [""]
  tab.click("Undo")
  expect column(tab, "Left") == ["Lift her left foot."]
}

test "the example can take the place of her script, until that's undone" {
  tab = open_with(["Lift her left foot."])
  tab.click("Script")
  tab.click("Show the example")
  tab.click("Replace")
  expect tab.value("Name of the script") == "Supine basics, week two"
  expect tab.texts(css(".side-totals dd")) == ["4:25", "4:05"]
  tab.click("Undo")
  expect column(tab, "Left") == ["Lift her left foot."]
}

test "the untouched example makes way without a question" {
  tab = open_tab("/")
  tab.click("start your own")
  expect column(tab, "Left") == [""] and tab.is_visible("Nothing is timed yet")
}

test "damaged storage is reported" {
  tab = open_tab("/")
  expect tab.count(css(".alert")) == 0
  tab.store(:unsent, "script", "\{\"sequences\":")
  tab.reload()
  expect tab.has_text(css(".alert"), "couldn’t be read")
}

test "a script that was saved before times could be set opens as it did" {
  sentence = `{"id":1,"written_on":"right","wording":{"text":"Press her right calf for 30s.","rulings":["client"]},"is_one_sided":true}`
  saved = "\{\"title\":\"Old\",\"sequences\":[\{\"id\":1,\"sentences\":[{sentence}]}]}"
  tab = open_tab("/")
  if each(true, false) {
    tab.store(:unsent, "script", saved)
    tab.reload()
  } else {
    tab.add_file("Old.json", "application/json", saved.bytes)
    tab.type("Open a file", "Old.json")
  }

  expect credits(tab) == ["0:30 right calf"]
}

test "a script that was saved before circles were reversed keeps the copy that it saved" {
  text = "Make an anti-clockwise turn of her right ankle."
  sentence = `{"id":1,"written_on":"right","wording":{"text":"#","rulings":[]}}`.replace("#", text)
  tab = open_tab("/")
  tab.store(:unsent, "script", "\{\"sequences\":[\{\"id\":1,\"sentences\":[{sentence}]}]}")
  tab.reload()
  expect column(tab, "Right") == [text]
  expect column(tab, "Left") == ["Make a clockwise turn of her left ankle."]
}

test "a script that was saved before rulings could lapse keeps its ruling and its set time" {
  wording = `{"text":"Use the right finger.","rulings":["not_a_side"],"counterparts":[]}`
  time = `{"lines":[{"seconds":40,"place":{"area":"calf","reach":"near"}}],"fit":"fits","counterparts":[]}`
  sentence = "\{\"id\":1,\"written_on\":\"left\",\"wording\":{wording},\"set_time\":{time}}"
  tab = open_tab("/")
  tab.store(:unsent, "script", "\{\"sequences\":[\{\"id\":1,\"sentences\":[{sentence}]}]}")
  tab.reload()
  for text in ["Use othe right finger.", "Use the right finger."] { tab.type("Right 1.1", text) }
  expect column(tab, "Left") == ["Use the right finger."]
  expect credits(tab) == ["0:40 left calf", "set by you", "0:40 right calf", "set by you"]
}
