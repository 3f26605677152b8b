import test_tabs { css, open_tab }

with test_tabs

test "the example opens with its other side written" {
  tab = open_tab("/")
  expect tab.value("Right 1.1")
    == "Kneel at her right foot and find the right distance before you lean in."
  expect tab.value("Right 1.6") == "If there is time left, rock her right hip for 15 seconds."
}

test "either copy can be edited, and both outlast a reload" {
  tab = open_tab("/")
  tab.type("Left 1.2", "Squeeze her left heel with your right hand.")
  expect tab.value("Right 1.2") == "Squeeze her right heel with your left hand."
  tab.type("Right 1.2", "Squeeze her right toes with your right hand.")
  tab.reload()
  expect tab.value("Left 1.2") == "Squeeze her left toes with your left hand."
  expect tab.value("Right 1.2") == "Squeeze her right toes with your right hand."
}
