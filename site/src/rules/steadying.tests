import ./fixtures { spent }

test "a part that's held gets no time while another is worked" {
  text = each(
    "Hold her ankle for 30s while you press her thigh.",
    "Press her thigh and support her knee for 30s.",
    "Press her thigh with one hand and hold her ankle with the other for 30s.",
    "The right hand presses her thigh and the left hand holds her ankle for 30s.",
    "Hold her knee to her chest for 30s while you press her thigh.",
    "Hold her thigh for 30s as your left hand steadies her knee.",
    "With your palms on her thigh, work toward the knee for 30s.",
    "Press her thigh for 30s while holding her leg at the ankle.",
    "Her knee is held still as you press her thigh for 30s.",
    "Press her thigh with slow, steady pressure for 30s.",
  )
  expect spent([text]) == "near thigh 30"
  expect spent([text, "Hold for 30s as your hand steadies her knee."]) == "near thigh 30"
  expect spent(["Hold her ankle for 5s while you press her thigh for 30s."])
    == "near thigh 30, uncounted 5"
}

test "a hold is the work itself if no other part is worked meanwhile" {
  text = each(
    "Support her foot for 20s.",
    "After pressing her thigh, support her foot for 20s.",
    "Hold her foot and rotate it for 20s.",
    "Hold her foot against her buttock for 20s.",
    "Hold her foot for 20s while her leg relaxes.",
    "Hold her foot for 20s, watching her face.",
    "Kneeling at her hip, hold her foot for 20s.",
    "With your hand on her foot, press for 20s.",
    "Press her thigh, then hold her foot for 20s.",
    "Press her thigh and hold her foot for 20s.",
  )
  expect spent([text]) == "near foot 20"
  expect spent(["Support her foot for 10s and press her thigh for 20s."])
    == "near foot 10, near thigh 20"
}

test "parts that are worked at once still share the time" {
  text = each(
    "Press her calf as you stretch her thigh for 20s.",
    "Your left hand presses her calf and your right hand presses her thigh for 20s.",
    "Press with one hand on her calf and the other on her thigh for 20s.",
    "Hold her calf and thigh for 20s.",
  )
  expect spent([text]) == "near calf 10, near thigh 10"
}
