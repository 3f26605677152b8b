import ./fixtures { spent }

test "each limb that's listed after a part names another side of it" {
  expect spent(["Press the calf on her right leg and on her left leg for 30s."])
    == "far calf 15, near calf 15"
  expect spent(["Press the calf on her right leg for 30s, then on her left leg for 20s."])
    == "far calf 30, near calf 20"
}

test "a part and then its other side share a time as two parts in a list do" {
  (first, second) = each(("left", "right"), ("right", "left"))
  (part, ending) = (each("calf", "leg", "lower back", "hip and knee"), each("", " each"))
  both = "press her {first} {part} and her {second} {part}"
  for next in ["her {second}", "the {second}", "the other side", "her {second} {part}"] {
    for link in [", then", " then", " and then"] {
      work = "press her {first} {part}{link} {next}"
      for form in [
        "#, for 40s{ending}.",
        "# for 40s{ending}.",
        "For 40s{ending}, #.",
        "Rock five times, then #, for 40s{ending}, then rest for 5s.",
      ] {
        text = form.replace("#", work)
        expect (text, spent([text])) == (text, spent([form.replace("#", both)]))
      }
    }
  }
}

test "a side that has a time of its own, or a step of its own, doesn't share" {
  (text, answer) = each(
    ("Press her left calf for 30s, then her right for 20s.", "near calf 30, far calf 20"),
    ("Press her left calf for 30s, then her right.", "near calf 30"),
    ("Press her left calf, then repeat on the right for 20s.", "far calf 20"),
    ("Press her left calf, then her right, then hold for 20s.", "far calf 20"),
    ("Press her left calf, then her right, and hold for 20s each.", "near calf 20, far calf 20"),
    ("Press her left calf, then her right, and shake your hands for 20s each.", "uncounted 20"),
    ("Press her left calf, then her thigh for 20s.", "near thigh 20"),
    ("Press her calf with your left hand, then the right, for 20s.", "uncounted 20"),
  )
  expect spent([text]) == answer
}
