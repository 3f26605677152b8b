import ./fixtures { spent }
import ./sides { Side }

test "a part with no side of its own is on the one that its sentence names for it" {
  expect spent(["Take her right foot and press the sole for 30 seconds."]) == "far foot 30"
  expect spent(["Lift her right leg and press the calf for 30 seconds."]) == "far calf 30"
  expect spent(["On the left side, press her back for 30 seconds."]) == "near back 30"
  expect spent(["Press the calf for 30 seconds on each side."]) == "both calf 30"
}

test "another limb, where the student kneels and “each side” don't move the left knee" {
  text = each(
    "Hold her right shoulder down and press the knee for 30 seconds.",
    "Kneel on her right side and press the knee for 30 seconds.",
    "Press her left knee for 30 seconds on each side.",
  )
  expect spent([text]) == "near knee 30"
}

// A sentence drawn as values. Each side is none if it isn't named.
table Part   | words: Str   | area: Str  | limb: Str {
  sole       | "sole"       | "foot"     | "leg"
  knee       | "knee"       | "knee"     | "leg"
  hip        | "hip"        | "hip"      | "leg"
  wrist      | "wrist"      | "hand"     | "arm"
  shoulder   | "shoulder"   | "shoulder" | "arm"
  lower_back | "lower back" | "back"     | ""
}

data Named { part: Part, side: Side? }
data Ahead { named: Named, is_students: Bool }
type Aheads = List<Ahead> where it.size <= 3

fn Named.words(self) -> Text {
  if @side is some(side) { "{side.name} {@part.words}" } else { @part.words }
}

// The side that a part is on, given the client's parts that were named ahead of it.
fn Named.due(self, ahead: [Named], opening: Side?) -> Side? {
  same_limb = ahead.find_last_where(it => @part.limb != "" and it.part.limb == @part.limb)
  @side else if same_limb is some(at) { ahead[at].due(ahead[..at], opening) } else { opening }
}

test "a part's side is its own, or each, or its limb's, or the opening's, in that order" (
  opening: Side?,
  aheads: Aheads,
  worked: Named,
  is_on_each_side: Bool,
) {
  var text = if opening is some(side) { "On the {side.name} side, " } else { "" }
  for it in aheads {
    text.add("lift {if it.is_students { "your" } else { "her" }} {it.named.words()} and ")
  }

  text.add(
    "press her {worked.words()} for 30s{if is_on_each_side { " on each side" } else { "" }}."
  )
  reach = match worked.due(aheads.filter(it => not it.is_students).map(it => it.named), opening) {
    _ if is_on_each_side and worked.side is none => "both"
    some(:left) => "near"
    some(:right) => "far"
    none => if worked.part == :lower_back { "both" } else { "near" }
  }

  expect (text, spent([text])) == (text, "{reach} {worked.part.area} 30")
  expect (text, spent([text, "Hold for 5s."])) == (text, "{reach} {worked.part.area} 5")
}

test spent {
  // How far "on each side" reaches.
  ["Press the calf and thigh on each side for 30s."]                                => "both calf 15, both thigh 15"
  ["Press the calf for 10s, then the hip for 20s on each side."]                    => "near calf 10, both hip 20"
  ["On each side, press the calf for 10s, then the hip for 20s."]                   => "both calf 10, both hip 20"
  ["Stretch the hip and hold for 30s on each side."]                                => "both hip 30"
  ["Stretch the hip.", "Hold for 30s on each side."]                                => "both hip 30"
  ["Stretch her right hip.", "Hold for 30s on each side."]                          => "far hip 30"
  ["Press her right calf and thigh for 30s on each side."]                          => "far calf 15, far thigh 15"
  ["Press the calf on the right for 30s on each side."]                             => "far calf 30"
  ["Press the calf on each side of the bone for 30s."]                              => "near calf 30"
  ["Squeeze the calf for 30s with one hand on each side."]                          => "near calf 30"

  // A limb lends its side within one sentence, and only if it has just one.
  ["Lift her right leg.", "Press the calf for 30s."]                                => "near calf 30"
  ["Kneel at her feet and press the calf for 30s."]                                 => "near calf 30"
  ["Lift her right leg and press the calf on the left for 30s."]                    => "near calf 30"
  ["Lift her right leg, then palm her feet for 30s."]                               => "both foot 30"
  ["Lift her right arm and press her elbow and knee for 30s."]                      => "far forearm 15, near knee 15"

  // What counts as an opening.
  ["2. Now, on the right, press the calf for 30s."]                                 => "far calf 30"
  ["On the right side press her neck and shoulder for 30s."]                        => "far neck 15, far shoulder 15"
  ["On the right, knead her shoulders for 30s."]                                    => "far shoulder 30"
  ["On the right, knead both shoulders for 30s."]                                   => "both shoulder 30"
  ["On the right, rest her hands for 30s."]                                         => "both hand 30"
  ["On your right, press her back for 30s."]                                        => "both back 30"
  ["On the left, then on the right, press her back for 30s."]                       => "both back 30"
  ["On the left, press her back for 10s, then on the right for 20s."]               => "near back 10, far back 20"
  ["On the left, press the hip for 10s, then on the right, press the hip for 20s."] => "near hip 10, far hip 20"
}

test "“on each side” doesn't let an earlier count multiply a time that's for each part" {
  expect spent(["Rock five times, then press the calf and thigh on each side for 10s each."])
    == "both calf 10, both thigh 10"
}

// Each part, and a foot, hand, leg or arm that it belongs to.
const belongings: List<(Text, Text)> = [
  ("sole", "foot"), ("heel", "foot"), ("big toe", "foot"), ("ankle", "leg"), ("calf muscle", "leg"),
  ("knee", "leg"), ("inner thigh", "leg"), ("hip", "leg"), ("foot", "leg"), ("wrist", "hand"),
  ("forearm", "arm"), ("elbow", "arm"), ("shoulder", "arm"), ("thigh and calf", "leg"),
  ("heel, arch and toes", "foot"), ("calf and foot", "leg"),
]

test "a side that's named by a part's limb is timed as one that's named with the part" {
  (part, whole) = belongings[each(0..belongings.size)]
  (side, verb) = (each("left", "right"), each("Press", "Hold", "Press just above", "Do not press"))
  for whose in ["her", "the"] {
    due = "{verb} her {side} {part} for 30s."
    for text in [
      "{verb} {whose} {part} on {whose} {side} {whole} for 30s.",
      "{verb} {whose} {part} gently with your thumbs for 30s on her {side} {whole}.",
      "{verb} {whose} {part} for 30s, on her {side} {whole}.",
    ] {
      expect (text, spent([text])) == (text, spent([due]))
      expect (text, spent([text, "Hold for 9s."])) == (text, spent([due, "Hold for 9s."]))
    }
  }
}

test "“on each leg” is timed as “on each side” is" {
  (part, whole) = belongings[each(0..belongings.size)]
  pair = if whole == "foot" { "feet" } else { "{whole}s" }
  for limbs in ["each {whole}", "both {pair}", "her {pair}", "her left and right {pair}"] {
    text = "Press her {part} for 30s on {limbs}."
    expect (text, spent([text])) == (text, spent(["Press her {part} for 30s on each side."]))
  }
}

test "“on” and a limb still get time, where they do more than name a side" {
  (text, answer) = each(
    ("Press her wrist on her right leg for 30s.", "near hand 10, far thigh 10, far calf 10"),
    ("Rest her foot on her right leg for 30s.", "near foot 10, far thigh 10, far calf 10"),
    ("Press her left heel on her right foot for 30s.", "near foot 15, far foot 15"),
    ("Press your knee on her right leg for 30s.", "far thigh 15, far calf 15"),
    ("Press her heel on your right foot for 30s.", "near foot 30"),
    ("Press beside the knee on her right leg for 30s.", "far thigh 15, far calf 15"),
    (
      "Press her calf, on her right leg rub the hip for 30s.",
      "near calf 8, far thigh 8, far calf 7, far hip 7",
    ),
  )
  expect spent([text]) == answer
}
