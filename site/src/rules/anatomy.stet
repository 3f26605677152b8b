// The areas of the body that are timed, and the words that name them.
import ./terms { vocabulary }

// An area on the midline is worked on both sides at once, unless a side is named.
pub table Area | label: Str  | is_midline: Bool {
  head         | "head"      | true
  neck         | "neck"      | true
  shoulder     | "shoulder"  | false
  chest        | "chest"     | true
  upper_arm    | "upper arm" | false
  back         | "back"      | true
  belly        | "belly"     | true
  forearm      | "forearm"   | false
  hip          | "hip"       | false
  hand         | "hand"      | false
  thigh        | "thigh"     | false
  knee         | "knee"      | false
  calf         | "calf"      | false
  foot         | "foot"      | false
}

pub type Limb = arm | leg

pub table limb_of(area: Area) -> Limb? {
  :shoulder or :upper_arm or :forearm or :hand => :arm
  :hip or :thigh or :knee or :calf or :foot    => :leg
  :head or :neck or :chest or :back or :belly  => none
}

// The areas that a word covers, which are none if it isn't a part of the body. `before` is the word
// ahead of it, which tells a lower leg from a whole one.
pub fn areas_named(word: Str, before: Str = "") -> List<Area> {
  match (singular(word), before) {
    ("leg", "lower") => [:calf]
    ("leg", "upper") => [:thigh]
    ("leg", _) => [:thigh, :calf]
    ("arm", "lower") => [:forearm]
    ("arm", "upper") => [:upper_arm]
    ("arm", _) => [:upper_arm, :forearm]
    (part, _) => if area_of(part) is some(area) { [area] } else { [] }
  }
}

pub fn is_body_part(word: Str) -> Bool { not areas_named(word).is_empty() }

// The parts that she's said to lie on. These are just three of the belly's names in `area_of`, so
// "On her abdomen, press her calf" gives the belly a share, and "On her stomach" doesn't.
pub fn can_be_lain_on(word: Str) -> Bool {
  singular(word) is "back" | "belly" | "stomach" | "tummy"
}

// "Feet" means one on each side, but "toes" and "hamstrings" may all be on the same one.
pub fn is_pair(word: Str) -> Bool { word != singular(word) and comes_in_pairs(word) }

pub fn comes_in_pairs(word: Str) -> Bool { paired.has(singular(word)) }

pub fn singular(word: Str) -> Str {
  match word {
    "feet" => "foot"
    "calves" => "calf"
    "arches" => "arch"
    "bellies" => "belly"
    "tummies" => "tummy"
    else => word.trim_suffix("s")
  }
}

const paired = vocabulary("""
  ear eye temple cheek shoulder arm armpit elbow forearm wrist hand palm hip buttock leg thigh
  knee calf shin ankle foot heel sole arch
  """)

// A final "s" has been taken off, so "pelvis" is "pelvi" here.
table area_of(part: Str) -> Area? {
  "head" or "scalp" or "skull" or "face" or "forehead" or "temple" => :head
  "jaw" or "cheek" or "ear" or "earlobe" or "eye" or "eyebrow" => :head
  "neck" or "nape"                            => :neck
  "shoulder" or "scapula" or "trapeziu" or "deltoid" or "armpit" => :shoulder
  "chest" or "pec" or "pectoral" or "rib" or "collarbone" => :chest
  "bicep" or "tricep"                         => :upper_arm
  "back" or "spine" or "sacrum"               => :back
  "belly" or "abdomen" or "stomach" or "navel" or "waist" => :belly
  "tummy" or "ab" or "abdominal" or "hara" or "colon" => :belly
  "forearm" or "elbow"                        => :forearm
  "hip" or "glute" or "buttock" or "pelvi" or "groin" or "psoa" => :hip
  "hand" or "wrist" or "palm" or "thumb" or "fist" => :hand
  "finger" or "fingertip" or "knuckle"        => :hand
  "thigh" or "hamstring" or "quad" or "quadricep" or "adductor" => :thigh
  "it band"                                   => :thigh
  "knee" or "kneecap"                         => :knee
  "calf" or "shin" or "shinbone" or "achille" => :calf
  "foot" or "ankle" or "heel" or "sole" or "arch" or "instep" => :foot
  "toe"                                       => :foot
  else                                        => none
}

expect areas_named("leg") == [:thigh, :calf]
expect areas_named("legs", before: "lower") == [:calf]
expect areas_named("leg", before: "upper") == [:thigh]
expect areas_named("arm", before: "lower") == [:forearm]
expect areas_named("arches") == [:foot]
expect areas_named("pelvis") == [:hip]
expect areas_named("pressure").is_empty()
expect is_pair("feet") and not is_pair("foot") and not is_pair("toes")
