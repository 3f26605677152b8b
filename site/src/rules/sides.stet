// Left and right, and the ways in which they're written.

pub table Side | title: Str {
  left         | "Left"
  right        | "Right"
}

pub fn Side.other(self) -> Side {
  if self == :left { :right } else { :left }
}

// Each way of writing one side has just one partner, so that swapping twice can't lose a capital.
table Spelling | left: Str   | right: Str {
  lower        | "left"      | "right"
  title        | "Left"      | "Right"
  upper        | "LEFT"      | "RIGHT"
  slow_shift   | "LEft"      | "RIght"
  initial      | "L"         | "R"
  ward         | "leftward"  | "rightward"
  title_ward   | "Leftward"  | "Rightward"
  upper_ward   | "LEFTWARD"  | "RIGHTWARD"
  wards        | "leftwards" | "rightwards"
  title_wards  | "Leftwards" | "Rightwards"
  upper_wards  | "LEFTWARDS" | "RIGHTWARDS"
  most         | "leftmost"  | "rightmost"
  title_most   | "Leftmost"  | "Rightmost"
  upper_most   | "LEFTMOST"  | "RIGHTMOST"
  hand         | "lefthand"  | "righthand"
  title_hand   | "Lefthand"  | "Righthand"
  upper_hand   | "LEFTHAND"  | "RIGHTHAND"
}

// The side that a word would name, if it's being used to name one.
pub fn side_named(word: Str) -> Side? {
  if Spelling.all.any(spelling => spelling.left == word) { return :left }
  if Spelling.all.any(spelling => spelling.right == word) { return :right }
  none
}

pub fn opposite(word: Str) -> Text {
  for spelling in Spelling.all {
    if word == spelling.left { return spelling.right }
    if word == spelling.right { return spelling.left }
  }

  word
}

// Writes both sides as "left". Code that only sees this can't treat the two differently.
pub fn blind(word: Str) -> Text {
  if side_named(word) == :right { opposite(word) } else { word }
}

pub proof fn opposites(word: Str) {
  claim opposite(opposite(word)) == word
  claim blind(opposite(word)) == blind(word)
  claim side_named(opposite(word)) == side_named(word).map(side => side.other())
  claim side_named(word) is not none or opposite(word) == word
}
