// The words of one copy of a sentence, and their mirror image.
import json { Json }
import ./belly
import ./directions {
  Direction, are_alike, are_reversed, directions, is_article, is_direction, is_reverse_of,
  is_reversible, reverse_directions,
}
import ./pieces { cut_is_unique, is_cut, pieces }
import ./reading { Reading }
import ./sense
import ./sides { Side, blind, opposite, side_named }
import ./terms { Terms }

// What the teacher has said that a "left" or a "right" means.
pub type Ruling = unruled | client | student | not_a_side

// A "left" or a "right" between its neighbors. The three words are blind and in lowercase, and
// `side` says which of the two it is.
pub data Setting { before: Text, word: Text, after: Text, side: Side }

// A ruling and the setting that it was made in. `nth` is where its word is now, unless that's gone.
pub data Precedent { ruling: Ruling, setting: Setting, nth: Size? }

pub fn Precedent.moved_by(self, words: Int) -> Precedent {
  Precedent { ..self, nth: if @nth is some(nth) { Size.of(nth + words) } else { none } }
}

// The same, as it stands in the other copy.
fn Precedent.mirrored(self) -> Precedent {
  if @ruling == :not_a_side { return copy self }
  Precedent { ..self, setting: Setting { ..@setting, side: @setting.side.other() } }
}

// The rulings are for each "left" or "right" in turn. Any past the end of the list is unruled.
// "Clockwise" is the mirror of several spellings, so a copy that came from the other has its
// `counterparts`: how the other wrote each direction in turn. They let it be mirrored back exactly.
// The `lapsed` rulings have no effect until a word is back in their setting.
pub data Wording is Json {
  text: Text = "",
  rulings: List<Ruling> = [],
  counterparts: List<Direction> = [],
  lapsed: List<Precedent> = [],
}

pub fn is_side_word(piece: Str) -> Bool { side_named(piece) is not none }

// The ruling on the word that's at this place among the pieces.
pub fn ruling_at(parts: [Text], rulings: [Ruling], at: Int) -> Ruling {
  rulings.get(parts[..at].count(part => is_side_word(part))) else :unruled
}

// Which pieces name a side. It's given them blind, so it says the same of both copies.
pub fn find_sides(blind_parts: [Text], rulings: [Ruling]) -> List<Bool> {
  claim result.size == blind_parts.size
  claim every i, is_side in result {
    if is_side_word(blind_parts[i]) {
      match ruling_at(blind_parts, rulings, i) {
        :client | :student => is_side
        :not_a_side => not is_side
        :unruled => is_side == sense.names_side(Terms(blind_parts), Terms(blind_parts).holding(i))
      }
    } else {
      not is_side
    }
  }

  terms = Terms(blind_parts)
  List.filled_by(blind_parts.size, i => {
    is_side_word(blind_parts[i]) and match ruling_at(blind_parts, rulings, i) {
      :client | :student => true
      :not_a_side => false
      :unruled => sense.names_side(terms, terms.holding(i))
    }
  })
}

// Writes both sides as "left", and every direction as "clockwise", with "a" for its "an".
pub fn blinded(parts: [Text]) -> List<Text> {
  List.filled_by(parts.size, i => {
    if is_direction(parts[i]) {
      "clockwise"
    } else if is_article(parts, i) {
      "a"
    } else {
      blind(parts[i])
    }
  })
}

pub fn swap_sides(parts: [Text], rulings: [Ruling]) -> List<Text> {
  // The words that name a side are swapped, and not a byte of anything else is touched.
  spec is_side = find_sides(blinded(parts), rulings)
  claim result.size == parts.size
  claim every i, part in parts {
    result[i] == if is_side[i] { opposite(part) } else { part }
  }

  // So the mirror is cut in the same places, and is read in the same way.
  claim if is_cut(parts) { is_cut(result) }
  claim blinded(result) == blinded(parts) and are_alike(result, parts)

  // Stating this for each word keeps the proof quick.
  prove every part in parts {
    blind(opposite(part)) == blind(part) and directions.is_like(opposite(part), part)
  } by {
    sides.opposites(part)
    directions.words_differ(part)
    directions.words_differ(opposite(part))
  }

  swaps = find_sides(blinded(parts), rulings)
  List.filled_by(parts.size, i => if swaps[i] { opposite(parts[i]) } else { parts[i] })
}

// Whether there are directions here for the mirror to reverse. The belly is looked for in the blind
// pieces, so this says the same of both copies.
pub fn turns_other_way(parts: [Text], rulings: [Ruling]) -> Bool {
  parts.any(part => is_direction(part)) and not is_about_belly(blinded(parts), rulings)
}

fn is_about_belly(blind_parts: [Text], rulings: [Ruling]) -> Bool {
  belly.is_about_belly(Reading(Wording { text: blind_parts.join(""), rulings }, :left))
}

pub fn mirror_pieces(parts: [Text], rulings: [Ruling], counterparts: [Direction]) -> List<Text> {
  // The words that name a side are swapped, and not a byte of anything else is touched but
  // directions and their articles.
  spec is_side = find_sides(blinded(parts), rulings)
  claim result.size == parts.size
  claim every i, part in parts {
    if is_direction(part) or is_article(parts, i) {
      not is_side[i]
    } else {
      result[i] == if is_side[i] { opposite(part) } else { part }
    }
  }

  claim if turns_other_way(parts, rulings) {
    every i, part in parts {
      if is_reversible(parts, i) {
        is_reverse_of(result[i], part)
      } else if is_direction(part) {
        result[i] == part
      }
    }
  } else {
    every i, part in parts {
      if is_direction(part) or is_article(parts, i) { result[i] == part }
    }
  }

  // So the mirror is cut in the same places, and is read in the same way.
  claim if is_cut(parts) { is_cut(result) }
  claim blinded(result) == blinded(parts) and are_alike(result, parts)

  prove every i, part in parts {
    if is_direction(part) or is_article(parts, i) { not is_side_word(blinded(parts)[i]) }
  }

  swapped = swap_sides(parts, rulings)
  if not turns_other_way(parts, rulings) { return swapped }
  image = reverse_directions(swapped, counterparts)
  proof directions.reversing_keeps_the_cut(image, swapped)
  prove every i, part in swapped {
    is_direction(image[i]) == is_direction(part) and is_article(image, i) == is_article(swapped, i)
  }

  prove blinded(image) == blinded(swapped)
  image
}

pub fn Wording.mirrored(self) -> Wording {
  claim result.text == mirror_pieces(pieces(@text), @rulings, @counterparts).join("")
    and result.rulings == @rulings
  claim if turns_other_way(pieces(@text), @rulings) {
    result.counterparts == directions(pieces(@text))
  }

  parts = pieces(@text)
  Wording {
    text: mirror_pieces(parts, @rulings, @counterparts).join(""),
    rulings: copy @rulings,
    counterparts: if turns_other_way(parts, @rulings) {
      directions(parts)
    } else {
      copy @counterparts
    },
    lapsed: @lapsed.map(it => it.mirrored()),
  }
}

// The same text with the same rulings. Only one of the two may have come from the other copy.
pub spec fn says_the_same(a: Wording, b: Wording) -> Bool {
  a.text == b.text and a.rulings == b.rulings
}

pub proof fn mirroring_twice_changes_nothing(original: Wording) {
  claim if original.mirrored() returns once {
    if once.mirrored() returns twice { says_the_same(twice, original) }
  }

  if original.mirrored() returns once {
    if once.mirrored() returns _ {
      (parts, rulings) = (pieces(original.text), original.rulings)
      image = mirror_pieces(parts, rulings, original.counterparts)
      cut_is_unique(image, pieces(once.text))
      prove turns_other_way(image, rulings) == turns_other_way(parts, rulings)
      prove every part in parts { opposite(opposite(part)) == part } by { sides.opposites(part) }
      prove every i, part in parts {
        swap_sides(image, rulings)[i]
          == if is_direction(part) or is_article(parts, i) { image[i] } else { part }
      }

      if turns_other_way(parts, rulings) {
        directions.reversing_twice_changes_nothing(
          swap_sides(image, rulings),
          parts,
          once.counterparts,
        )
      }

      prove mirror_pieces(image, rulings, once.counterparts) == parts
    }
  }
}

// The two copies turn opposite ways, unless they're about her belly, and then the same way.
pub proof fn copies_turn_opposite_ways(original: Wording) {
  claim if original.mirrored() returns image and pieces(image.text) returns there {
    here = pieces(original.text)
    here.size == there.size and every i, word in here {
      if is_direction(word) {
        if is_about_belly(blinded(here), original.rulings) {
          there[i] == word
        } else {
          is_reverse_of(there[i], word) or not is_reversible(here, i)
        }
      }
    }
  }

  if original.mirrored() returns image and pieces(image.text) returns there {
    cut_is_unique(
      mirror_pieces(pieces(original.text), original.rulings, original.counterparts),
      there,
    )
  }
}
