// A sentence with its sides taken out. In their place it says "the side being worked" or "the other
// side", and all its circles turn one way, so both copies have one and the same reading.
import ./pieces { cut_is_unique, pieces }
import ./sides { Side, side_named }
import ./terms { Terms }
import ./wording { Ruling, Wording, blinded, find_sides, mirror_pieces, ruling_at }

// Near is the side that the passage is working on, and far is the other one.
pub type Reach = near | far | both

pub data SideWord { reach: Reach, ruling: Ruling }

// `side_words` has an entry for each piece, which is none unless that piece names a side.
pub type Reading { pub readonly terms: Terms, side_words: List<SideWord?> }

// `side` is the passage that these words are in.
pub fn Reading.new(wording: Wording, side: Side) -> Reading {
  parts = pieces(wording.text)
  Reading { terms: Terms(blinded(parts)), side_words: side_words(parts, wording.rulings, side) }
}

fn side_words(parts: [Text], rulings: [Ruling], side: Side) -> List<SideWord?> {
  // Just the words that the mirror swaps are sides, and "near" is the passage's own.
  claim result.size == parts.size
  claim every i, word in result {
    (word is not none) == find_sides(blinded(parts), rulings)[i]
      and if word is some(it) {
        it.reach == if side_named(parts[i]) == side { :near } else { :far }
      }
  }

  blind_parts = blinded(parts)
  is_side = find_sides(blind_parts, rulings)
  List.filled_by(parts.size, i => {
    if not is_side[i] { return none }
    reach: Reach = if side_named(parts[i]) == side { :near } else { :far }
    SideWord { reach, ruling: ruling_at(blind_parts, rulings, i) }
  })
}

// The side that a term names, if it names one.
pub fn Reading.side_at(self, term: Int) -> SideWord? { @side_words[@terms.all[term].first] }

pub fn Reading.is_side(self, piece: Int) -> Bool { @side_words[piece] is not none }

pub proof fn mirror_reads_alike(original: Wording, side: Side) {
  claim if original.mirrored() returns image {
    if Reading(image, side.other()) returns there {
      if Reading(original, side) returns here { here == there }
    }
  }

  if original.mirrored() returns image {
    if Reading(image, side.other()) returns _ {
      if Reading(original, side) returns _ {
        (parts, rulings) = (pieces(original.text), original.rulings)
        swapped = mirror_pieces(parts, rulings, original.counterparts)
        cut_is_unique(swapped, pieces(image.text))
        prove side_words(swapped, rulings, side.other()) == side_words(parts, rulings, side)
      }
    }
  }
}

test "both copies of a sentence read the same" {
  left = Wording { text: "With your right hand, find the right pressure on her left calf." }
  expect Reading(left, :left) == Reading(left.mirrored(), :right)
  expect Reading(left, :left) != Reading(left, :right)
}

test "a sentence reads the same whichever way it turns, and however that's spelled" {
  form = each("Rotate the left ankle # for 20s.", "Make an # circle on her left hip for 5s.")
  word = each("counterclockwise", "Counter-Clockwise", "ANTICLOCKWISE", "anti clockwise")
  expect Reading(Wording { text: form.replace("#", word) }, :left)
    == Reading(Wording { text: form.replace("an #", "a #").replace("#", "clockwise") }, :left)
}
