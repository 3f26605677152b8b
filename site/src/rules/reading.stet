// A sentence with its sides taken out. In their place it says "the side being worked" or "the other
// side", and all its circles turn one way, so both copies have one and the same reading.
import ./pieces { cut_is_unique, pieces_of }
import ./sides { Side, side_named }
import ./terms { Terms }
import ./wording { Ruling, Wording, blinded, find_sides, mirror_pieces, ruling_at }

// Near is the side that the passage is working on, and far is the other one.
pub type Reach = near | far | both

pub data SideWord { reach: Reach, ruling: Ruling }

// `side_words` has an entry for each piece, which is none unless that piece names a side.
pub type Reading { pub readonly terms: Terms, side_words: List<SideWord?> }

// `side` is the passage that these words are in.
pub fn Reading.new(wording: Wording, side: Side) -> Reading {
  pieces = pieces_of(wording.text)
  Reading { terms: Terms(blinded(pieces)), side_words: side_words(pieces, wording.rulings, side) }
}

fn side_words(pieces: [Text], rulings: [Ruling], side: Side) -> List<SideWord?> {
  // Just the words that the mirror swaps are sides, and "near" is the passage's own.
  claim result.size == pieces.size
  claim every i, word in result {
    (word is not none) == find_sides(blinded(pieces), rulings)[i]
      and if word is some(it) {
        it.reach == if side_named(pieces[i]) == side { :near } else { :far }
      }
  }

  blind_pieces = blinded(pieces)
  is_side = find_sides(blind_pieces, rulings)
  List.filled_by(pieces.size, i => {
    if not is_side[i] { return none }
    reach: Reach = if side_named(pieces[i]) == side { :near } else { :far }
    SideWord { reach, ruling: ruling_at(blind_pieces, rulings, i) }
  })
}

// The side that a term names, if it names one.
pub fn Reading.side_at(self, term: Int) -> SideWord? { @side_words[@terms.all[term].first] }

pub fn Reading.is_side(self, piece: Int) -> Bool { @side_words[piece] is not none }

pub proof fn mirror_reads_alike(original: Wording, side: Side) {
  claim if original.mirrored() returns image {
    if Reading(image, side.other()) returns there {
      if Reading(original, side) returns here { here == there }
    }
  }

  if original.mirrored() returns image {
    if Reading(image, side.other()) returns _ {
      if Reading(original, side) returns _ {
        (pieces, rulings) = (pieces_of(original.text), original.rulings)
        swapped = mirror_pieces(pieces, rulings, original.counterparts)
        cut_is_unique(swapped, pieces_of(image.text))
        prove side_words(swapped, rulings, side.other()) == side_words(pieces, rulings, side)
      }
    }
  }
}

test "both copies of a sentence read the same" {
  left = Wording { text: "With your right hand, find the right pressure on her left calf." }
  expect Reading(left, :left) == Reading(left.mirrored(), :right)
  expect Reading(left, :left) != Reading(left, :right)
}

test "a sentence reads the same whichever way it turns, and however that's spelled" {
  form = each("Rotate the left ankle # for 20s.", "Make an # circle on her left hip for 5s.")
  word = each("counterclockwise", "Counter-Clockwise", "ANTICLOCKWISE", "anti clockwise")
  expect Reading(Wording { text: form.replace("#", word) }, :left)
    == Reading(Wording { text: form.replace("an #", "a #").replace("#", "clockwise") }, :left)
}
