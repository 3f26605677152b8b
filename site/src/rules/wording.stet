// The words of one copy of a sentence, and their mirror image.
import json { Json }
import ./belly
import ./directions {
  Direction, are_alike, are_reversed, directions, is_article, is_direction, is_reverse_of,
  is_reversible, reverse_directions,
}
import ./pieces { cut_is_unique, is_cut, pieces_of }
import ./reading { Reading }
import ./sense
import ./sides { Side, blind, opposite, side_named }
import ./terms { Terms }

// What the teacher has said that a "left" or a "right" means.
pub type Ruling = unruled | client | student | not_a_side

// A "left" or a "right" between its neighbors. The three words are blind and in lowercase, and
// `side` says which of the two it is.
pub data Setting { before: Text, word: Text, after: Text, side: Side }

// A ruling and the setting that it was made in. `nth` is where its word is now, unless that's gone.
pub data Precedent { ruling: Ruling, setting: Setting, nth: Size? }

pub fn Precedent.moved_by(self, words: Int) -> Precedent {
  Precedent { ..self, nth: if @nth is some(nth) { Size.of(nth + words) } else { none } }
}

// The same, as it stands in the other copy.
fn Precedent.mirrored(self) -> Precedent {
  if @ruling == :not_a_side { return copy self }
  Precedent { ..self, setting: Setting { ..@setting, side: @setting.side.other() } }
}

// The rulings are for each "left" or "right" in turn. Any past the end of the list is unruled.
// "Clockwise" is the mirror of several spellings, so a copy that came from the other has its
// `counterparts`: how the other wrote each direction in turn. They let it be mirrored back exactly.
// The `lapsed` rulings have no effect until a word is back in their setting.
pub data Wording is Json {
  text: Text = "",
  rulings: List<Ruling> = [],
  counterparts: List<Direction> = [],
  lapsed: List<Precedent> = [],
}

pub fn is_side_word(piece: Str) -> Bool { side_named(piece) is not none }

// The ruling on the word that's at this place among the pieces.
pub fn ruling_at(pieces: [Text], rulings: [Ruling], at: Int) -> Ruling {
  rulings.get(pieces[..at].count(piece => is_side_word(piece))) else :unruled
}

// Which pieces name a side. It's given them blind, so it says the same of both copies.
pub fn find_sides(blind_pieces: [Text], rulings: [Ruling]) -> List<Bool> {
  claim result.size == blind_pieces.size
  claim every i, is_side in result {
    if is_side_word(blind_pieces[i]) {
      match ruling_at(blind_pieces, rulings, i) {
        :client | :student => is_side
        :not_a_side => not is_side
        :unruled => is_side == sense.names_side(Terms(blind_pieces), Terms(blind_pieces).holding(i))
      }
    } else {
      not is_side
    }
  }

  terms = Terms(blind_pieces)
  List.filled_by(blind_pieces.size, i => {
    is_side_word(blind_pieces[i]) and match ruling_at(blind_pieces, rulings, i) {
      :client | :student => true
      :not_a_side => false
      :unruled => sense.names_side(terms, terms.holding(i))
    }
  })
}

// Writes both sides as "left", and every direction as "clockwise", with "a" for its "an".
pub fn blinded(pieces: [Text]) -> List<Text> {
  List.filled_by(pieces.size, i => {
    if is_direction(pieces[i]) {
      "clockwise"
    } else if is_article(pieces, i) {
      "a"
    } else {
      blind(pieces[i])
    }
  })
}

pub fn swap_sides(pieces: [Text], rulings: [Ruling]) -> List<Text> {
  // The words that name a side are swapped, and not a byte of anything else is touched.
  spec is_side = find_sides(blinded(pieces), rulings)
  claim result.size == pieces.size
  claim every i, piece in pieces {
    result[i] == if is_side[i] { opposite(piece) } else { piece }
  }

  // So the mirror is cut in the same places, and is read in the same way.
  claim if is_cut(pieces) { is_cut(result) }
  claim blinded(result) == blinded(pieces) and are_alike(result, pieces)

  // Stating this for each word keeps the proof quick.
  prove every piece in pieces {
    blind(opposite(piece)) == blind(piece) and directions.is_like(opposite(piece), piece)
  } by {
    sides.opposites(piece)
    directions.words_differ(piece)
    directions.words_differ(opposite(piece))
  }

  swaps = find_sides(blinded(pieces), rulings)
  List.filled_by(pieces.size, i => if swaps[i] { opposite(pieces[i]) } else { pieces[i] })
}

// Whether there are directions here for the mirror to reverse. The belly is looked for in the blind
// pieces, so this says the same of both copies.
pub fn turns_other_way(pieces: [Text], rulings: [Ruling]) -> Bool {
  pieces.any(piece => is_direction(piece)) and not is_about_belly(blinded(pieces), rulings)
}

fn is_about_belly(blind_pieces: [Text], rulings: [Ruling]) -> Bool {
  belly.is_about_belly(Reading(Wording { text: blind_pieces.join(""), rulings }, :left))
}

pub fn mirror_pieces(pieces: [Text], rulings: [Ruling], counterparts: [Direction]) -> List<Text> {
  // The words that name a side are swapped, and not a byte of anything else is touched but
  // directions and their articles.
  spec is_side = find_sides(blinded(pieces), rulings)
  claim result.size == pieces.size
  claim every i, piece in pieces {
    if is_direction(piece) or is_article(pieces, i) {
      not is_side[i]
    } else {
      result[i] == if is_side[i] { opposite(piece) } else { piece }
    }
  }

  claim if turns_other_way(pieces, rulings) {
    every i, piece in pieces {
      if is_reversible(pieces, i) {
        is_reverse_of(result[i], piece)
      } else if is_direction(piece) {
        result[i] == piece
      }
    }
  } else {
    every i, piece in pieces {
      if is_direction(piece) or is_article(pieces, i) { result[i] == piece }
    }
  }

  // So the mirror is cut in the same places, and is read in the same way.
  claim if is_cut(pieces) { is_cut(result) }
  claim blinded(result) == blinded(pieces) and are_alike(result, pieces)

  prove every i, piece in pieces {
    if is_direction(piece) or is_article(pieces, i) { not is_side_word(blinded(pieces)[i]) }
  }

  swapped = swap_sides(pieces, rulings)
  if not turns_other_way(pieces, rulings) { return swapped }
  image = reverse_directions(swapped, counterparts)
  proof directions.reversing_keeps_the_cut(image, swapped)
  prove every i, piece in swapped {
    is_direction(image[i]) == is_direction(piece) and is_article(image, i) == is_article(swapped, i)
  }

  prove blinded(image) == blinded(swapped)
  image
}

pub fn Wording.mirrored(self) -> Wording {
  claim result.text == mirror_pieces(pieces_of(@text), @rulings, @counterparts).join("")
    and result.rulings == @rulings
  claim if turns_other_way(pieces_of(@text), @rulings) {
    result.counterparts == directions(pieces_of(@text))
  }

  pieces = pieces_of(@text)
  Wording {
    text: mirror_pieces(pieces, @rulings, @counterparts).join(""),
    rulings: copy @rulings,
    counterparts: if turns_other_way(pieces, @rulings) {
      directions(pieces)
    } else {
      copy @counterparts
    },
    lapsed: @lapsed.map(it => it.mirrored()),
  }
}

// The same text with the same rulings. Only one of the two may have come from the other copy.
pub spec fn says_the_same(a: Wording, b: Wording) -> Bool {
  a.text == b.text and a.rulings == b.rulings
}

pub proof fn mirroring_twice_changes_nothing(original: Wording) {
  claim if original.mirrored() returns once {
    if once.mirrored() returns twice { says_the_same(twice, original) }
  }

  if original.mirrored() returns once {
    if once.mirrored() returns _ {
      (pieces, rulings) = (pieces_of(original.text), original.rulings)
      image = mirror_pieces(pieces, rulings, original.counterparts)
      cut_is_unique(image, pieces_of(once.text))
      prove turns_other_way(image, rulings) == turns_other_way(pieces, rulings)
      prove every piece in pieces { opposite(opposite(piece)) == piece } by {
        sides.opposites(piece)
      }

      prove every i, piece in pieces {
        swap_sides(image, rulings)[i]
          == if is_direction(piece) or is_article(pieces, i) { image[i] } else { piece }
      }

      if turns_other_way(pieces, rulings) {
        directions.reversing_twice_changes_nothing(
          swap_sides(image, rulings),
          pieces,
          once.counterparts,
        )
      }

      prove mirror_pieces(image, rulings, once.counterparts) == pieces
    }
  }
}

// The two copies turn opposite ways, unless they're about her belly, and then the same way.
pub proof fn copies_turn_opposite_ways(original: Wording) {
  claim if original.mirrored() returns image and pieces_of(image.text) returns there {
    here = pieces_of(original.text)
    here.size == there.size and every i, word in here {
      if is_direction(word) {
        if is_about_belly(blinded(here), original.rulings) {
          there[i] == word
        } else {
          is_reverse_of(there[i], word) or not is_reversible(here, i)
        }
      }
    }
  }

  if original.mirrored() returns image and pieces_of(image.text) returns there {
    cut_is_unique(
      mirror_pieces(pieces_of(original.text), original.rulings, original.counterparts),
      there,
    )
  }
}
