// Reads the side that's in a part's own name, as in "her left calf", "both feet" or "the other
// leg".
import ./anatomy { areas_named, is_pair }
import ./followers
import ./grammar
import ./reading { Reach, SideWord }
import ./terms { Terms, range }

// `side_words` are the lefts and rights in the phrase `first..=head`.
pub fn side_in_name(terms: Terms, first: Int, head: Int, side_words: [SideWord]) -> Reach? {
  if side_words.last() is some(last) {
    is_pair_of_sides = side_words.any(word => word.reach != last.reach)
      and range(first, head).any(at => terms.at(at) == "and")
    return if is_pair_of_sides { :both } else { last.reach }
  }

  noun = terms.at(head)
  if is_pair(noun) or terms.at(head - 1) == "each" and anatomy.comes_in_pairs(noun) { return :both }

  // "Both of her hamstrings" are a pair, but "both sides of her calf" aren't.
  has_outer_noun = first + 2 < head and range(first + 2, head).any(at => terms.at(at) == "of")
  if terms.at(first) == "both"
      and not has_outer_noun
      and terms.at(followers.after_part(terms, head) - 1).ends_with("s") {
    return :both
  }

  // "The other side of her shin" is on the same leg.
  from = if areas_named(noun)[0].is_midline { first } else { grammar.phrase_start(terms, head) }
  if range(from, head).any(at => terms.at(at) is "other" | "opposite") { :far } else { none }
}

// "Her shoulders" can still be given one side, unlike "both shoulders".
pub fn is_only_plural(terms: Terms, first: Int, head: Int, side_words: [SideWord]) -> Bool {
  side_words.is_empty()
    and is_pair(terms.at(head))
    and not range(first, head).any(at => terms.at(at) == "both")
}
