// The words that the page knows can follow a part of the body without making it part of a longer
// noun. After any other, "the right neck" may be the start of "the right neck support".
import unicode
import ./anatomy { is_body_part }
import ./grammar { is_action, is_determiner, plain_form, prepositions }
import ./numbers
import ./terms { Terms, vocabulary }

// These go on naming the part, as in "shoulder blade".
const details = vocabulary("""
  blade blades flexor flexors joint joints socket muscle muscles tendon tendons bone bones crease
  line lines sen point points area region side cap tip tips nail nails lobe cage girdle
  """)

const everyday = vocabulary("""
  again once twice x first next last too also instead only just very more less well here there away
  aside out off apart together back forth sideways counter
  halfway high higher low lower deep deeper hard harder firm slow slower longer further closer close
  wide open still steady loose limp soft heavy warm free bare straight bent flat comfortable alone
  left it itself yourself this that these those all some several another about you she he they we
  like during throughout within beyond upon via till unless because where which is are was were has
  will should can may must gets needs feels stays remains goes does follows using going pointing
  overhead upright long tight planted elevated tucked propped every quite rather comes glides doesn't
  """)

// The word after the name of a part that begins here.
pub fn after_part(terms: Terms, head: Int) -> Int {
  var next = head + 1
  while goes_on_naming(terms, next) { next += 1 }
  next
}

fn goes_on_naming(terms: Terms, at: Int) -> Bool {
  (word, next) = (terms.at(at), terms.at(at + 1))
  details.has(word)
    or is_body_part(word)
    or word is "inner" | "outer" | "energy" and details.has(next)
    or word == "and" and is_body_part(next) and not grammar.is_double_agent(next)
}

// `article` is the "the" ahead of the part at `head`.
pub fn is_followed_by_known(terms: Terms, article: Int, head: Int) -> Bool {
  next = after_part(terms, head)
  is_known(terms, next) or is_its_verb(terms, article, next)
}

// Whether the word here is one that can't be a noun. Nor can punctuation, or the end of the text.
pub fn is_known(terms: Terms, at: Int) -> Bool {
  word = terms.at(at)
  if terms.is_break(at) {
    return unicode.split_prefix_where(word, unicode.is_letter).0.is_empty()
  }

  is_verb_form = plain_form(word) != word
  everyday.has(word)
    or prepositions.has(word)
    or grammar.conjunctions.has(word)
    or is_determiner(word)
    or word[0].is_digit()
    or numbers.number_at(terms, at) is not none
    or grammar.is_adverb(word) and word is not "supply" | "assembly" | "family"
    or word.ends_with("ward")
    or word.ends_with("wards")
    or is_verb_form and word.ends_with("ed")
    or is_verb_form and word.ends_with("ing") and goes_on_as_verb(terms, at)
}

const objectless = vocabulary("resting moving facing starting beginning ending working rocking")

// "Working upward" is a verb, but "stretching technique" and "placing for this" aren't.
fn goes_on_as_verb(terms: Terms, at: Int) -> Bool {
  is_determiner(terms.at(at + 1)) or objectless.has(terms.at(at)) and is_known(terms, at + 1)
}

// Most verbs are nouns too, so one counts only where the sentence is waiting for it: "the left hand
// holds", "let the left arm rest", or "with the right hand press her calf".
fn is_its_verb(terms: Terms, article: Int, at: Int) -> Bool {
  (lead, word) = (terms.at(article - 1), terms.at(at))
  if word is "hang" | "fall" | "drop" | "sink" | "soften" | "relax" {
    return lead is "let" | "letting" | "feel"
  }

  if not is_action(plain_form(word)) { return false }
  if word.ends_with("s") and not is_action(word) {
    return grammar.opens_clause(terms, article) or lead is "until" | "that" | "sure" | "how"
  }

  is_tool = terms.at(at - 1) is "hand" | "palm" | "thumb" | "elbow" | "forearm" | "knee" | "foot"
  has_object = is_determiner(terms.at(at + 1)) or grammar.is_adverb(terms.at(at + 1))
  lead is "let" | "letting" and is_known(terms, at + 1)
    or lead is "with" | "using" and is_tool and has_object
}
