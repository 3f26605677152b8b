// Tells from the words next to a part whether it's worked. bystanders.stet then looks at the rest
// of the sentence, and may overrule that.
import ./anatomy { can_be_lain_on }
import ./grammar
import ./terms { Terms, range }

// In "Press her thigh down to the knee, avoiding the hip", the thigh is worked, the knee is passed
// and the hip is aside.
pub type Role = worked | passed | aside | lain_on | watched | steadied

pub fn Role.is_bystander(self) -> Bool { self is :lain_on | :watched | :steadied }

pub fn role_of(terms: Terms, first: Int, head: Int) -> Role {
  lead = terms.at(first - 1)
  is_own_step = terms.at(first - 2) is "before" | "after" and lead is "holding" | "cradling"
  if is_own_step { return :worked }

  // "On her back, press" may say how she lies, so the back gets time only if nothing else does.
  is_scene = lead == "on" and grammar.opens_clause(terms, first - 1) and terms.at(head + 1) == ","
  if is_scene and can_be_lain_on(terms.at(head)) { return :passed }

  if grammar.is_forbidden(terms, first) or is_kept_off(terms, first, head) {
    :aside
  } else {
    role_after(lead)
  }
}

// "Staying off her knee". After "clear of", the phrase reaches back over those words.
pub fn is_kept_off(terms: Terms, first: Int, head: Int) -> Bool {
  range(first - 1, head).any(at => {
    is_off = terms.at(at) == "off"
      or (terms.at(at - 1), terms.at(at)) is ("clear", "of") | ("away", "from")
    is_off
      and grammar.plain_form(terms.at(grammar.governing_verb(terms, at) else -1)) is "stay" | "keep"
  })
}

table role_after(lead: Str) -> Role {
  "from" or "to" or "toward" or "towards" or "between" or "past" or "at" => :passed
  "above" or "below" or "behind" or "under" or "beneath" or "against" => :passed
  "before" or "after"              => :passed
  "with" or "using" or "use" or "beside" or "by" or "near" or "facing" => :aside
  "holding" or "supporting" or "keeping" or "cradling" => :aside
  "skip" or "skipping" or "except" => :aside
  else                             => :worked
}
