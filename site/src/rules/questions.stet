// Picks the words that the teacher is asked about.
import ./crossings { crossings }
import ./durations { durations }
import ./markup { Note, notes }
import ./mentions { Mention, mentions }
import ./reading { Reading }
import ./sentence { Sentence }
import ./timing { time_sentence }
import ./wording { Ruling }

// A one-sided sentence has no mirror to get wrong, but a side that's missed there can hide an
// imbalance. So its words are asked about if the answer matters to the time, which it can't once
// that has been set.
pub fn questions(sentence: Sentence) -> List<Note> {
  claim every it in result {
    notes(sentence.wording).has(it) and it.meaning == :kept(:unsure)
  }

  // A word in doubt is passed over only if it isn't mirrored, and no answer could move any time.
  claim every it in notes(sentence.wording) {
    if it.meaning == :kept(:unsure) and not result.has(it) {
      sentence.is_one_sided
        and (sentence.set_time is not none
          or every answer: Ruling { changes_no_time(sentence, it.nth, answer) })
    }
  }

  claim if sentence.is_one_sided and sentence.set_time is not none { result.is_empty() }

  if sentence.is_one_sided and sentence.set_time is not none { return [] }
  notes(sentence.wording).filter(it => {
    it.is_unsure()
      and not (sentence.is_one_sided
        and Ruling.all.all(answer => changes_no_time(sentence, it.nth, answer)))
  })
}

fn changes_no_time(sentence: Sentence, nth: Size, answer: Ruling) -> Bool {
  var answered = sentence
  answered.rule(sentence.written_on, nth, answer)
  (before, after) = (sentence.reading(), answered.reading())
  before.terms == after.terms
    and mentions(before) == mentions(after)
    and durations(before) == durations(after)
    and crossings(before, mentions(before)) == crossings(after, mentions(after))
}

// Such an answer leaves this sentence's time as it was, and what a later hold refers to. Only the
// prover calls this.
pub fn is_timed_the_same(sentence: Sentence, nth: Size, answer: Ruling, focus: [Mention]) -> Bool {
  claim result

  if not changes_no_time(sentence, nth, answer) { return true }
  var answered = sentence
  answered.rule(sentence.written_on, nth, answer)
  var focus_before: List<Mention> = focus, focus_after: List<Mention> = focus
  before = time_sentence(sentence.reading(), edit focus_before)
  after = time_sentence(answered.reading(), edit focus_after)
  before == after and focus_before == focus_after
}
