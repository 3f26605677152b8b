import ./balance { Timetable, imbalances, totals }
import ./fixtures { only, shared }
import ./sides { Side }
import ./wording { Wording }

test "one-sided work shows on its own side, or else is asked about and then does" {
  (side, passage) = (each(Side.all), each(Side.all))
  phrase = each(
    "her {side.name} back",
    "her {side.title.first_bytes(1)} back",
    "her sore {side.name} lower back",
    "her {side.name} tight calf",
    "her back ({side.name})",
    "the {side.name} neck crosswise",
    "the {side.name} half of her back",
    "the {side.name} edge of her spine",
  )
  var sentence = only(passage, "Press {phrase} for 30 seconds.")
  expect questions(sentence).size == 1
  sentence.rule(passage, 0, :client)
  expect questions(sentence).is_empty()
  uneven = imbalances(totals([Timetable.of([sentence])]))
  expect uneven.map(it => (it.on(side), it.on(side.other()))) == [(30, 0)]
}

test "a word is asked about if a later hold depends on it" {
  expect questions(only(:left, "Press her left back.")).size == 1
}

test "a word that bears on no time is asked about only if it's mirrored" {
  text = each("Take the left one.", "Knead her left hand for 25s, working along the left edge.")
  expect questions(only(:left, text)).is_empty()
  expect questions(shared(text)).size == 1
}

const jumble_pool: List<Text> = [
  "press", "hold", "keep", "lock", "watch", "with", "on", "of", "and", "then", "as", "before", ",",
  "(", ")", "her", "your", "the", "left", "right", "L", "side", "lower", "sore", "back", "arms",
  "neck", "hand", "elbow", "straight", "locked", "down", "for 10s", "for 1:30", "3 times", "each",
  "her back", "on the left", "your arm", "on each side", "one side of", "the other side", "repeat",
  "1 min", "30", "a few seconds", "more times", "total", "staying off", "to the mat",
  "clockwise", "tummy", "them on their", "from", "one foot", "place", "on her right leg",
  "the calf", "on each leg",
  "then her right", "switch sides", "pressure", "pillow", "break", "a", "in",
]

type Picks = List<u8> where it.size <= 20

// The proofs are about calls that return, so this looks for a sentence that would blank its row.
test "any jumble, with any rulings, can be timed, colored and asked about" (
  picks: Picks,
  rulings: List<Ruling>,
) {
  text = picks.map(pick => "{jumble_pool[pick % jumble_pool.size]}").join(" ")
  sentence = Sentence { ..only(:left, text), wording: Wording { text, rulings } }
  _ = totals([Timetable.of([sentence, sentence])])
  expect markup.spans(sentence.wording).map(it => it.text).join("") == text
  expect questions(sentence).all(it => it.ruling == :unruled)
}

test "a one-sided sentence with a set time asks about no word, until it's mirrored or dropped" {
  var sentence = only(:left, "Press her left piriformis for 30 seconds.")
  expect questions(sentence).size == 1
  sentence.set_lines(some([]))
  expect questions(sentence).is_empty()
  expect questions(Sentence { ..sentence, is_one_sided: false }).size == 1
  sentence.set_lines(none)
  expect questions(sentence).size == 1
}
