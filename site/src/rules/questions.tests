import ./balance { Timetable, imbalances, totals }
import ./sides { Side }
import ./wording { Wording }

fn only(side: Side, text: Str) -> Sentence {
  Sentence { id: 0, written_on: side, wording: Wording { text }, is_one_sided: true }
}

test "one-sided work shows on its own side, or else is asked about and then does" {
  (side, passage) = (each(Side.all), each(Side.all))
  phrase = each(
    "her {side.name} back",
    "her {side.title.first_bytes(1)} back",
    "her sore {side.name} lower back",
    "her {side.name} tight calf",
    "her back ({side.name})",
    "the {side.name} neck crosswise",
    "the {side.name} half of her back",
    "the {side.name} edge of her spine",
  )
  var sentence = only(passage, "Press {phrase} for 30 seconds.")
  expect questions(sentence).size == 1
  sentence.rule(passage, 0, :client)
  expect questions(sentence).is_empty()
  uneven = imbalances(totals([Timetable.of([sentence])]))
  expect uneven.map(it => (it.on(side), it.on(side.other()))) == [(30, 0)]
}

test "a word is asked about if a later hold depends on it" {
  expect questions(only(:left, "Press her left back.")).size == 1
}

test "a word that bears on no time is asked about only if it's mirrored" {
  text = each("Take the left one.", "Knead her left hand for 25s, working along the left edge.")
  expect questions(only(:left, text)).is_empty()
  expect questions(Sentence { ..only(:left, text), is_one_sided: false }).size == 1
}
