import ./wording { Wording }

fn sequence_of(texts: [Str]) -> Sequence {
  sentences = List.filled_by(texts.size, i => {
    Sentence { id: i + 1, written_on: :left, wording: Wording { text: texts[i] } }
  })

  Sequence { id: 1, sentences }
}

fn words(sequence: Sequence, side: Side) -> List<Text> {
  sequence.sentences.filter_map(it => it.on(side)?.text)
}

test "editing either copy changes the other" {
  var sequence = sequence_of(["Press her left calf."])
  expect words(sequence, :right) == ["Press her right calf."]
  sequence.sentences[0] = sequence.sentences[0].retyped(:right, "Knead her right thigh.")
  expect words(sequence, :left) == ["Knead her left thigh."]
}

test "a mirrored copy that's kept to its side keeps its words" {
  var sequence = sequence_of(["Press her left calf."])
  sequence.sentences[0].keep_to(:right)
  expect words(sequence, :left).is_empty() and words(sequence, :right) == ["Press her right calf."]
}

test "a split says where the caret has gone" {
  var sequence = sequence_of(["One. Two é. Three", "Four"])
  expect sequence.split(0, 11) == Caret { sentence: 3, text_before: "Two é" }
  expect words(sequence, :left) == ["One.", "Two é.", "Three", "Four"]
  expect sequence.sentences.map(it => it.id) == [1, 3, 4, 2]
  expect sequence.split(3, 2) is none
}

test "a one-sided sentence isn't joined to a shared one" {
  var sequence = sequence_of(["Press her left calf.", "Mind her scar.", ""])
  sequence.sentences[1].keep_to(:left)
  expect sequence.join_with_previous(1, :left) is none
  expect sequence.join_with_previous(2, :left)
    == Caret { sentence: 2, text_before: "Mind her scar." }
  expect words(sequence, :right) == ["Press her right calf."]
}

test "a join works in the mirrored copy too" {
  var sequence = sequence_of(["Press her left calf", "with your right hand."])
  expect sequence.join_with_previous(1, :right) is not none
  expect words(sequence, :left) == ["Press her left calf with your right hand."]
}

test "adding a sentence twice adds only one" {
  var sequence = sequence_of(["Press."])
  expect sequence.add_sentence() == 2 and sequence.add_sentence() == 2
}

test "a file that repeats an id still opens with every sentence its own" {
  sentence = `{"id":7,"written_on":"left"}`
  sequence = "\{\"id\":7,\"sentences\":[{sentence},{sentence}]}"
  script = Script.from_file("\{\"sequences\":[{sequence},{sequence}]}") else panic("it didn't open")
  expect script.sequences.map(it => it.id) == [1, 2]
  expect script.sequences[1].sentences.map(it => it.id) == [1, 2]
}
