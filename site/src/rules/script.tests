import ./wording { Wording }

fn sequence_of(texts: [Str]) -> Sequence {
  sentences = List.filled_by(texts.size, i => {
    Sentence { id: i + 1, written_on: :left, wording: Wording { text: texts[i] } }
  })

  Sequence { id: 1, sentences }
}

fn words(sequence: Sequence, side: Side) -> List<Text> {
  sequence.sentences.filter_map(it => it.on(side)?.text)
}

test "editing either copy changes the other" {
  var sequence = sequence_of(["Press her left calf."])
  expect words(sequence, :right) == ["Press her right calf."]
  sequence.sentences[0] = sequence.sentences[0].retyped(:right, "Knead her right thigh.")
  expect words(sequence, :left) == ["Knead her left thigh."]
}

test "a mirrored copy that's kept to its side keeps its words" {
  var sequence = sequence_of(["Press her left calf."])
  sequence.sentences[0].keep_to(:right)
  expect words(sequence, :left).is_empty() and words(sequence, :right) == ["Press her right calf."]
}

test "a split says where the caret has gone" {
  var sequence = sequence_of(["One. Two é. Three", "Four"])
  expect sequence.split(0, :left, 11) == Caret { sentence: 3, text_before: "Two é" }
  expect words(sequence, :left) == ["One.", "Two é.", "Three", "Four"]
  expect sequence.sentences.map(it => it.id) == [1, 3, 4, 2]
  expect sequence.split(3, :left, 2) is none
}

test "a one-sided sentence isn't joined to a shared one" {
  var sequence = sequence_of(["Press her left calf.", "Mind her scar.", ""])
  sequence.sentences[1].keep_to(:left)
  expect sequence.join_with_previous(1, :left) is none
  expect sequence.join_with_previous(2, :left)
    == Caret { sentence: 2, text_before: "Mind her scar." }
  expect words(sequence, :right) == ["Press her right calf."]
}

test "a join works in the mirrored copy too" {
  var sequence = sequence_of(["Press her left calf", "with your right hand."])
  expect sequence.join_with_previous(1, :right) is not none
  expect words(sequence, :left) == ["Press her left calf with your right hand."]
}

test "adding a sentence twice adds only one" {
  var sequence = sequence_of(["Press."])
  expect sequence.add_sentence() == 2 and sequence.add_sentence() == 2
}

test "a file that repeats an id still opens with every sentence its own" {
  sentence = `{"id":7,"written_on":"left"}`
  sequence = "\{\"id\":7,\"sentences\":[{sentence},{sentence}]}"
  script = Script.from_file("\{\"sequences\":[{sequence},{sequence}]}") else panic("it didn't open")
  expect script.sequences.map(it => it.id) == [1, 2]
  expect script.sequences[1].sentences.map(it => it.id) == [1, 2]
}

type Edit = type_ahead | type_after | split_off | rule_on_another | join_ahead | join_after
type Edits = List<(Edit, Side)> where it.size <= 6

// Edits one copy of a sequence's first sentence, and leaves the words that it had in the first row.
fn Sequence.apply(edit self, change: Edit, side: Side) {
  text = words(self, side)[0]
  other = Sentence { id: @unused_id(), written_on: side, wording: Wording { text: "slowly" } }
  match change {
    :type_ahead => @sentences[0] = @sentences[0].retyped(side, "now {text}")
    :type_after => @sentences[0] = @sentences[0].retyped(side, "{text} with your left palm")
    :split_off => {
      @sentences[0] = @sentences[0].retyped(side, "{text}\nRest.")
      expect @split(0, side, 0) is not none and words(self, side)[0] == text
    }
    :rule_on_another => @sentences[0].rule(side, 0, :client)
    :join_ahead | :join_after => {
      @sentences.insert(if change == :join_ahead { 0 } else { 1 }, other)
      expect @join_with_previous(1, side) is not none
    }
  }
}

test "a word in doubt belongs to the copy that it was written in, through any edits" (
  written_on: Side,
  edits: Edits,
) {
  wording = Wording { text: "knead her left hand along the left edge" }
  var sequence = Sequence { id: 1, sentences: [Sentence { id: 1, written_on, wording }] }
  for (change, side) in edits { sequence.apply(change, side) }

  // The page asks under the copy that the sentence is written on.
  asked_on = sequence.sentences[0].written_on
  sequence.sentences[0].rule(asked_on, 1, :client)
  expect words(sequence, written_on)[0].contains(wording.text)
  expect words(sequence, written_on.other())[0].contains("her right hand along the right edge")
}
