import ./fixtures { sequence_of }
import ./markup
import ./wording { Ruling, Wording }

fn words(sequence: Sequence, side: Side) -> List<Text> {
  sequence.sentences.filter_map(it => it.on(side)?.text)
}

test "editing either copy changes the other" {
  var sequence = sequence_of(["Press her left calf."])
  expect words(sequence, :right) == ["Press her right calf."]
  sequence.sentences[0] = sequence.sentences[0].retyped(:right, "Knead her right thigh.")
  expect words(sequence, :left) == ["Knead her left thigh."]
}

test "a mirrored copy that's kept to its side keeps its words" {
  var sequence = sequence_of(["Press her left calf."])
  sequence.sentences[0].keep_to(:right)
  expect words(sequence, :left).is_empty() and words(sequence, :right) == ["Press her right calf."]
}

test "a split says where the caret has gone" {
  var sequence = sequence_of(["One. Two é. Three", "Four"])
  expect sequence.split(0, :left, 11) == Caret { sentence: 3, text_before: "Two é" }
  expect words(sequence, :left) == ["One.", "Two é.", "Three", "Four"]
  expect sequence.sentences.map(it => it.id) == [1, 3, 4, 2]
  expect sequence.split(3, :left, 2) is none
}

test "a one-sided sentence isn't joined to a shared one" {
  var sequence = sequence_of(["Press her left calf.", "Mind her scar.", ""])
  sequence.sentences[1].keep_to(:left)
  expect sequence.join_with_previous(1, :left) is none
  expect sequence.join_with_previous(2, :left)
    == Caret { sentence: 2, text_before: "Mind her scar." }
  expect words(sequence, :right) == ["Press her right calf."]
}

test "a join works in the mirrored copy too" {
  var sequence = sequence_of(["Press her left calf", "with your right hand."])
  expect sequence.join_with_previous(1, :right) is not none
  expect words(sequence, :left) == ["Press her left calf with your right hand."]
}

test "adding a sentence twice adds only one" {
  var sequence = sequence_of(["Press."])
  expect sequence.add_sentence() == 2 and sequence.add_sentence() == 2
}

test "a file that repeats an id still opens with every sentence its own" {
  sentence = `{"id":7,"written_on":"left"}`
  sequence = "\{\"id\":7,\"sentences\":[{sentence},{sentence}]}"
  script = Script.from_file("\{\"sequences\":[{sequence},{sequence}]}") else panic("it didn't open")
  expect script.sequences.map(it => it.id) == [1, 2]
  expect script.sequences[1].sentences.map(it => it.id) == [1, 2]
}

type Edit = type_ahead | type_after | split_off | rule_on_another | join_ahead | join_after
type Edits = List<(Edit, Side)> where it.size <= 6

// Edits one copy of a sequence's first sentence, and leaves the words that it had in the first row.
fn Sequence.apply(edit self, change: Edit, side: Side) {
  text = words(self, side)[0]
  other = Sentence { id: @unused_id(), written_on: side, wording: Wording { text: "slowly" } }
  match change {
    :type_ahead => @sentences[0] = @sentences[0].retyped(side, "now {text}")
    :type_after => @sentences[0] = @sentences[0].retyped(side, "{text} with your left palm")
    :split_off => {
      @sentences[0] = @sentences[0].retyped(side, "{text}\nRest.")
      expect @split(0, side, 0) is not none and words(self, side)[0] == text
    }
    :rule_on_another => @sentences[0].rule(side, 0, :client)
    :join_ahead | :join_after => {
      @sentences.insert(if change == :join_ahead { 0 } else { 1 }, other)
      expect @join_with_previous(1, side) is not none
    }
  }
}

test "a word in doubt belongs to the copy that it was written in, through any edits" (
  written_on: Side,
  edits: Edits,
) {
  wording = Wording { text: "knead her left hand along the left edge" }
  var sequence = Sequence { id: 1, sentences: [Sentence { id: 1, written_on, wording }] }
  for (change, side) in edits { sequence.apply(change, side) }

  // The page asks under the copy that the sentence is written on.
  asked_on = sequence.sentences[0].written_on
  sequence.sentences[0].rule(asked_on, 1, :client)
  expect words(sequence, written_on)[0].contains(wording.text)
  expect words(sequence, written_on.other())[0].contains("her right hand along the right edge")
}

// Puts new text in one copy of a row, as the editor does.
fn Sequence.paste(edit self, row: Size, side: Side, text: Str) {
  @sentences[row] = @sentences[row].retyped(side, text)
  _ = @split(row, side, 0)
}

// Gets there by deleting what differs and typing the rest, a key at a time.
fn Sequence.type(edit self, side: Side, text: Str) {
  was = words(self, side)[0]
  start = was.bytes.common_prefix(text.bytes).size
  end = was.bytes[start..].common_suffix(text.bytes[start..]).size
  for at in reverse start..was.size - end { @paste(0, side, was[..at] + was.last_bytes(end)) }
  for at in start + 1..=text.size - end { @paste(0, side, text[..at] + text.last_bytes(end)) }
}

fn ruled_finger(ruling: Ruling) -> Sequence {
  var sequence = sequence_of(["Use the right finger for the job."])
  sequence.sentences[0].rule(:left, 0, ruling)
  sequence
}

const openings: List<Text> = [
  "",
  "Use ",
  "Use only ",
  "With your left hand, use ",
  "Lift her right leg by ",
]

const endings: List<Text> = [
  "",
  ".",
  " for the job.",
  " on her left calf",
  " and turn left, then right.",
]

const slips: List<Text> = ["", "the right foot", "a right finger", "the rite finger", "the finger"]

// A rewording that ends with the ruled word between its neighbors. It may go by way of a slip.
data Rewording { side: Side, opening: u8, ending: u8, slip: u8?, is_pasted: Bool }
type Rewordings = List<Rewording> where it.size <= 4

test "a ruling holds through any edits that end with its word between the same neighbors" (
  ruling: Ruling,
  edits: Rewordings,
) {
  var sequence = ruled_finger(ruling)
  for it in edits {
    (opening, ending) = (openings[it.opening % openings.size], endings[it.ending % endings.size])
    is_swapped = ruling != :not_a_side
    (here, there) = if it.side == :left { ("right", "left") } else { ("left", "right") }
    phrase = "the {if is_swapped { here } else { "right" }} finger"
    for middle in [if it.slip is some(slip) { slips[slip % slips.size] } else { phrase }, phrase] {
      text = "{opening}{middle}{ending}"
      if it.is_pasted { sequence.paste(0, it.side, text) } else { sequence.type(it.side, text) }
    }

    expect words(sequence, it.side.other())[0]
      .contains("the {if is_swapped { there } else { "right" }} finger")
    for note in markup.notes(sequence.sentences[0].wording) {
      expect note.ruling == if note.after == " finger" { ruling } else { :unruled }
    }
  }
}

test "a ruling stays on its own word, beside another with the same neighbors" {
  var sequence = ruled_finger(:not_a_side)
  sequence.type(:left, "Use the right finger or the right finger for the job.")
  sequence.type(:left, "Use only the right finger or the right finger for the job.")
  sequence.type(:left, "Use only the right finger or just the right finger for the job.")
  sequence.type(:left, "Use only the right finger the right finger or just the right finger")
  expect sequence.sentences[0].wording.rulings.count(it => it == :not_a_side) == 1
  expect words(sequence, :right)[0].starts_with("Use only the right finger the left finger")
}

test "a ruling that has lapsed goes with its word through a split or a join, and to no other row" {
  var sequence = ruled_finger(:not_a_side)
  sequence.paste(0, :left, "Lift her left foot. Nthe right finger for the job.")
  sequence.paste(1, :left, "Now the right fin.\nPress")
  for row in [0, 2] { sequence.paste(row, :left, "Press the right finger") }
  sequence.paste(1, :left, "Now the right")
  sequence.paste(2, :left, "finger")
  expect sequence.join_with_previous(2, :left) is not none
  expect words(sequence, :right) == ["Press the left finger", "Now the right finger"]
}

test "a ruling that she has taken back, or whose word is turned round, isn't applied" {
  var sequence = ruled_finger(:not_a_side)
  sequence.type(:left, "Use only the left finger for the job.")
  expect words(sequence, :right) == ["Use only the right finger for the job."]
  sequence.type(:left, "Use only the right finger for the job.")
  sequence.sentences[0].rule(:left, 0, :unruled)
  sequence.type(:left, "Use just the right finger for the job.")
  expect words(sequence, :right) == ["Use just the left finger for the job."]
}
