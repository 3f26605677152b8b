// The script that a first visit opens with. It has one imbalance to find, and one word to settle.
import ./script { Script, Sequence }
import ./sentence { Sentence }
import ./wording { Wording }

pub fn example() -> Script {
  var legs = sequence(1, "Foot and leg lines", [
    "Kneel at her left foot and find the right distance before you lean in.",
    "With your right hand, palm her left foot for 30 seconds.",
    "Thumb the inner line of her left calf for 20 seconds, three times.",
    "Her left calf is the tight one, so knead it for another 20 seconds.",
    "Rest her left ankle on your right knee and palm her left thigh for 1 minute.",
    "If there is time left, rock her left hip for 15 seconds.",
  ])
  legs.sentences[3].is_one_sided = true

  arms = sequence(2, "Arm and shoulder", [
    "Hold her left wrist in your left hand and palm her arm for 40 seconds.",
    "Press her left shoulder with your right palm.",
    "Hold for three breaths.",
    "Knead her left hand for 25 seconds, working along the left edge.",
    "Shake out your own hands for 10 seconds.",
  ])

  Script { title: "Supine basics, week two", sequences: [legs, arms] }
}

fn sequence(id: Int, title: Str, texts: [Str]) -> Sequence {
  sentences = List.filled_by(texts.size, i => {
    Sentence { id: i + 1, written_on: :left, wording: Wording { text: texts[i] } }
  })

  Sequence { id, title, sentences }
}
