import ./wording { Wording }

// Each mention in a sentence from the left side's passage.
fn found(text: Str, rulings: List<wording.Ruling> = []) -> Text {
  mentions(Reading(Wording { text, rulings }, :left))
    .map(it => "{it.owner.name} {it.reach.name} {it.areas.map(area => area.name).join("+")}")
    .join(", ")
}

test "a possessive says whose a part is" {
  expect found("With your right hand, press her left calf.") == "student far hand, client near calf"
  expect found("Press his left hand with my left thumb.") == "client near hand, student near hand"
  expect found("Rest your client’s left foot on the giver's right knee.")
    == "client near foot, student far knee"
  expect found("Use the heel of your right hand.") == "student far hand"
}

test "with nobody named, a tool is the student's and what's massaged is the client's" {
  expect found("Press the left calf with the right thumb.") == "client near calf, student far hand"
  expect found("Knead the left hand.") == "client near hand"
  expect found("The left hand holds the ankle.") == "student near hand, client near foot"
  expect found("Press the thumbs into the sole.") == "student near hand, client near foot"
  expect found("Sink the right elbow into the hip.") == "student far forearm, client near hip"
  expect found("Start with the left foot.") == "client near foot"
  expect found("With the left knee bent, rock.") == "client near knee"
  expect found("Kneel on the right knee.") == "student far knee"
}

test "the teacher can say whose a part is" {
  expect found("Place the left foot on the mat.") == "client near foot"
  expect found("Place the left foot on the mat.", rulings: [:student]) == "student near foot"
}

test "a verb or a direction isn't a part of the body" {
  expect found("Palm her left thigh and thumb along the line.") == "client near thigh"
  expect found("Lean back, face the wall and use thumb pressure.") == ""
  expect found("Lean right back.") == ""
  expect found("Press the back of her left knee.") == "client near knee"
  expect found("Knead her wrist and palm.") == "client near hand, client near hand"
}

test "“back” in a list is her back, unless it's the way that a stroke returns" {
  expect found("Work up the left thigh and back down.") == "client near thigh"
  expect found("Palm her thigh and back down.") == "client near thigh"
  expect found("Work down her neck and back.") == "client both neck, client both back"
  expect found("Knead her neck and back again.") == "client both neck, client both back"
  expect found("Knead her thigh and back.") == "client near thigh, client both back"
}

test "a list shares its owner and its side" {
  expect found("Press her right calf, knee and thigh.")
    == "client far calf, client far knee, client far thigh"
  expect found("Stretch your neck and shoulder.") == "student both neck, student both shoulder"
}

test "a list ends where the owner changes" {
  expect found("Keep her warm, left hand on her belly.") == "student near hand, client both belly"
  expect found("Press her calf, left hand on the mat.") == "client near calf, student near hand"
  expect found("Hold the ankle with your hand and the knee with your foot.")
    == "client near foot, student near hand, client near knee, student near foot"
}

test "a part is on one side or on both" {
  expect found("Palm both feet.") == "client both foot"
  expect found("Palm each foot.") == "client both foot"
  expect found("Pull her toes.") == "client near foot"
  expect found("Rock her left and right hips.") == "client both hip"
  expect found("Circle her belly.") == "client both belly"
  expect found("Knead the right side of her neck.") == "client far neck"
  expect found("Rest her head on her left hand.") == "client both head, client near hand"
  expect found("Knead her neck on the left.", rulings: [:student]) == "client both neck"
  expect found("Knead her neck on the left.", rulings: [:not_a_side]) == "client both neck"
  expect found("Straighten the other leg.") == "client far thigh+calf"
  expect found("Press the thigh of her left leg.") == "client near thigh"
}

test "advice on stance is about the student, unless it names the client or a side" {
  expect found("Keep the back straight and the arms locked.")
    == "student both back, student both upper_arm+forearm"
  expect found("Press, elbows locked.") == "student both forearm"
  expect found("Keep her back straight.") == "client both back"
  expect found("Keep the left arm straight.") == "client near upper_arm+forearm"
}
