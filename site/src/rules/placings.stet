// The verbs for putting something down. Six rules each need such a list, and the lists differ. So
// they're side by side here, each as the verbs that they share and the words that it adds.
import ./terms { vocabulary }

const shared_but_rest = "place put lay"
const shared = "{shared_but_rest} rest"

// These put anything anywhere, so they take in the verbs that move it there. They count as verbs
// wherever the page looks for one, which the words that the lists below add may not.
pub const placings = vocabulary("{shared} keep set slide bring move use wrap hook switch")

// These put one part on another, as in "rest her foot on her right leg".
pub const for_part_on_part = vocabulary("{shared} set cross hook")

// These put the student's foot or knee on the client, as in "plant one foot on her thigh".
pub const for_students_limb = vocabulary("{shared} keep set plant position brace press")

// These leave the student's hand still, as in "with one hand on her knee".
pub const for_still_hand = vocabulary("{shared} keep leave with")

// These make a hold a step of its own, as in "press her thigh and cradle her ankle". "Keep" isn't
// among them, since it says that the hold goes on meanwhile.
pub const for_plain_hold = vocabulary("{shared} hold grip grasp cradle cup")

// These put the client on her back, as in "roll her onto her back". With any other verb, even
// "rest", it's the back that's worked.
pub const for_lying_client =
  vocabulary("{shared_but_rest} keep leave with position have get roll turn help")
