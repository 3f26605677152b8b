// Shares a length of time among the parts of the body that it's spent on.
import ./anatomy { Area }
import ./mentions { Mention }
import ./reading { Reach }

pub data Place { area: Area, reach: Reach }
pub data Credit { place: Place, seconds: Size }

pub spec fn is_clients(place: Place, named: [Mention]) -> Bool {
  any mention in named {
    mention.owner == :client and mention.areas.has(place.area) and mention.reach == place.reach
  }
}

// Every second on the body outline has come through here.
pub fn credit(seconds: Size, named: [Mention]) -> List<Credit> {
  // Time goes only to the client's body.
  claim every given in result { is_clients(given.place, named) }

  // If the client's body is named at all, then no second is lost and none is made up.
  claim if any it in named { it.owner == :client and not it.areas.is_empty() } {
    result.sum(given => Int(given.seconds)) == seconds
  }

  share(seconds, clients_places(named))
}

fn clients_places(named: [Mention]) -> List<Place> {
  claim every place in result { is_clients(place, named) }
  claim if any it in named { it.owner == :client and not it.areas.is_empty() } { result.size > 0 }

  var places = List<Place>()
  for mention in named {
    if mention.owner != :client { continue }
    for area in mention.areas {
      place = Place { area, reach: mention.reach }
      if not places.has(place) { places.push(place) }
    }
  }

  places
}

// The odd seconds go to the places that were named first.
fn share(seconds: Size, places: [Place]) -> List<Credit> {
  claim result.size == places.size
  claim every i, given in result {
    given.place == places[i] and 0 <= given.seconds - seconds / places.size <= 1
  }

  claim if places.size > 0 { result.sum(given => Int(given.seconds)) == seconds }

  if places.is_empty() { return [] }
  var shares = List<Credit>()
  for i, place in places {
    invariant shares.sum(given => Int(given.seconds))
      == i * (seconds / places.size) + min(i, seconds % places.size)

    odd_second = if i < seconds % places.size { 1 } else { 0 }
    shares.push(Credit { place, seconds: seconds / places.size + odd_second })
  }

  shares
}
