// The places where a character needs further cuts, and how they're collected.
import ./dissection { Piece }
import ./geometry { Plane }
import ./zone { Spot, Zone, has }

pub data FurtherCut { piece: Piece, plane: Plane }

pub data Place { z: Int, zone: Zone }

// The places where the character needs further cuts, by the cuts that are enough there. No position
// is in two of the places.
pub type Places = Map<List<FurtherCut>, List<Place>>

pub fn record(edit places: Places, cuts: [FurtherCut], place: Place) {
  claim every spot: Spot {
    every z: Int {
      is_listed(places, spot, z) == (is_listed(old places, spot, z) or is_at(place, spot, z))
    }
  }

  claim every spot: Spot {
    every z: Int {
      times_listed(places, spot, z)
        == times_listed(old places, spot, z) + Int(is_at(place, spot, z))
    }
  }

  add_place(edit places.get_or_insert(cuts, []), place)
}

// The search splits zones for all sorts of reasons, so this joins them up again where it can.
fn add_place(edit places: List<Place>, place: Place) {
  claim every spot: Spot {
    every z: Int {
      is_among(places, spot, z) == (is_among(old places, spot, z) or is_at(place, spot, z))
    }
  }

  claim every spot: Spot {
    every z: Int {
      times_among(places, spot, z) == times_among(old places, spot, z) + Int(is_at(place, spot, z))
    }
  }

  for at, other in reverse places {
    if other.z == place.z and other.zone.merged_with(place.zone) is some(zone) {
      _ = places.remove(at)
      return add_place(edit places, Place { z: place.z, zone })
    }
  }

  places.push(place)
}

pub spec fn is_at(place: Place, spot: Spot, z: Int) -> Bool {
  place.z == z and has(place.zone, spot)
}

pub spec fn is_among(places: [Place], spot: Spot, z: Int) -> Bool {
  any place in places { is_at(place, spot, z) }
}

pub spec fn is_listed(places: Places, spot: Spot, z: Int) -> Bool {
  any _, alike in places { is_among(alike, spot, z) }
}

pub spec fn times_among(places: [Place], spot: Spot, z: Int) -> Int {
  places.count(place => is_at(place, spot, z))
}

pub spec fn times_listed(places: Places, spot: Spot, z: Int) -> Int {
  places.values().sum(alike => times_among(alike, spot, z))
}
