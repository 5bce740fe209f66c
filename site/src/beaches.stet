// The three beaches, and the sellers who work on them.
import json { Json }
import ./boardwalk { Place, place_count }

// The sellers are in the order of their carts. `reach` is how many places one can move in an hour.
// The player's cart rolls from end to end, so its reach limits nothing, and only a rival's is read.
pub table Seller | title: Str     | initial: Str | reach: Size {
  you            | "You"          | "Y"          | place_count - 1
  nonna          | "Nonna Pia"    | "N"          | 3
  captain        | "Captain Cone" | "C"          | 2
  zippy          | "Zippy"        | "Z"          | 5
}

pub type Shape = hotel | pines | cliff

// Something behind the boardwalk that casts a shadow. It stands behind the lanes from `left` to
// `right`, and `height` is how many rows of sand it shades at 10 am.
pub data Landmark { shape: Shape, left: F64, right: F64, height: F64 }

// The shorelines say how many rows of sand are dry, at evenly spaced points from left to right.
pub data Layout {
  starting_places: List<Place>,
  landmarks: List<Landmark>,
  low_shoreline: List<F64>,
  high_shoreline: List<F64>,
}

pub table Beach | title: Str    | blurb: Str {
  cove          | "Gull Cove"   | "One rival, and flats that flood."
  spit          | "Pine Spit"   | "Two rivals, and a sandbar."
  riviera       | "The Riviera" | "Three rivals, and nowhere to hide."
}

Beach is Json

pub fn Beach.layout(self) -> Layout {
  match self {
    :cove => Layout {
      starting_places: [0, 15],
      landmarks: [Landmark { shape: :hotel, left: 32.0, right: 42.0, height: 8.0 }],
      low_shoreline: [9.5, 10.0, 9.5, 7.0, 6.0, 6.5, 7.0],
      high_shoreline: [1.0, 1.0, 2.0, 4.0, 5.5, 6.0, 6.0],
    }
    :spit => Layout {
      starting_places: [0, 7, 17],
      landmarks: [
        Landmark { shape: :pines, left: 2.0, right: 11.0, height: 7.0 },
        Landmark { shape: :cliff, left: 41.0, right: 47.0, height: 8.0 },
      ],
      low_shoreline: [7.0, 6.0, 7.0, 10.0, 10.0, 7.0, 6.0],
      high_shoreline: [6.0, 5.5, 4.0, 1.5, 1.0, 4.0, 5.5],
    }
    :riviera => Layout {
      starting_places: [0, 5, 12, 19],
      landmarks: [
        Landmark { shape: :cliff, left: -1.0, right: 4.0, height: 8.0 },
        Landmark { shape: :hotel, left: 17.0, right: 25.0, height: 8.5 },
        Landmark { shape: :pines, left: 34.0, right: 38.0, height: 5.0 },
      ],
      low_shoreline: [8.0, 9.5, 6.5, 6.5, 7.0, 10.0, 10.0],
      high_shoreline: [4.0, 2.0, 5.5, 6.0, 4.5, 1.5, 1.0],
    }
  }
}

pub fn Beach.sellers(self) -> List<Seller> { Seller.all[..@layout().starting_places.size].list() }
