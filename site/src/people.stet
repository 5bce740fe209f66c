// The sunbathers. Each one's towel has the color of the cart that they'd buy from.
import ./beaches { Seller }
import ./boardwalk { Carts, Place }
import ./crowd { Sunbather, Temper }
import ./market
import ./stage

pub view Crowd(people: List<Sunbather>, carts: Carts, is_buying: Bool, has_cones: Bool) {
  live purchases = market.serve(crowd.customers(people), carts)

  // The towels all come first, so that nobody walks under one.
  <g>
    for i, person in people {
      <rect
        class="towel seller-{Seller.all[@purchases[i].cart].name}"
        style.translate="{stage.lane_x(person.spot.lane)}px {towel_y(person)}px"
        style.rotate="{tilt(person)}deg"
        x="-9.5"
        y="-13"
        width="19"
        height="27"
        rx="3"
      />
    }
  </g>
  <g>
    for i, person in people {
      <Person
        person={person}
        queue={if is_buying { some(carts.places[@purchases[i].cart]) } else { none }}
        has_cone={has_cones}
      />
    }
  </g>
}

// `queue` is the place of the cart that they've gone to, or none if they're on their towel.
view Person(person: Sunbather, queue: Place?, has_cone: Bool) {
  live point = match queue {
    some(place) => (
      stage.place_x(place) + person.id * 11 % 41 - 20,
      stage.parked_y + (12 + person.id * 7 % 47) * stage.zoom,
    )
    none => (stage.lane_x(person.spot.lane), towel_y(person))
  }

  <g
    class="person skin-{person.id % 5}"
    style.translate="{@point.0}px {@point.1}px"
    style.rotate="{tilt(person)}deg"
  >
    <Figure temper={person.temper}/>
    if has_cone {
      <g class="cone"><path d="M 4.5 -3 h 6 l -3 8 z"/><circle cx="7.5" cy="-5" r="3.4"/></g>
    }
  </g>
}

// Towels are laid a little askew, so that the crowd doesn't look like a grid.
fn tilt(person: Sunbather) -> Int { person.id * 7 % 25 - 12 }

// In a row that's deeper than a towel is long, neighbors lie at opposite edges of it.
fn towel_y(person: Sunbather) -> Int {
  inset = (15.0 * stage.crowd_zoom).to_int_clamped(0, stage.row_height)
  middle = if person.spot.lane % 2 == 0 { inset } else { stage.row_height - inset }
  stage.sand_top + 3 + person.spot.row * stage.row_height + middle
}

view Figure(temper: Temper) {
  <path class="limbs" d="M -2 3 v 8 M 2 3 v 8 M -3 -3 l -3 6 M 3 -3 l 3 6"/>
  <rect class="swimsuit" x="-3.8" y="-4" width="7.6" height="9" rx="2.5"/>
  <circle class="head" cy="-8" r="4.2"/>
  match temper {
    :shade_seeker => <path class="hat" d="M -7 -9.5 h 3.2 a 3.8 4.2 0 0 1 7.6 0 h 3.2 z"/>
    :sun_seeker => <path class="sunglasses" d="M -3 -8.5 h 6"/>
    :paddler => <path class="swim-ring" d="M -5.5 2 q 5.5 3 11 0"/>
  }
}
