// The boardwalk's drawing, and the carts on it.
import ./beaches { Seller }
import ./boardwalk { Place, place_count }
import ./stage { place_width }

pub view Planks() {
  live curb_top = stage.frame.curb_top

  <defs>
    <pattern id="planks" width="16" height="10" patternUnits="userSpaceOnUse">
      <rect class="plank-gap" width="1" height="10"/>
    </pattern>
  </defs>
  <rect
    class="planks"
    y={stage.boardwalk_top}
    width={stage.width}
    height={stage.sand_top - stage.boardwalk_top}
  />
  <rect
    fill="url(#planks)"
    y={stage.boardwalk_top}
    width={stage.width}
    height={@curb_top - stage.boardwalk_top}
  />
  <rect class="curb" y={@curb_top} width={stage.width} height={stage.sand_top - @curb_top}/>
  for place in 0..place_count {
    x = stage.place_x(place)
    <rect
      class="bay"
      x={x - place_width / 2 + 3}
      y={stage.boardwalk_top + 5 * stage.zoom}
      width={place_width - 6}
      height={36 * stage.zoom}
      rx="5"
    />
    <text
      class="place-number"
      class.minor={place % 2 == 0}
      x={x}
      y={stage.sand_top - 4 * stage.zoom}
    >
      {place + 1}
    </text>
  }
}

// This marks the place where the player's cart would stop. A long one runs down to the curb, so
// that a cart that's parked on it can't hide it.
pub view Target(place: Int, is_long: Bool) {
  live height = if is_long {
    stage.frame.curb_top - stage.boardwalk_top - 7 * stage.zoom
  } else {
    36 * stage.zoom
  }

  <g class="target seller-you" transform="translate({stage.place_x(place)} {stage.boardwalk_top})">
    <rect x="-21" y={5 * stage.zoom} width="42" height={@height} rx="5"/>
    <path d="M 0 {-28 - 6 * stage.zoom} V {4 * stage.zoom}"/>
  </g>
}

// Where a rival would move: the outline of its cart, and an arrow to there along a track of its
// own.
pub view Reply(seller: Seller, from: Place, to: Place) {
  live y = stage.parked_y + (12 * Int(seller) - 2) * stage.zoom
  live head = (if to > from { 11 } else { -11 }) * stage.zoom

  <g class="reply seller-{seller.name}">
    <g class="outline" style.translate="{stage.place_x(to)}px {stage.parked_y}px">
      <path d="M -23 -50 a 23 21 0 0 1 46 0 z M 0 -50 V -33"/>
      <rect x="-19" y="-33" width="38" height="28" rx="5"/>
      <text class="initial" y="-13">{seller.initial}</text>
    </g>
    <path
      class="shaft"
      d="M {stage.place_x(from)} {stage.parked_y + 3} V {@y} H {stage.place_x(to) - @head}"
    />
    <path
      class="arrowhead"
      d="M {stage.place_x(to) + @head / 2} {@y} l {-3 * @head / 2} {-7 * stage.zoom} v {14 * stage.zoom} z"
    />
  </g>
}

// A cart stands with its wheels at `y`. They turn as `x` changes.
pub view Cart(seller: Seller, x: F64, y: Int, is_rolling: Bool = false) {
  <g
    class="cart seller-{seller.name}"
    class.gliding={not is_rolling}
    style.translate="{x.round_to(1)}px {y}px"
  >
    <ellipse class="cart-shadow" rx="22" ry="3.5"/>
    <path class="pole" d="M 0 -30 V -62 M -19 -27 l -5 -5"/>
    <path
      class="canopy"
      d="M -23 -50 a 23 21 0 0 1 46 0 q -5.75 5 -11.5 0 q -5.75 5 -11.5 0 q -5.75 5 -11.5 0 q -5.75 5 -11.5 0 z"
    />
    <path
      class="stripe"
      d="M 0 -71 Q -11.5 -66 -11.5 -50 q 5.75 5 11.5 0 z M 0 -71 Q 11.5 -66 11.5 -50 q 5.75 5 11.5 0 A 23 21 0 0 0 0 -71 z"
    />
    <path class="wafer" d="M 7 -39 h 9 l -4.5 9 z"/>
    <circle class="stripe" cx="11.5" cy="-41" r="4.5"/>
    <rect class="chest" x="-19" y="-31" width="38" height="24" rx="5"/>
    <rect class="stripe" x="-20" y="-33" width="40" height="4.5" rx="2"/>
    <text class="initial" y="-13">{seller.initial}</text>
    for axle in [-12, 12] {
      <g class="wheel" style.translate="{axle}px -6px" style.rotate="{(x * 6.0).round()}deg">
        <circle r="5.5"/>
        <path d="M -5 0 h 10 M 0 -5 v 10"/>
      </g>
    }
  </g>
}
