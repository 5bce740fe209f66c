// The figures and marks that explain the standoff, which are drawn over the boardwalk.
import ./beaches { Seller }
import ./boardwalk { Place, place_count }
import ./rivals { Prospect }
import ./stage { place_x }

// A line along the places that a rival could move to. Each rival has a track of its own.
pub view Reach(seller: Seller, place: Place) {
  live from = place_x(max(place - seller.reach, 0)) - 16
  live to = place_x(min(place + seller.reach, place_count - 1)) + 16
  live y = stage.boardwalk_top + (3 + 10 * Int(seller)) * stage.zoom

  <g class="reach seller-{seller.name}">
    <line x1={@from} x2={@to} y1={@y} y2={@y}/>
    <circle cx={@from} cy={@y} r={5 * stage.zoom}/>
    <circle cx={@to} cy={@y} r={5 * stage.zoom}/>
  </g>
}

// How many customers a cart has, in a bubble above its place.
pub view Bubble(seller: Seller, place: Place, cones: Int, is_rolling: Bool, has_neighbor: Bool) {
  live is_raised = has_neighbor and is_staggered(place)
  live y = stage.boardwalk_top - 28 - (if @is_raised { 62 } else { 28 }) * stage.zoom

  <g
    class="bubble seller-{seller.name}"
    class.gliding={not is_rolling}
    style.translate="{place_x(place)}px {@y}px"
  >
    if @is_raised { <line y1="18" y2="54"/> }
    <path d="M -13 -15 h 26 q 9 0 9 9 v 10 q 0 9 -9 9 h -7 l -6 7 l -6 -7 h -7 q -9 0 -9 -9 v -10 q 0 -9 9 -9 z"/>
    <text y="6">{cones}</text>
  </g>
}

// What a cart would sell at each place. The better a place is, the more its tile is filled.
pub view Tiles(seller: Seller, prospects: List<Prospect>, parked: Place? = none) {
  live most = prospects.map(prospect => prospect.cones).max() else 0

  <g class="tiles seller-{seller.name}">
    for prospect in prospects key prospect.place {
      filled = 33 * prospect.cones / max(@most, 1)
      <g
        class="tile"
        class.best={prospect.cones == @most}
        class.yours={prospect.place == parked}
        transform={tile_position(prospect.place)}
      >
        <rect class="slate" x="-21" width="42" height="33" rx="4"/>
        <rect class="level" x="-21" y={33 - filled} width="42" height={filled} rx="4"/>
        if prospect.place == parked { <Ring place={prospect.place}/> }
        <text y="24">{prospect.cones}</text>
      </g>
    }
  </g>
}

// This goes round the tile where the player parked, and ties it to their cart.
view Ring(place: Place) {
  <g class="ring">
    <rect x="-21" width="42" height="33" rx="4"/>
    <path d="M 0 0 V {(stage.parked_y - tile_top(place)) / stage.zoom - 6}"/>
    <path d="M -6 0 L 0 -6 L 6 0"/>
  </g>
}

// This stands in the row of tiles, at a place where a rival was parked when the player braked.
pub view Taken(seller: Seller, place: Place) {
  <g class="taken seller-{seller.name}" transform={tile_position(place)}>
    <rect x="-21" width="42" height="33" rx="16"/>
    <text y="24">{seller.initial}</text>
  </g>
}

// In the tall frame a figure is nearly two places wide, so every other place has its own above.
fn is_staggered(place: Place) -> Bool { stage.frame == :tall and place % 2 == 0 }

fn tile_top(place: Place) -> Int {
  rise = if is_staggered(place) { 71 } else { 36 }
  stage.frame.curb_top - rise * stage.zoom
}

fn tile_position(place: Place) -> Text { "translate({place_x(place)} {tile_top(place)})" }
