// The sky, the landmarks, the sand and the sea.
import ./beaches { Landmark }
import ./market { lane_count }
import ./stage
import ./weather { Weather }

pub view Sky(weather: Weather) {
  live from_midday = weather.time - 3.0
  live dusk = ((weather.time - 4.5) / 3.5).clamp(0.0, 1.0)

  <defs>
    <linearGradient id="day-sky" x2="0" y2="1">
      <stop offset="0" stop-color="#62c3ee"/>
      <stop offset="1" stop-color="#d9f4fb"/>
    </linearGradient>
    <linearGradient id="dusk-sky" x2="0" y2="1">
      <stop offset="0" stop-color="#9a9be0"/>
      <stop offset="1" stop-color="#ffc48a"/>
    </linearGradient>
  </defs>
  <rect fill="url(#day-sky)" width={stage.width} height={stage.boardwalk_top}/>
  <rect fill="url(#dusk-sky)" opacity={@dusk} width={stage.width} height={stage.boardwalk_top}/>
  <g
    class="sun"
    transform="translate({590.0 + 115.0 * @from_midday} {26.0 + 3.0 * @from_midday * @from_midday})"
  >
    <circle class="glow" r={28.0 + 5.0 * weather.heat()}/>
    <circle r="19"/>
  </g>
  <g class="clouds" transform="translate({weather.time * 14.0} 0)">
    <path d="M 250 44 a 14 14 0 0 1 14 -16 a 20 20 0 0 1 37 -3 a 15 15 0 0 1 20 19 z"/>
    <path d="M 640 72 a 10 10 0 0 1 10 -12 a 15 15 0 0 1 28 -2 a 11 11 0 0 1 15 14 z"/>
    <path d="M 1020 36 a 11 11 0 0 1 12 -13 a 16 16 0 0 1 30 -1 a 11 11 0 0 1 14 14 z"/>
  </g>
  <path class="gulls" d="M 0 50 q 6 -7 11 0 q 5 -7 11 0 M 30 34 q 5 -6 9 0 q 4 -6 9 0"/>
  <g transform="scale(1 {skyline_stretch()})">
    <path
      class="far-hills"
      d="M 0 118 Q 150 78 330 112 T 700 108 T 1000 104 T 1200 112 V 152 H 0 Z"
    />
    <path class="dunes" d="M 0 134 Q 120 118 260 134 T 560 132 T 880 134 T 1200 128 V 152 H 0 Z"/>
  </g>
}

// The hills and the landmarks are drawn for the wide frame's sky, and grow with a higher one.
fn skyline_stretch() -> F64 {
  F64(stage.boardwalk_top) / F64(stage.Frame.wide.boardwalk_top)
}

pub view Skyline(landmarks: List<Landmark>) {
  for i, landmark in landmarks key i {
    width = stage.x_at(landmark.right) - stage.x_at(landmark.left)
    height = landmark.height * 14.0
    <g transform="translate({stage.x_at(landmark.left)} {stage.boardwalk_top}) scale(1 {skyline_stretch()})">
      match landmark.shape {
        :hotel => <Hotel width={width} height={height}/>
        :pines => <Pines width={width} height={height}/>
        :cliff => <Cliff width={width} height={height}/>
      }
    </g>
  }
}

// Each landmark is drawn up and to the right from the origin.
view Hotel(width: F64, height: F64) {
  live columns = (width / 30.0).to_int_clamped(1, 20)

  <rect class="wall" y={-height} width={width} height={height}/>
  <rect class="roof" x="-5" y={-height - 6.0} width={width + 10.0} height="9" rx="2"/>
  <rect class="roof" x={width / 2.0 - 42.0} y={-height - 24.0} width="84" height="22" rx="6"/>
  <text class="sign" x={width / 2.0} y={-height - 8.0}>"HOTEL"</text>
  for floor in 0..4 {
    y = 11.0 - height + F64(floor) * 26.0
    for column in 0..@columns {
      x = (F64(column) + 0.5) * width / F64(@columns)
      <path class="window" d="M {x - 6.0} {y + 16.0} v -10 a 6 6 0 0 1 12 0 v 10 z"/>
    }
    <rect class="balcony" y={y + 16.0} width={width} height="3"/>
  }
}

view Pines(width: F64, height: F64) {
  live count = (width / 40.0).to_int_clamped(1, 20)

  for tree in 0..@count {
    x = (F64(tree) + 0.5) * width / F64(@count)
    top = F64(tree % 2 * 12) - height
    <path class="trunk" d="M {x} 0 Q {x + 7.0} {top / 2.0} {x} {top + 10.0}"/>
    <ellipse class="needles" cx={x} cy={top + 14.0} rx="33" ry="16"/>
    <ellipse class="needles lit" cx={x - 3.0} cy={top + 5.0} rx="24" ry="12"/>
  }
}

view Cliff(width: F64, height: F64) {
  <path
    class="rock"
    d="M -12 0 l 8 -44 l 6 -8 L 8 {-height} H {width - 8.0} L {width} -58 l 12 58 z"
  />
  <path
    class="cracks"
    d="M 30 -84 l 22 4 m 30 -12 l 26 5 M 18 -52 l 30 -3 m 36 -4 l 34 6 M 50 -24 h 34"
  />
  <rect class="needles lit" x="3" y={-height - 5.0} width={width - 6.0} height="11" rx="5"/>
  <g transform="translate({width / 2.0} {-height - 3.0})">
    <path class="tower" d="M -8 0 l 3 -24 h 10 l 3 24 z"/>
    <path class="roof" d="M -7 -8 l 1 -8 h 12 l 1 8 z M -7 -28 l 7 -7 l 7 7 z"/>
    <rect class="lamp" x="-4" y="-28" width="8" height="5"/>
  </g>
}

pub view Shore(weather: Weather) {
  live water = sea_outline(weather)

  <defs>
    <pattern id="grains" width="90" height="70" patternUnits="userSpaceOnUse">
      <path
        class="grains"
        d="M 10 12 h 1 M 52 8 h 1 M 33 40 h 1 M 76 33 h 1 M 14 58 h 1 M 60 61 h 1"
      />
    </pattern>
    <pattern id="ripples" width="150" height="64" patternUnits="userSpaceOnUse">
      <path class="ripples" d="M 14 18 q 7 -6 14 0 t 14 0 M 90 48 q 7 -6 14 0 t 14 0"/>
    </pattern>
  </defs>
  <rect class="sand" y={stage.sand_top} width={stage.width} height={stage.height - stage.sand_top}/>
  <rect
    fill="url(#grains)"
    y={stage.sand_top}
    width={stage.width}
    height={stage.height - stage.sand_top}
  />
  <path class="wet-sand" d={@water}/>
  <g class="surf">
    <path class="sea" d={@water}/>
    <path class="deeper" d={@water} transform="translate(0 34)"/>
    <path class="deeper" d={@water} transform="translate(0 96)"/>
    <path fill="url(#ripples)" d={@water} transform="translate(0 12)"/>
  </g>
}

fn sea_outline(weather: Weather) -> Text {
  var outline = "M -48 {stage.height + 40}"
  for lane in -4..lane_count + 4 {
    y = stage.y_at(weather.shoreline(F64(lane))) + 10.0
    outline.add(" L {stage.lane_x(lane)} {y.to_fixed(1)}")
  }

  outline + " V {stage.height + 40} Z"
}

pub view Shadows(weather: Weather) {
  <g class="shadows">
    for i, landmark in weather.layout.landmarks key i {
      <polygon points={shadow_corners(weather, landmark)}/>
    }
  </g>
}

fn shadow_corners(weather: Weather, landmark: Landmark) -> Text {
  rows = weather.shadow_rows(landmark)
  lean = weather.shadow_slant() * rows
  (left, right) = (landmark.left, landmark.right)
  [(left, 0.0), (right, 0.0), (right + lean, rows), (left + lean, rows)]
    .map(((lane, row)) => "{stage.x_at(lane).to_fixed(1)},{stage.y_at(row).to_fixed(1)}")
    .join(" ")
}
