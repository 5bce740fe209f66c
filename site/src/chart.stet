// The closing chart. Its three panels have a row for each hour, so they can be read across.
import ./beaches { Seller }
import ./boardwalk { place_count }
import ./market { lane_count }
import ./summary { HourSummary }
import ./weather { clock, hour_count }

const panel_width = 400
const plot_left = 58.0
const plot_width = 330.0
const row_height = 40
const plot_height = hour_count * row_height

// Where `value` falls across a panel whose axis runs from 0 to `limit`.
fn x_of(value: Int, limit: Int) -> F64 { (plot_left + width_of(value, limit)).round_to(1) }

fn width_of(value: Int, limit: Int) -> F64 { (plot_width * F64(value) / F64(limit)).round_to(1) }

fn place_x(place: Int) -> F64 { x_of(place, place_count - 1) }

fn row_middle(hour: Int) -> Int { hour * row_height + row_height / 2 }

// Rounds up to a multiple of `step`, which leaves an axis some length even if all its values are 0.
fn axis_limit(values: [Int], step: Int) -> Int { max(values.max() else 0, 1).ceil_div(step) * step }

data Tick { x: F64, label: Text }

fn ticks(limit: Int, step: Int) -> List<Tick> {
  List.filled_by(limit / step + 1, i => Tick { x: x_of(i * step, limit), label: "{i * step}" })
}

view Panel(title: Str, marks: List<Tick>, children: view(), legend: view()) {
  <figure>
    <h3>{title}</h3>
    <svg viewBox="0 0 {panel_width} {plot_height + 22}" role="img" aria-label={title}>
      for i, tick in marks key i {
        <line class="grid" x1={tick.x} x2={tick.x} y2={plot_height}/>
        <text class="tick" x={tick.x} y={plot_height + 17}>{tick.label}</text>
      }
      for hour in 0..hour_count {
        <text class="hour" x={plot_left - 14.0} y={row_middle(hour) + 4}>{clock(hour)}</text>
      }
      children()
    </svg>
    <figcaption>legend()</figcaption>
  </figure>
}

pub view Sales(hours: List<HourSummary>, sellers: List<Seller>) {
  live limit = axis_limit(hours.map(hour => hour.sales.sum()), 25)

  <Panel title="Cones sold" marks={ticks(@limit, 25)}>
    for index, hour in hours key index {
      for cart, cones in hour.sales key cart {
        left = x_of(hour.sales[..cart].sum(), @limit)
        width = width_of(cones, @limit)
        <g class="sold seller-{sellers[cart].name}">
          <rect x={left} y={row_middle(index) - 12} width={width} height="24" rx="3"/>
          if width > 9.0 {
            <text x={left + width / 2.0} y={row_middle(index) + 5}>{cones}</text>
          }
        </g>
      }
    }
    view legend() {
      for seller in sellers {
        <span><i class="scoop seller-{seller.name}"></i>{seller.title}</span>
      }
    }
  </Panel>
}

pub view Positions(hours: List<HourSummary>, sellers: List<Seller>) {
  live marks = [1, 6, 12, 18, 24].map(place => Tick { x: place_x(place - 1), label: "{place}" })

  <Panel title="Where the carts parked" marks={@marks}>
    for index, hour in hours key index {
      <path class="heads" d={crowd_bars(hour.heads, (index + 1) * row_height - 2)}/>
    }
    for cart, seller in reverse sellers key cart {
      <polyline class="trail seller-{seller.name}" points={trail(hours, cart)}/>
    }
    for index, hour in hours key index {
      for cart, place in hour.places key cart {
        <circle
          class="parked seller-{sellers[cart].name}"
          cx={place_x(place)}
          cy={row_middle(index)}
          r="6.5"
        />
      }
      <circle class="best seller-you" cx={place_x(hour.best.place)} cy={row_middle(index)} r="9.5"/>
    }
    view legend() {
      <span><i class="key-crowd"></i>"The crowd"</span>
      <span><i class="key-best seller-you"></i>"Your best place, in hindsight"</span>
    }
  </Panel>
}

// A stroke for each lane, which rises by 4 units for each person in it.
fn crowd_bars(heads: [Int], baseline: Int) -> Text {
  var path = ""
  for lane, count in heads {
    if count > 0 {
      path.add("M{x_of(lane, lane_count - 1)} {baseline}v{-4 * count}")
    }
  }

  path
}

fn trail(hours: [HourSummary], cart: Int) -> Text {
  List.filled_by(hours.size, i => "{place_x(hours[i].places[cart])},{row_middle(i)}").join(" ")
}

pub view Walks(hours: List<HourSummary>) {
  live limit = axis_limit(hours.map(hour => hour.walks.longest), 100)

  <Panel title="Meters walked to a cart" marks={ticks(@limit, 100)}>
    for index, hour in hours key index {
      average = hour.walks.average()
      <g class="walk" transform="translate(0 {row_middle(index)})">
        <path class="longest" d="M{plot_left} 0H{x_of(hour.walks.longest, @limit)}m0 -5v10"/>
        <rect
          class="average"
          x={plot_left}
          y="-12"
          width={width_of(average, @limit)}
          height="24"
          rx="3"
        />
        <rect
          class="least"
          x={plot_left}
          y="-5"
          width={width_of(hour.walks.least_average(), @limit)}
          height="10"
        />
        <text x={x_of(average, @limit) + 4.0} y="-4">{average}</text>
      </g>
    }
    view legend() {
      <span><i class="key-average"></i>"Average"</span>
      <span><i class="key-least"></i>"Least possible"</span>
      <span><i class="key-longest"></i>"Longest"</span>
    }
  </Panel>
}
