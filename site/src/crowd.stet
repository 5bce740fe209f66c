// Where the sunbathers put their towels. Each hour, they look round for a spot that they like
// better.
import random { Rng }
import ./market { Customer, lane_count, line_up }
import ./weather { Spot, Weather, row_count }

// People arrive through the morning, and the last to come are the first to go home.
const attendance: List<Int> = [56, 72, 88, 96, 96, 88, 76, 60]

// How many other spots someone looks at before they settle.
const glances = 12

// `heat_borne` is the heat above which they want shade, and `sea_love` draws them down the sand.
pub table Temper | heat_borne: F64 | sea_love: F64 {
  shade_seeker   | 0.8             | 0.2
  sun_seeker     | 2.4             | 0.5
  paddler        | 2.8             | 0.9
}

pub data Sunbather { key id: Int, temper: Temper, spot: Spot }

pub fn customers(crowd: [Sunbather]) -> List<Customer> {
  claim result.size == crowd.size
  claim every i in 0..crowd.size { result[i].lane == crowd[i].spot.lane }
  claim market.splits_evenly(result)

  line_up(crowd.map(person => person.spot.lane))
}

// The crowd for `hour`, given the one that was there the hour before.
pub fn settle(before: [Sunbather], hour: Int, weather: Weather, edit rng: Rng) -> List<Sunbather> {
  staying = before[..min(before.size, attendance[hour])]
  var free = dry_spots(weather).filter(spot => not staying.any(person => person.spot == spot))
  var crowd = List<Sunbather>()
  for id in 0..attendance[hour] {
    temper = Temper.all[id % Temper.all.size]
    current = staying.get(id)?.spot
    var choices = rng.sample(free, glances)
    if current is some(spot) and weather.is_dry(spot) {
      choices.push(spot)
      free.push(spot)
    }

    chosen = favorite(choices, temper, current, weather, edit rng)
    free.retain(spot => spot != chosen)
    crowd.push(Sunbather { id, temper, spot: chosen })
  }

  crowd
}

fn dry_spots(weather: Weather) -> List<Spot> {
  var spots = List<Spot>()
  for lane in 0..lane_count {
    for row in 0..row_count {
      if weather.is_dry(Spot { lane, row }) { spots.push(Spot { lane, row }) }
    }
  }

  spots
}

fn favorite(
  choices: [Spot],
  temper: Temper,
  current: Spot?,
  weather: Weather,
  edit rng: Rng,
) -> Spot {
  var best = choices[0], most = -1000.0
  for spot in choices {
    whim = rng.float() * 1.5
    liking = comfort(temper, spot, weather) - bother(current, spot) + whim
    if liking > most { (best, most) = (spot, liking) }
  }

  best
}

fn comfort(temper: Temper, spot: Spot, weather: Weather) -> F64 {
  shade = if weather.is_shaded(spot) { 1.5 * (weather.heat() - temper.heat_borne) } else { 0.0 }

  // Sand that the tide has just uncovered is cool, and has the rock pools.
  room = weather.shoreline(F64(spot.lane))
  shade + temper.sea_love * (0.35 * F64(spot.row) + 0.65 * room)
}

// Packing up is a nuisance, and more so for a long move.
fn bother(current: Spot?, spot: Spot) -> F64 {
  from = current else return 0.0
  if from == spot { 0.0 } else { 0.5 + 0.02 * F64((from.lane - spot.lane).abs()) }
}
