// The whole beach, as the game has it now.
import page
import ./boardwalk { player }
import ./carts
import ./chalk
import ./game
import ./people
import ./scenery
import ./stage

pub view Beach() {
  live weather = game.today.weather(game.time)

  task fill_stage {
    await page.watch_rect(".stage", rect => if rect is some(box) {
      stage.fit(box.width, box.height)
    })
  }

  <svg
    viewBox="0 0 {stage.width} {stage.height}"
    role="img"
    aria-label="The beach"
    style.--zoom={stage.zoom}
    style.--crowd-zoom={stage.crowd_zoom}
    class.can-brake={game.phase == :rolling}
    class.can-try={game.phase == :trying}
    on.pointerdown={if event.button == 0 { game.brake() }}
    on.mousedown={try_place(event)}
  >
    <scenery.Sky weather={@weather}/>
    <scenery.Skyline landmarks={game.today.beach.layout().landmarks}/>
    <scenery.Shore weather={@weather}/>
    <scenery.Shadows weather={@weather}/>
    <carts.Planks/>
    <Markings/>
    for rival in 1..game.sellers.size {
      <carts.Cart
        seller={game.sellers[rival]}
        x={F64(stage.place_x(game.standing.places[rival]))}
        y={stage.parked_y}
      />
    }
    <PlayersCart/>
    for rival in 1..game.sellers.size {
      (from, to) = (game.standing.places[rival], game.carts.places[rival])
      if from != to {
        <carts.Reply seller={game.sellers[rival]} from={from} to={to}/>
      }
    }
    <people.Crowd
      people={game.people}
      carts={game.carts}
      is_buying={game.phase == :selling}
      has_cones={game.phase == :reviewing}
    />
    if game.phase != :shifting {
      for cart, seller in game.sellers key cart {
        <chalk.Bubble
          seller={seller}
          place={game.carts.places[cart]}
          cones={game.shares[cart]}
          is_rolling={game.is_rolling}
          has_neighbor={game.carts.places.any(
            other => (other - game.carts.places[cart]).abs() == 1
          )}
        />
      }
    }
    if game.phase == :reviewing {
      start = game.today.hours[game.hour].start
      <chalk.Tiles seller={:you} prospects={start.hindsight()} parked={game.carts.places[player]}/>
      for rival in 1..game.sellers.size {
        <chalk.Taken seller={game.sellers[rival]} place={start.carts.places[rival]}/>
      }
    }
  </svg>
}

// Unlike pointerdown, this event counts its clicks, which double_press.stet needs. A finger's tap
// sends it too.
fn try_place(press: PointerEvent) {
  if press.button == 0 { game.move_mark(stage.place_near(press.x / press.width)) }
}

view Markings() {
  match game.phase {
    :choosing | :rolling | :trying | :braking => {
      for rival in 1..game.sellers.size {
        <chalk.Reach seller={game.sellers[rival]} place={game.standing.places[rival]}/>
      }
      if game.phase != :braking {
        <carts.Target place={game.target} is_long={game.phase == :trying}/>
      }
    }
    :weighing(rival) | :moving(rival) => {
      <chalk.Tiles
        seller={game.sellers[rival]}
        prospects={game.today.hours[game.hour].prospects(rival)}
      />
    }
    else => {}
  }
}

view PlayersCart() {
  live position = if game.is_rolling {
    game.rolling_cart.position
  } else {
    F64(game.standing.places[player])
  }

  <carts.Cart
    seller={:you}
    x={stage.x_at(2.0 * @position)}
    y={
      if game.is_rolling or (game.phase == :shifting and not game.is_practice()) {
        stage.frame.rolling_y
      } else {
        stage.parked_y
      }
    }
    is_rolling={game.is_rolling}
  />
}
