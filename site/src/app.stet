import ./day { Day }
import ./carts
import ./people
import ./scenery
import ./stage

var day = Day(:cove, 3)

view Page() {
  live weather = @day.weather(0.0)

  <main>
    <header>
      <h1>"The Ice Cream Standoff"</h1>
      <p class="conditions">{@weather.describe()}</p>
    </header>
    <div class="stage">
      <svg viewBox="0 0 {stage.width} {stage.height}" role="img" aria-label="The beach">
        <scenery.Sky weather={@weather}/>
        <scenery.Skyline landmarks={@weather.layout.landmarks}/>
        <scenery.Shore weather={@weather}/>
        <carts.Planks/>
        <people.Crowd people={@day.crowds[0]} carts={@day.carts}/>
        <scenery.Shadows weather={@weather}/>
        for cart, seller in @day.beach.sellers() key cart {
          <carts.Cart
            seller={seller}
            x={F64(stage.place_x(@day.carts.places[cart]))}
            y={stage.parked_y}
          />
        }
      </svg>
    </div>
  </main>
}
