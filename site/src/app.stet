import ./day { Day }
import ./scenery
import ./stage

var day = Day(:cove, 3)

view Page() {
  live weather = @day.weather(0.0)

  <main>
    <header>
      <h1>"The Ice Cream Standoff"</h1>
      <p class="conditions">{@weather.describe()}</p>
    </header>
    <div class="stage">
      <svg viewBox="0 0 {stage.width} {stage.height}" role="img" aria-label="The beach">
        <scenery.Sky weather={@weather}/>
        <scenery.Skyline landmarks={@weather.layout.landmarks}/>
        <scenery.Shore weather={@weather}/>
        <scenery.Shadows weather={@weather}/>
      </svg>
    </div>
  </main>
}
