// What's under the beach before a day begins.
import ./beaches { Beach }
import ./game
import ./settings { Pace }

pub view Menu() {
  <section class="menu" aria-label="New day">
    <div class="beaches" role="group" aria-label="Beach">
      for beach in Beach.all { <BeachCard beach={beach}/> }
    </div>
    <div class="pace">
      <span id="pace-label">"Your cart's pace"</span>
      <div class="segmented" role="group" aria-labelledby="pace-label">
        for pace in Pace.all {
          <button aria-pressed={pace == settings.pace} on.click={settings.set_pace(pace)}>
            {pace.title}
          </button>
        }
      </div>
    </div>
    <button class="primary big" autofocus on.click={game.start()}>"Start the day"</button>
  </section>
}

view BeachCard(beach: Beach) {
  <button
    class="beach plain"
    aria-label={beach.title}
    aria-pressed={beach == game.today.beach}
    on.click={game.visit(beach, game.today.number)}
  >
    <strong>
      {beach.title}
      for seller in beach.sellers()[1..] { <i class="scoop seller-{seller.name}"></i> }
    </strong>
    <small>{beach.blurb}</small>
  </button>
}
