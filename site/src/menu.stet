// What's under the beach before a day begins.
import icons { Icon }
import ./beaches { Beach }
import ./day { Day }
import ./game
import ./kept
import ./links
import ./records
import ./settings { Pace }
import ./stars { ValidRecord }
import ./weather { clock }

pub view Menu() {
  live warning = links.warning(game.today)
  live offer = kept.offer()
  live is_offer_linked = @offer is some(linked) and links.names(linked)

  // This is settled as the menu opens, so that choosing a beach or a day never moves the focus
  // here.
  var starts_with_focus = not @is_offer_linked

  <section class="menu" aria-label="New day">
    if @warning is not none or @offer is not none {
      <div class="pinned">
        if @warning is some(warning) {
          <p class="alert warning" role="alert"><Icon name={icons.triangle_alert}/>{warning}</p>
        }
        if @offer is some(unfinished) {
          <CarryOn unfinished={unfinished} is_linked={@is_offer_linked}/>
        }
      </div>
    }
    <div class="beaches" role="group" aria-label="Beach">
      for beach in Beach.all { <BeachCard beach={beach}/> }
    </div>
    <div class="options">
      <div class="day">
        <strong role="status">"Day {game.today.number}"</strong>
        <button on.click={game.draw_another_day()}>"Another day"</button>
      </div>
      <Paces/>
    </div>
    <div class="starts">
      <button
        class="big"
        class.primary={not @is_offer_linked}
        autofocus={@starts_with_focus}
        on.click={game.start()}
      >
        "Start the day"
      </button>
      <button class="start-practice" on.click={game.start_practice()}>"Practice"</button>
    </div>
  </section>
}

view CarryOn(unfinished: Day, is_linked: Bool) {
  <button
    class="carry-on"
    class.primary={is_linked}
    aria-label="Carry on"
    aria-describedby="kept-game"
    autofocus={is_linked}
    on.click={game.carry_on()}
  >
    <strong>"Carry on"</strong>
    <small id="kept-game">
      "{unfinished.beach.title}, day {unfinished.number}, {clock(unfinished.hours.size - 1)}"
    </small>
  </button>
}

view Paces() {
  <div class="pace">
    <span id="pace-label">"Your cart's pace"</span>
    <div class="segmented" role="group" aria-labelledby="pace-label">
      for pace in Pace.all {
        <button
          aria-pressed={pace == settings.pace}
          on.click={
            settings.set_pace(pace)
            links.drop_warning()
          }
        >
          {pace.title}
        </button>
      }
    </div>
  </div>
}

view BeachCard(beach: Beach) {
  <button
    class="beach plain"
    aria-label={beach.title}
    aria-pressed={beach == game.today.beach}
    on.click={game.visit(beach, game.today.number)}
  >
    <strong>
      {beach.title}
      for seller in beach.sellers()[1..] { <i class="scoop seller-{seller.name}"></i> }
    </strong>
    <small class="blurb">{beach.blurb}</small>
    <Best record={records.best_on(beach)}/>
  </button>
}

view Best(record: ValidRecord?) {
  live earned = record?.stars else 0

  <small class="record">
    <span role="img" aria-label="{@earned} of {stars.most} stars">
      for star in 0..stars.most {
        <span class="star" class.earned={star < @earned}><Icon name={icons.star}/></span>
      }
    </span>
    if record is some(best) { "Best: {best.cones.with_noun("cone", "cones")}" }
  </small>
}
