// The screen at the end of the day.
import icons { Icon }
import ./boardwalk { player }
import ./chart
import ./day { DayNumber }
import ./double_press
import ./game
import ./ledger
import ./links
import ./records
import ./scores
import ./summary { Walks }
import ./weather { clock, hour_count }

pub view Closing() {
  <article class="closing">
    <header>
      // The focus starts here, so that one more press of Space doesn't dismiss the chart.
      <hgroup tabindex="-1" autofocus>
        <p>"Closing time at {game.today.beach.title}, day {game.today.number}"</p>
        <h2>{headline()}</h2>
        if game.real_cones is some(real) {
          <p class="comparison">{comparison(game.totals[player] - real)}</p>
        }
      </hgroup>
      <scores.Scores/>
      <Goals/>

      // Stet's own notice doesn't come back once it's been dismissed.
      if not game.is_practice() and not records.is_latest_saved {
        <p class="alert warning" role="alert">
          <Icon name={icons.triangle_alert}/>
          "This day's record couldn't be saved. This tab will try again when you next close up."
        </p>
      }
    </header>
    <div class="panels">
      <chart.Sales hours={game.summaries} sellers={game.sellers}/>
      <chart.Positions hours={game.summaries} sellers={game.sellers}/>
      <chart.Walks hours={game.summaries}/>
    </div>
    <footer>
      <p class="moral">{moral(summary.all_walks(game.summaries))}</p>
      <NextSteps/>
    </footer>
    <details>
      <summary>"The figures, hour by hour"</summary>
      <ledger.Ledger hours={game.summaries} sellers={game.sellers}/>
    </details>
  </article>
}

view NextSteps() {
  live wait = double_press.closing_wait()
  var copy_status = ""
  var from_hour = summary.weakest_hour(game.summaries)

  action copy_challenge() {
    restart if running

    address = links.address_of(game.today)
    sold = game.totals[player].with_noun("cone", "cones")
    is_copied = await Clipboard.write(
      "I sold {sold} at {game.today.beach.title}. Can you beat that? {address}"
    )
    @copy_status = if is_copied {
      "A link to this day is on your clipboard."
    } else {
      "This browser wouldn't copy the link. It's {address}"
    }

    Window.scroll_into_view("copy-status")

    // An address that has to be copied by hand stays.
    if is_copied {
      await sleep(5s)
      @copy_status = ""
    }
  }

  // The status has a line of its own, since anything that floats could cover the buttons.
  <div class="next-steps">
    <p id="copy-status" class="copy-status" role="status">{@copy_status}</p>
    <div class="row">
      <div class="practice-from">
        <button disabled={@wait.is_on} on.click={game.practice_from(@from_hour)}>
          "Practice from"
        </button>
        <select aria-label="Hour to practice from" disabled={@wait.is_on} value={edit @from_hour}>
          for hour in 0..hour_count { <option value={hour}>{clock(hour)}</option> }
        </select>
      </div>
      if not game.is_practice() {
        <button disabled={@wait.is_on} on.click={copy_challenge()}>"Challenge a friend"</button>
      }
      <button disabled={@wait.is_on} on.click={play(game.today.number)}>"Replay this day"</button>
      <button
        class="primary"
        disabled={@wait.is_on}
        on.click={play(links.another_number(game.today.number))}
      >
        "Play a new day"
      </button>
    </div>
  </div>
}

fn play(number: DayNumber) {
  game.visit(game.today.beach, number)
  game.start()
}

fn headline() -> Text {
  rival = game.sellers[summary.top_rival(game.totals)].title
  match summary.outcome(game.totals) {
    :won(margin) => "You win by {margin.with_noun("cone", "cones")}!"
    :drew => "It's a dead heat with {rival}."
    :lost(margin) => "{rival} beats you by {margin.with_noun("cone", "cones")}."
  }
}

fn comparison(gain: Int) -> Text {
  if gain == 0 { return "You sold the same as on the real day." }

  direction = if gain > 0 { "more" } else { "fewer" }
  "You sold {gain.abs().with_noun("cone", "cones")} {direction} than on the real day."
}

view Goals() {
  <ul class="goals" aria-label={if game.is_practice() { "Goals" } else { "Stars" }}>
    for goal in game.goals {
      <li class.met={goal.is_met}>
        if not game.is_practice() {
          <span
            class="star"
            class.earned={goal.is_met}
            role="img"
            aria-label={if goal.is_met { "Earned" } else { "Missed" }}
          >
            <Icon name={icons.star}/>
          </span>
        }
        <span>"{goal.title} " <small>"({goal.progress})"</small></span>
      </li>
    }
  </ul>
}

fn moral(walks: Walks) -> Text {
  "The crowd walked {kilometers(walks.total)} km to the carts, or {walks.average()} meters a cone. "
    + "Carts that parked to suit the crowd could have cut that to {kilometers(walks.least)} km."
}

fn kilometers(meters: Int) -> Text {
  tenths = (meters + 50) / 100
  "{tenths / 10}.{tenths % 10}"
}
