// The controls under the beach: the score, a line about what's happening, and the buttons.
import icons { Icon }
import ./boardwalk { Side }
import ./commentary
import ./game { Phase }
import ./scores

pub view Dock() {
  <section class="dock" aria-label="Controls">
    <scores.Scores/>
    <p class="commentary" role="status">{commentary.current()}</p>
    if game.is_practice() {
      <div class="practice-buttons">
        <Step side={:left}/>
        <Step side={:right}/>
        <button
          class="take-back"
          aria-disabled={not game.can_take_back}
          on.click={game.take_back()}
        >
          "Take back"
        </button>
        if game.can_finish {
          <button class="finish" on.click={game.finish_as_before()}>"Finish as before"</button>
        }
      </div>
    }

    // A click only comes when the mouse is let go, which is late for a brake. So a pointer acts as
    // it goes down, and the only clicks that count are those that no pointer made.
    <button
      id="press"
      class="primary big"
      autofocus
      aria-disabled={game.is_busy}
      on.pointerdown={if event.button == 0 { game.press() }}
      on.click={if event.click_count == 0 { game.press() }}
    >
      {button_label(game.phase, game.is_last_hour, game.is_practice())}
    </button>
  </section>
}

view Step(side: Side) {
  <button
    aria-label="Move the mark {side.name}"
    aria-disabled={game.phase != :trying}
    on.click={game.step_mark(side)}
  >
    <Icon name={if side == :left { icons.arrow_left } else { icons.arrow_right }}/>
  </button>
}

table button_label(phase: Phase, is_last_hour: Bool, is_practice: Bool) -> Str {
  :rolling                   | _     | _     => "Brake!"
  :trying                    | _     | _     => "Park"
  :braking                   | _     | false => "Braking…"
  :braking                   | _     | true  => "Parking…"
  :weighing(_) or :moving(_) | _     | _     => "Skip ahead"
  :selling                   | _     | _     => "Selling…"
  :shifting                  | _     | _     => "Get ready…"
  _                          | false | _     => "Next hour"
  _                          | true  | _     => "Close up"
}
