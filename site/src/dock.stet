// The controls under the beach: the score, a line about what's happening, and the one button.
import ./commentary
import ./game { Phase }
import ./scores

pub view Dock() {
  <section class="dock" aria-label="Controls">
    <scores.Scores/>
    <p class="commentary" role="status">{commentary.current()}</p>

    // A click only comes when the mouse is let go, which is late for a brake. So a pointer acts as
    // it goes down, and the only clicks that count are those that no pointer made.
    <button
      id="press"
      class="primary big"
      autofocus
      aria-disabled={game.is_busy}
      on.pointerdown={if event.button == 0 { game.press() }}
      on.click={if event.click_count == 0 { game.press() }}
    >
      {button_label(game.phase, game.is_last_hour)}
    </button>
  </section>
}

table button_label(phase: Phase, is_last_hour: Bool) -> Str {
  :rolling                   | _     => "Brake!"
  :braking                   | _     => "Braking…"
  :weighing(_) or :moving(_) | _     => "Skip ahead"
  :selling                   | _     => "Selling…"
  :shifting                  | _     => "Get ready…"
  _                          | false => "Next hour"
  _                          | true  => "Close up"
}
