import icons { Icon }
import widgets/dialog
import widgets/toasts
import widgets/tooltips
import ./closing
import ./dock
import ./game
import ./menu
import ./picture
import ./weather { clock, hour_count }

view Page() {
  <main on.keydown={press_key(event)}>
    <header>
      <h1>"The Ice Cream Standoff"</h1>
      if game.is_playing { <Conditions/> }
      if game.phase == :choosing {
        <p class="pitch">
          "Everyone walks to the nearest cart. Brake at the best spot, and then your rivals move."
        </p>
      }
      <Tools/>
    </header>
    if game.phase == :closed {
      <closing.Closing/>
    } else {
      <div class="stage"><picture.Beach/></div>
      if game.is_playing { <dock.Dock/> } else { <menu.Menu/> }
    }
    <dialog.ConfirmDialog/>
    <toasts.ToastList/>
    <tooltips.Tooltips/>
  </main>
}

fn press_key(event: KeyEvent) {
  // A key that's held down would otherwise run through the whole day.
  if event.repeat and event.key is " " | "Enter" { return event.prevent_default() }

  // During play, Space is the big button wherever the focus is.
  if event.key != " " or not game.is_playing { return }
  event.prevent_default()
  game.press()
}

view Conditions() {
  <p class="conditions">
    <strong>{clock(game.hour)}</strong>
    <span class="pips" role="img" aria-label="Hour {game.hour + 1} of {hour_count}">
      for hour in 0..hour_count { <i class.reached={hour <= game.hour}></i> }
    </span>
    <span class="weather">{game.today.weather(F64(game.hour)).describe()}</span>
  </p>
}

view Tools() {
  <div class="tools">
    if game.phase != :choosing {
      <button
        class="ghost icon"
        aria-label="Choose a beach"
        data-tip="Choose a beach"
        on.click={await leave()}
      >
        <Icon name={icons.map}/>
      </button>
    }
  </div>
}

fn leave() {
  if game.is_playing and not game.today.hours.is_empty() {
    is_sure = await dialog.confirm(
      "Leave before closing?",
      detail: "Today's sales will be lost.",
      accept: "Leave",
      decline: "Keep selling",
    )
    if not is_sure { return }
  }

  game.visit(game.today.beach, game.today.number)
}
