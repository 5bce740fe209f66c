import ./dock
import ./game
import ./picture
import ./weather { clock, hour_count }

view Page() {
  <main on.keydown={press_key(event)}>
    <header>
      <h1>"The Ice Cream Standoff"</h1>
      <Conditions/>
    </header>
    <div class="stage"><picture.Beach/></div>
    <dock.Dock/>
  </main>
}

fn press_key(event: KeyEvent) {
  // A key that's held down would otherwise run through the whole day.
  if event.repeat and event.key is " " | "Enter" { return event.prevent_default() }
  if event.key != " " { return }
  event.prevent_default()
  game.press()
}

view Conditions() {
  <p class="conditions">
    <strong>{clock(game.hour)}</strong>
    <span class="pips" role="img" aria-label="Hour {game.hour + 1} of {hour_count}">
      for hour in 0..hour_count { <i class.reached={hour <= game.hour}></i> }
    </span>
    <span class="weather">{game.today.weather(F64(game.hour)).describe()}</span>
  </p>
}
