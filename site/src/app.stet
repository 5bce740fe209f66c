import icons { Icon }
import widgets/dialog
import widgets/shortcuts
import widgets/tooltips
import ./bells
import ./closing
import ./day
import ./dock
import ./double_press
import ./game
import ./help
import ./kept
import ./keys
import ./menu
import ./picture
import ./records
import ./settings
import ./weather { clock, hour_count }

// Closing a day is the only way to add to the records.
claim never uses records.add except [game.close]

// Nothing but a brake replaces the kept game. Nothing forgets it but closing up, leaving, or a
// brake that can't be saved.
claim never uses kept.keep except [game.brake]
claim never uses kept.forget except [game.close, game.leave, kept.keep]

// Practice never changes a record or the kept game.
claim before records.add(_, _) { game.is_practice() returned false }
claim before kept.keep(_) { game.is_practice() returned false }
claim before kept.forget() { game.is_practice() returned false }

// Nothing goes back to an earlier hour but taking back and practicing from a closed day.
claim never uses day.Day.reopened except [game.take_back, game.practice_from]

var listener = shortcuts.Listener()
var shows_help = false

view Page() {
  <main
    on.mount={
      double_press.listen()
      game.watch_for_return()
    }
    on.keydown={press_key(event)}
  >
    <header>
      if game.is_practice() {
        <h1 class="practice-heading">"Practice"</h1>
      } else {
        <h1>"The Ice Cream Standoff"</h1>
      }
      if game.is_playing { <Conditions/> }
      if game.phase == :choosing {
        <p class="pitch">
          "Everyone walks to the nearest cart. Brake at the best spot, and then your rivals move."
        </p>
      }
      <Tools/>
    </header>
    if game.phase == :closed {
      <closing.Closing/>
    } else {
      <div class="stage"><picture.Beach/></div>
      if game.is_playing { <dock.Dock/> } else { <menu.Menu/> }
    }
    if @shows_help { <help.Help on.close={@shows_help = false}/> }
    <bells.Bells/>
    <dialog.ConfirmDialog/>
    <tooltips.Tooltips/>
  </main>
}

fn press_key(event: KeyEvent) {
  // A key that's held down counts once. The browser would also keep pressing the focused button.
  if event.repeat {
    if event.key is " " | "Enter" { event.prevent_default() }
    return
  }

  match @listener.press(event, keys.available()) {
    some(:press) => game.press()
    some(:left) => game.step_mark(:left)
    some(:right) => game.step_mark(:right)
    some(:take_back) => game.take_back()
    some(:finish) => game.finish_as_before()
    some(:sound) => settings.toggle_sound()
    some(:help) => @shows_help = true
    none => return
  }
}

view Conditions() {
  <p class="conditions">
    <strong>{clock(game.hour)}</strong>
    <span class="pips" role="img" aria-label="Hour {game.hour + 1} of {hour_count}">
      for hour in 0..hour_count { <i class.reached={hour <= game.hour}></i> }
    </span>
    <span class="weather">{game.today.weather(F64(game.hour)).describe()}</span>
  </p>
}

view Tools() {
  <div class="tools">
    if game.phase != :choosing {
      <Tool label="Choose a beach" on.click={game.leave()}><Icon name={icons.map}/></Tool>
    }
    <Tool
      label={if settings.has_sound { "Mute" } else { "Unmute" }}
      on.click={settings.toggle_sound()}
    >
      <Icon name={if settings.has_sound { icons.volume_2 } else { icons.volume_x }}/>
    </Tool>
    <Tool label="How to play" on.click={@shows_help = true}>
      <Icon name={icons.circle_question_mark}/>
    </Tool>
  </div>
}

view Tool(label: Str, children: view(), ...button) {
  <button class="ghost icon" aria-label={label} data-tip={label} ...>children()</button>
}
