// The keyboard's shortcuts. The help lists these same commands.
import widgets/shortcuts { Command }
import ./game

pub type Action = press | left | right | take_back | finish | sound | help

pub fn all() -> List<Command<Action>> {
  [
    Command {
      id: :press,
      label: "Brake or park, skip ahead, or go on to the next hour",
      keys: "space",
    },
    Command { id: :left, label: "In practice, try the next place on the left", keys: "left" },
    Command { id: :right, label: "In practice, try the next place on the right", keys: "right" },
    Command {
      id: :take_back,
      label: "In practice, take back the latest parking",
      keys: "backspace",
    },
    Command { id: :finish, label: "In practice from a real day, finish as before", keys: "f" },
    Command { id: :sound, label: "Turn the sound on or off", keys: "m" },
    Command { id: :help, label: "How to play", keys: "?" },
  ]
}

// During play, Space is the big button wherever the focus is. Otherwise it's left to the browser.
pub fn available() -> List<Command<Action>> {
  all().filter(command => match command.id {
    :press => game.is_playing
    :left | :right | :take_back => game.is_playing and game.is_practice()
    :finish => game.can_finish
    :sound | :help => true
  })
}
