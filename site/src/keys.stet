// The keyboard's shortcuts. The help lists these same commands.
import widgets/shortcuts { Command }

pub type Action = press | left | right | take_back | finish | sound | help

pub fn all() -> List<Command<Action>> {
  [
    Command {
      id: :press,
      label: "Brake or park, skip ahead, or go on to the next hour",
      keys: "space",
    },
    Command { id: :left, label: "In practice, try the next place on the left", keys: "left" },
    Command { id: :right, label: "In practice, try the next place on the right", keys: "right" },
    Command {
      id: :take_back,
      label: "In practice, take back the latest parking",
      keys: "backspace",
    },
    Command { id: :finish, label: "In practice from a real day, finish as before", keys: "f" },
    Command { id: :sound, label: "Turn the sound on or off", keys: "m" },
    Command { id: :help, label: "How to play", keys: "?" },
  ]
}

// During play, Space is the big button wherever the focus is. Otherwise it's left to the browser.
pub fn available(is_playing: Bool, is_practice: Bool, can_finish: Bool) -> List<Command<Action>> {
  all().filter(command => match command.id {
    :press => is_playing
    :left | :right | :take_back => is_playing and is_practice
    :finish => can_finish
    :sound | :help => true
  })
}
