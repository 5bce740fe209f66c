// The keyboard's shortcuts. The help lists these same commands.
import widgets/shortcuts { Command }

pub type Action = press | sound | help

pub const all: List<Command<Action>> = [
  Command { id: :press, label: "Brake, skip ahead, or go on to the next hour", keys: "space" },
  Command { id: :sound, label: "Turn the sound on or off", keys: "m" },
  Command { id: :help, label: "How to play", keys: "?" },
]

// During play, Space is the big button wherever the focus is. Otherwise it's left to the browser.
pub fn available(is_playing: Bool) -> List<Command<Action>> {
  all.filter(command => is_playing or command.id != :press)
}
