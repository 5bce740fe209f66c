// The cart's bells, which ring a few notes as each phase begins.
import browser
import ./game
import ./hour { Hour }
import ./settings
import ./summary

const middle_c = 261.63
const beat_seconds = 0.11

// A browser allows sound only after a click or a key press, so this is made for the first tune.
var audio: AudioContext? = none

pub view Bells() {
  task ring {
    restart on game.phase

    if settings.has_sound { play(tune()) }
  }
}

// The notes are in semitones above middle C.
fn tune() -> List<Int> {
  match game.phase {
    :shifting if game.hour == 0 => [19, 16, 12, 16, 19, 24]
    :braking => [24, 24]
    :moving(rival) => [9 - 2 * rival]
    :reviewing => review_tune(game.today.hours[game.hour])
    :closed if summary.outcome(game.totals) is :won(_) => [12, 16, 19, 24, 19, 24, 28, 31]
    :closed => [16, 14, 12, 7]
    else => []
  }
}

fn review_tune(played: Hour) -> List<Int> {
  if summary.is_perfect(played.sales, played.best()) { [12, 16, 19, 24, 28] } else { [12, 16] }
}

fn play(notes: [Int]) {
  if notes.is_empty() { return }
  if @audio is none and window.supports("AudioContext") { @audio = AudioContext() }
  context = @audio else return
  for beat, note in notes {
    frequency = middle_c * (2.0).pow(F64(note) / 12.0)
    strike(context, frequency, context.current_time + F64(beat) * beat_seconds)
  }
}

fn strike(context: AudioContext, frequency: F64, at: F64) {
  tone = OscillatorNode(context, frequency: frequency, type: :triangle)
  volume = GainNode(context)
  volume.gain.set_value_at_time(0.09, at)
  volume.gain.exponential_ramp_to_value_at_time(0.001, at + 0.6)
  tone.connect(volume)
  volume.connect(context.destination)
  tone.start(at)
  tone.stop(at + 0.6)
}
