// The state of play. The rules settle a whole hour as soon as the player brakes, and the phases
// then show it a move at a time.
import browser
import widgets/dialog
import ./beaches { Beach }
import ./boardwalk { Carts, Place, Side, player }
import ./crowd
import ./day { Day, DayNumber }
import ./double_press
import ./hour { Hour }
import ./kept
import ./links
import ./market
import ./records
import ./roll { Roll }
import ./settings
import ./stars
import ./summary
import ./weather { hour_count }

// A practice that began from a real day's closing remembers that day, even through other practices.
type Kind = real | practice | practice_of(real_day: Day)

pub type Phase =
  | choosing
  | shifting
  | rolling
  | trying
  | braking
  | weighing(rival: Int)
  | moving(rival: Int)
  | selling
  | reviewing
  | closed

pub var today = links.opening_day()
var kind = Kind.real
pub var phase = Phase.choosing
pub var rolling_cart = Roll.from(0)

// In practice, each hour has tries where a real game's cart would roll, and this is what's tried.
// It's kept out of `phase` so that moving it doesn't redraw all that reads the phase.
var mark: Place = 0

// This is the hour that's shown, and `time` catches up with it while the tide and the shadows move.
pub var hour = 0
pub var time = 0.0

pub live sellers = @today.beach.sellers()
pub live people = @today.crowds[@hour]
pub live customers = crowd.customers(@people)
pub live is_last_hour = @hour == hour_count - 1
pub live is_playing = @phase is not :choosing | :closed
pub live can_take_back = is_practice() and @is_playing and not @today.hours.is_empty()
pub live can_finish = @day_to_finish_as is not none

live day_to_finish_as: Day? = match @kind {
  :practice_of(real_day) if @is_playing => real_day
  else => none
}

pub live real_cones: Int? = match @kind {
  :practice_of(real_day) => day.totals(real_day.hours, @sellers.size)[player]
  :real | :practice => none
}

pub live is_busy = double_press.holds_big_button(@phase)

// The cart also rolls while a beach is being chosen, to show how the game goes.
pub live is_rolling = @phase is :choosing | :rolling

// The boardwalk as a press would leave it, and the player's place there.
live if_braked = @today.carts.after_braking(@rolling_cart.aim(), @rolling_cart.heading)
pub live target = if @phase == :trying { @mark } else { @if_braked.places[player] }

// The whole hour as parking at the mark would play it.
pub fn tried() -> Hour {
  @today.preview(@mark) else panic("the mark isn't on a free place")
}

pub live carts: Carts = match @phase {
  :choosing | :rolling => @if_braked
  :trying => tried().carts()
  :braking => @today.hours[@hour].stages[player]
  :weighing(rival) => @today.hours[@hour].stages[rival - 1]
  :moving(rival) => @today.hours[@hour].stages[rival]
  :selling | :reviewing | :shifting | :closed => @today.carts
}

// During a try the carts stand still, and `carts` is where they would end up.
pub live standing = if @phase == :trying { @today.carts } else { @carts }

// What each cart would sell if nobody moved again.
pub live shares = market.sales(@customers, @carts)

// An hour isn't in the score until its cones have been handed over.
pub live totals = day.totals(
  @today.hours[..if @phase is :reviewing | :closed { @hour + 1 } else { @hour }],
  @sellers.size,
)

// These are only worked out at closing, since they replay every hour from every place.
pub live summaries = if @phase == :closed { @today.hours.map(summary.summarize) } else { [] }
pub live goals = stars.goals(@summaries, @totals)

// A real game never shows a try, and a practice's cart never rolls.
tested claim if @phase == :trying { is_practice() }
tested claim if @is_rolling { not is_practice() }

// A practice of a real day is of the same day on the same beach.
tested claim if @kind is :practice_of(real_day) {
  real_day.beach == @today.beach and real_day.number == @today.number
}

// This is a function, and not a live value, so that app.stet's claims can say when it's asked.
pub fn is_practice() -> Bool { @kind is not :real }

// Puts aside whatever was going on, and shows this day's morning.
pub fn visit(beach: Beach, number: DayNumber) {
  @kind = :real
  show(Day(beach, number), :choosing, 0)
}

fn show(take shown: Day, at_phase: Phase, at_hour: Int) {
  show_replies.stop()
  sell.stop()
  start_hour.stop()
  (@today, @phase, @hour, @time) = (shown, at_phase, at_hour, F64(at_hour))
  links.point_at(@today)
}

pub fn draw_another_day() { visit(@today.beach, links.another_number(@today.number)) }

pub fn start() {
  links.point_at(@today)
  start_hour(0)
}

pub fn start_practice() {
  (@kind, @mark) = (:practice, @today.carts.places[player])
  show(@today, :trying, 0)
  double_press.settle_in()
}

pub fn practice_from(played: Int) {
  if @phase != :closed { return }
  if not is_practice() { @kind = :practice_of(@today) }
  reopen(played)
  double_press.settle_in()
}

pub fn take_back() {
  if @can_take_back { reopen(@today.hours.size - 1) }
}

pub fn finish_as_before() {
  real_day = @day_to_finish_as else return
  show(@today.finished_as(real_day), :closed, hour_count - 1)
}

fn reopen(played: Int) {
  @mark = @today.parkings()[played]
  show(@today.reopened(played), :trying, played)
}

pub fn step_mark(side: Side) {
  if @today.carts.next_free(@mark, side) is some(next) { move_mark(next) }
}

// If a rival is there, the mark goes to the nearest free place, and of two the left.
pub fn move_mark(aim: Place) {
  if @phase != :trying { return }
  @mark = @today.carts.stopping_place(aim, :left)
  double_press.end_settling()
}

// The game has one big button, and this is what it does.
pub fn press() {
  if @is_busy { return }

  match @phase {
    :rolling => brake()
    :trying => if @today.park(@mark) { show_replies() }
    :weighing(_) | :moving(_) => skip_replies()
    :reviewing => if @is_last_hour { close() } else { start_hour(@hour + 1) }
    :braking | :selling | :shifting | :choosing | :closed => return
  }
}

// A real game is kept at each brake, and forgotten when it's closed up or left. After a reload,
// Back or Forward, it stays kept, to be carried on. The functions from here to `carry_on` do all of
// that.
pub fn brake() {
  if @phase == :rolling and not is_practice() and @today.park(@target) {
    kept.keep(@today)
    show_replies()
  }
}

fn close() {
  @phase = :closed
  if is_practice() { return }

  kept.forget()
  records.add(@today.beach, stars.earned(@summaries, @totals))
}

pub action leave() {
  skip if running

  if is_real_game_in_play() and not @today.hours.is_empty() {
    is_sure = await dialog.confirm(
      "Leave before closing?",
      detail: "Today's sales will be lost.",
      accept: "Leave",
      decline: "Keep selling",
    )
    if not is_sure { return }
    kept.forget()
  }

  return_to_menu()
}

// Back and Forward can restore this page just as it was left, though its game may have gone on or
// ended in another page since. So a real game gives way to the menu, as it does at a reload.
pub fn watch_for_return() {
  window.on_pageshow(shown => if shown.persisted and is_real_game_in_play() {
    leave.stop()
    kept.put_down()
    return_to_menu()
  })
}

// Returns to the end of the kept game's last hour.
pub fn carry_on() {
  resumed = kept.take_up() else return
  show(resumed, :reviewing, resumed.hours.size - 1)
  double_press.settle_in()
}

fn is_real_game_in_play() -> Bool { @is_playing and not is_practice() }

fn return_to_menu() { visit(@today.beach, @today.number) }

task keep_rolling {
  run while @is_rolling

  var last_frame = await Window.next_frame()
  loop {
    now = await Window.next_frame()

    // A hidden tab gets no frames, so a long gap counts as a short one.
    @rolling_cart.advance(settings.pace.places_a_second * min(now - last_frame, 100.0) / 1000.0)
    last_frame = now
  }
}

action show_replies() {
  restart if running

  @phase = :braking
  await sleep(double_press.braking_time)
  for rival in 1..@sellers.size {
    @phase = :weighing(rival)
    await sleep(1s)
    @phase = :moving(rival)
    await sleep(800ms)
  }

  sell()
}

fn skip_replies() {
  show_replies.stop()
  sell()
}

action sell() {
  restart if running

  @phase = :selling
  await sleep(double_press.selling_time)
  @phase = :reviewing
}

action start_hour(next: Int) {
  restart if running

  (@phase, @hour) = (:shifting, next)
  parked = @today.carts.places[player]
  @rolling_cart = Roll.from(parked)
  (from, started) = (@time, await Window.next_frame())
  var done = 0.0
  while done < 1.0 {
    done = min((await Window.next_frame() - started) / F64(double_press.shifting_time.ms()), 1.0)
    @time = from + (F64(next) - from) * done
  }

  if is_practice() { (@phase, @mark) = (:trying, parked) } else { @phase = :rolling }
}
