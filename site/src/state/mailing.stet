// The delivery that's being watched, if there is one.
import ../drawing/delivery_scene { Scene }
import ../play/delivery { Delivery }
import ../rules/catalog { Job }
import ../rules/shipment { Shipment }
import ./bests
import ./game
import ./sound

pub type Sender = player | postmaster

// The player's shipment. The workshop is put away for as long as there is one.
pub var mailed: Shipment? = none
pub var is_helped = false
pub var sender = Sender.player
pub var seconds = 0.0
var orbit = delivery_scene.first_orbit

// The clock runs on for this long after the last joint is mended, while the chimneys start to
// smoke.
const smoking_seconds = 4.0

pub live watched = Delivery(if @sender == :player { @mailed else game.rival } else { game.rival })
pub live progress = @watched.progress(@seconds)
pub live is_over = @seconds >= @watched.seconds()

live scene = Scene(@watched)
pub live picture = @scene.picture(@orbit, @seconds)

task run_clock {
  run while @mailed is not none and @seconds < @watched.seconds() + smoking_seconds

  var last_frame = await Window.next_frame()
  loop {
    now = await Window.next_frame()

    // A hidden tab gets no frames, so a long gap counts as a short one.
    @seconds += min(now - last_frame, 250.0) / 1000.0
    last_frame = now
  }
}

live landings = @watched.arrived(@progress).size

task make_noise {
  run while @mailed is not none
  restart on @landings, @is_over

  if @is_over { sound.play(:cheer) } else if @landings > 0 { sound.play(:thud) }
}

pub fn mail() {
  if @mailed is not none { return }
  shipment = Shipment.of(game.plan) else return
  @is_helped = bests.record_mailing(shipment)
  @mailed = shipment
  @orbit = delivery_scene.first_orbit
  watch(:player)
}

pub fn watch(whose: Sender) { (@sender, @seconds) = (whose, 0.0) }

pub fn skip() { @seconds = max(@seconds, @watched.seconds()) }

pub fn close() { @mailed = none }

pub fn move_on_to(job: Job) {
  if job != game.job { close() }
  game.choose(job)
}

pub fn drag(dx: F64, dy: F64) { @orbit.drag(dx, dy) }
