// The canvas, and the pointer over it.
import browser
import ./controls
import ./paint/easel { Easel }
import ./paint/herd_poses
import ./paint/scene { Scene }
import ./paint/space
import ./rules/forecast
import ./rules/grid { Spot }
import ./session
import ./sound

live moves = session.game.moves()
live unsafe_floor = forecast.unsafe_floor(session.game)
live in_danger = forecast.in_danger(session.game)
live facings = herd_poses.facings(session.night.turns)

live shown = Scene {
  game: session.game,
  moves: @moves,
  playback: session.playback,
  facings: @facings,
  unsafe_floor: @unsafe_floor,
  in_danger: @in_danger,
  shows_roof: controls.shows_roof,
  leader: controls.leader,
  aim: controls.aim,
  offer: controls.offer,
  forecast: controls.forecast,
}

// Between moves only ears and trunks stir, and half the frames are enough for that.
const idle_frame_ms = 30.0

fn animate(canvas: HTMLCanvasElement) {
  var easel = Easel(canvas) else return
  var seen = session.playhead
  var moved_at: F64? = none
  var painted_at = 0.0
  loop {
    now = await Window.next_frame()
    if session.playhead != seen {
      moved_at = if session.playhead.has_moved_on_from(seen) { now } else { none }
      seen = session.playhead
    }

    since_move = moved_at.map(then => (now - then) / 1000.0) else scene.long_ago
    if Window.matches_media("(prefers-reduced-motion: reduce)") {
      scene.paint(edit easel, @shown, 0.0, scene.long_ago)
    } else if since_move < 4.0 or now - painted_at >= idle_frame_ms {
      scene.paint(edit easel, @shown, now / 1000.0, since_move)
      painted_at = now
    }
  }
}

fn spot_of(event: PointerEvent) -> Spot? {
  space.spot_under(event.x / event.width, event.y / event.height)
}

fn hover(event: PointerEvent) {
  controls.note_pointer(event)
  if not controls.is_tapping { controls.aim_at(spot_of(event)) }
}

fn grab(event: PointerEvent) {
  controls.note_pointer(event)
  if controls.is_tapping or event.button != 0 { return }
  if spot_of(event) is some(spot) { controls.grab(spot) }
}

// The event can't say which pointer has left, since Chromium has the mouse leave along with a pen.
fn leave() {
  controls.let_go()
  if not controls.is_tapping { controls.aim_at(none) }
}

fn press_tile(event: PointerEvent) {
  // The second half of a double click would make a second move.
  is_repeat = event.click_count > 1 and not controls.is_tapping
  sound.wake()
  if not is_repeat and spot_of(event) is some(spot) {
    if controls.is_tapping { controls.tap(spot) } else { controls.press(spot) }
  }

  controls.let_go()
}

fn press_key(event: KeyEvent) {
  if event.key is not "Enter" | " " { return }
  event.prevent_default()
  sound.wake()
  if not event.repeat and controls.aim is some(aim) { controls.press(aim) }
}

pub view Board() {
  <div
    role="presentation"
    on.pointermove={hover(event)}
    on.pointerdown={grab(event)}
    on.pointerleave={leave()}
    on.click={press_tile(event)}
  >
    <canvas
      id="cave"
      role="application"
      tabindex="0"
      aria-label="The cave. Aim with the arrow keys, and press Enter to walk or dig."
      class.can-move={controls.offer is not none}
      on.mount={await animate(element)}
      on.keydown={press_key(event)}
    ></canvas>
  </div>
}
