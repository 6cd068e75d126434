// The canvas, and the pointer over it.
import browser
import ./controls
import ./paint/easel { Easel }
import ./paint/scene { Scene }
import ./paint/space
import ./rules/grid { Spot }
import ./session

live moves = session.game.moves()

live shown = Scene {
  game: session.game,
  moves: @moves,
  in_danger: session.in_danger,
  shows_roof: controls.shows_roof,
  leader: controls.leader,
  aim: controls.aim,
  offer: controls.offer,
  outlook: controls.outlook,
}

fn animate(canvas: HTMLCanvasElement) {
  var easel = Easel(canvas) else return
  loop {
    now = await Window.next_frame()
    scene.paint(edit easel, @shown, now / 1000.0)
  }
}

fn spot_of(event: PointerEvent) -> Spot? {
  space.spot_under(event.x / event.width, event.y / event.height)
}

fn hover(event: PointerEvent) {
  if not event.touch { controls.aim_at(spot_of(event)) }
}

fn click(event: PointerEvent) {
  // The second half of a double click would make a second move.
  if event.click_count > 1 and not event.touch { return }
  if spot_of(event) is some(spot) { controls.press(spot) }
}

pub view Board() {
  <canvas
    role="img"
    aria-label="The cave"
    class.can-move={controls.offer is not none}
    on.mount={await animate(element)}
    on.pointermove={hover(event)}
    on.pointerdown={hover(event)}
    on.pointerleave={if not event.touch { controls.aim_at(none) }}
    on.click={click(event)}
  ></canvas>
}
