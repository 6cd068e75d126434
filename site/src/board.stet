// The canvas.
import browser
import ./paint/easel { Easel }
import ./paint/elephant { Pose }
import ./paint/space
import ./rules/herds
import ./rules/maps

fn animate(canvas: HTMLCanvasElement) {
  var easel = Easel(canvas) else return
  game = maps.start(:kitum, 0)
  loop {
    _ = await Window.next_frame()
    easel.begin(game.cave.terrain, 0.0)
    for id in herds.everyone {
      at = space.center(game.elephants[id].spot)
      elephant.paint(easel.pen, id, Pose {
        at,
        facing: if id < 3 { 1.0 } else { -1.0 },
        curl: F64(id % 3) * 0.5,
      })
    }
  }
}

pub view Board() {
  <canvas role="img" aria-label="The cave" on.mount={await animate(element)}></canvas>
}
