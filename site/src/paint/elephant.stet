// An elephant, seen from the side.
import browser
import ../rules/herds { ElephantId, Herd }
import ./shapes { Pen, disc, line, outline, oval, slab }
import ./space { Point }

pub data Hide { body: Str, light: Str, shade: Str, edge: Str }

pub fn hide(herd: Herd) -> Hide {
  match herd {
    :ochre => Hide { body: "#e39a4c", light: "#f3b970", shade: "#b9702e", edge: "#4a250c" }
    :slate => Hide { body: "#7ca7d8", light: "#a3c6ec", shade: "#557fb4", edge: "#172b47" }
  }
}

// `facing` is 1 for right and -1 for left. `gait` swings its legs, `curl` lifts its trunk and
// `flap` moves its ear, and each of those goes from -1 to 1.
pub data Pose {
  at: Point,
  facing: F64,
  gait: F64 = 0.0,
  curl: F64 = 0.0,
  flap: F64 = 0.0,
  is_asleep: Bool = false,
}

const origin = Point { x: 0.0, y: 0.0 }

// Each herd has a big elephant, a middling one and a small one.
const sizes = [1.06, 0.96, 0.84]

pub fn paint(pen: Pen, id: ElephantId, pose: Pose) {
  colors = hide(herds.herd_of(id))
  size = sizes[id % herds.herd_size]
  oval(pen, pose.at.plus(0.0, 33.0), 40.0 * size, 11.0 * size, "rgb(8 4 8 / 0.4)")

  // From here on it faces right, with its feet on the origin.
  pen.save()
  pen.translate(pose.at.x, pose.at.y + 34.0 - pose.gait.abs() * 2.0)
  pen.scale(size * pose.facing, size)
  paint_body(pen, colors, pose)
  paint_head(pen, colors, pose)
  pen.restore()
}

fn paint_body(pen: Pen, colors: Hide, pose: Pose) {
  for x in [-19.0, 9.0] {
    paint_leg(pen, x - pose.gait * 5.0, colors.shade, colors.edge)
  }

  tail_tip = origin.plus(-45.0 - pose.flap * 2.0, -23.0)
  line(pen, [origin.plus(-38.0, -45.0), origin.plus(-43.0, -36.0), tail_tip], colors.shade, 3.0)
  oval(pen, tail_tip, 2.5, 4.5, colors.edge)
  for x in [-29.0, 0.0] {
    paint_leg(pen, x + pose.gait * 5.0, colors.body, colors.edge)
  }

  slab(pen, origin.plus(-11.0, -39.0), 58.0, 45.0, 22.0, colors.body)
  outline(pen, colors.edge, 2.5)

  // These hide the outline where the near legs join the body.
  for x in [-29.0, 0.0] {
    slab(pen, origin.plus(x + pose.gait * 5.0, -21.0), 11.5, 15.0, 2.0, colors.body)
  }

  oval(pen, origin.plus(-18.0, -52.0), 14.0, 5.0, colors.light, turn: -0.2)
}

fn paint_leg(pen: Pen, x: F64, color: Str, edge: Str) {
  slab(pen, origin.plus(x, -15.0), 14.0, 30.0, 4.0, color)
  outline(pen, edge, 2.5)
  for toe in [-0.5, 3.5] { oval(pen, origin.plus(x + toe, -3.0), 1.6, 2.0, "#fff6e0") }
}

fn paint_head(pen: Pen, colors: Hide, pose: Pose) {
  trunk = trunk_joints(pose.curl)
  paint_trunk(pen, trunk, colors.edge, 18.5)
  oval(pen, origin.plus(21.0, -49.0), 18.0, 18.5, colors.body)
  outline(pen, colors.edge, 2.5)
  paint_trunk(pen, trunk, colors.body, 13.5)

  pen.begin_path()
  pen.move_to(26, -36)
  pen.quadratic_curve_to(35, -26, 47, -32)
  outline(pen, colors.edge, 7.0)
  outline(pen, "#fff6e0", 4.2)

  ear = origin.plus(6.0 + pose.flap, -46.0)
  oval(pen, ear, 13.5 - 1.5 * pose.flap, 19.5, colors.shade, turn: -0.18)
  outline(pen, colors.edge, 2.5)
  oval(pen, ear.plus(2.0, -1.0), 7.5 - pose.flap, 13.0, colors.light, turn: -0.18)

  eye = origin.plus(28.0, -52.0)
  oval(pen, eye, 2.8, if pose.is_asleep { 0.9 } else { 2.8 }, "#1a1010")
  if not pose.is_asleep { disc(pen, eye.plus(0.8, -0.9), 0.9, "#ffffff") }
}

fn trunk_joints(curl: F64) -> List<Point> {
  var joint = origin.plus(31.0, -45.0)
  var joints: List<Point> = [joint]
  for i in 0..7 {
    bend = F64(i)
    joint = joint.along(0.85 + bend * (0.3 - 0.035 * bend) - curl * (0.5 + 0.34 * bend), 5.6)
    joints.push(joint)
  }

  joints
}

// It tapers toward its tip.
fn paint_trunk(pen: Pen, joints: [Point], color: Str, width: F64) {
  for i in 1..joints.size {
    line(pen, joints[i - 1..i + 1], color, width - F64(i) * 1.15)
  }
}
