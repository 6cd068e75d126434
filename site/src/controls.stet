// What the player has picked, and is pointing at.
import ./rules/coach
import ./rules/forecast { Forecast }
import ./rules/game { Move }
import ./rules/grid { Spot }
import ./rules/herds { ElephantId }
import ./rules/intent
import ./rules/opponent
import ./session

// The elephant that each herd last picked or moved.
var picked: List<ElephantId?> = [none, none]

// The elephant that the mouse is dragging.
var held: ElephantId? = none

pub var aim: Spot? = none
pub var shows_roof = false

// An aim lasts through a change of position, but a tap counts on it only until then.
var changes_at_aim = 0
pub live is_aim_fresh = @changes_at_aim == session.changes

// Whether the last pointer on the cave was a finger or a pen. Neither aims by hovering.
pub var is_tapping = false

pub live leader: ElephantId? = if session.needs_a_person {
  intent.leading(session.game, @picked[Int(session.game.mover())])
} else {
  none
}

// The move that a press would make. No other elephant stands in for one that's being dragged.
pub live offer: Move? = if session.needs_a_person and @aim is some(aim) {
  move = intent.move_to(session.game, @leader, aim)
  if @held is none or move?.elephant() == @held { move } else { none }
} else {
  none
}

pub live forecast: Forecast? = if not session.game.is_over() and @aim is some(aim) {
  forecast.weigh(session.game, aim)
} else {
  none
}

// Whether Hint has found no way to the lesson's goal from this position.
var is_stumped = false

// Unlike a tap's look, the answer outlasts a change that leaves the night as it was.
task forget_the_hint {
  restart on session.night

  @is_stumped = false
}

// Until a lesson ends, only Hint reveals that it's lost.
pub live slipped_in: Int? = if @is_stumped and session.lesson is some(lesson) {
  coach.slipped_in(lesson.goal, session.night)
} else {
  none
}

pub fn note_pointer(event: PointerEvent) { @is_tapping = event.touch or event.pen }

pub fn aim_at(spot: Spot?) {
  @aim = spot
  @changes_at_aim = session.changes
}

pub fn toggle_roof() { @shows_roof = not @shows_roof }

pub fn pick(id: ElephantId) { @picked[Int(herds.herd_of(id))] = id }

// Picking an elephant as soon as it's pressed lets a mouse drag it to where it should go.
pub fn grab(spot: Spot) {
  aim_at(spot)
  @held = session.game.elephant_at(spot)
  if @held is some(id) { pick(id) }
}

pub fn let_go() { @held = none }

pub fn pick_next() {
  current = @leader else return
  able = herds.everyone.filter(id => session.game.can_act(id))
  next = able.first_where(id => id > current) else able[0]
  pick(next)
  aim_at(session.game.elephants[next].spot)
}

// With nothing aimed at, the step is taken from the leading elephant.
pub fn move_aim(across: Int, down: Int) {
  from = @aim else session.game.elephants[@leader else 0].spot
  x = (grid.column(from) + across).clamp(1, grid.columns - 2)
  y = (grid.row(from) + down).clamp(1, grid.rows - 1)
  aim_at(grid.spot_at(x, y))
}

// Aims at the move that the strongest opponent would make, or in a lesson at one that keeps its
// goal in reach.
pub fn suggest() {
  if not session.needs_a_person { return }
  move = if session.lesson is some(lesson) {
    coach.hint(lesson.goal, session.game)
  } else {
    opponent.choose(session.game, :matriarch)?.move
  }

  if move is some(:walk(id, spot) | :dig(id, spot)) {
    pick(id)
    aim_at(spot)
  } else {
    aim_at(none)
    @is_stumped = true
  }
}

// A move is made only once it has been aimed at, so its forecast is always shown first. A mouse
// aims by hovering, and a finger or a pen with its first tap.
pub fn press(spot: Spot) {
  if session.game.elephant_at(spot) is some(id) { pick(id) }
  if @aim == spot and @offer is some(move) {
    if move.elephant() is some(id) { pick(id) }
    session.play(move)
    aim_at(none)
  } else {
    aim_at(spot)
  }
}

pub fn tap(spot: Spot) {
  if not @is_aim_fresh { aim_at(none) }
  press(spot)
}
