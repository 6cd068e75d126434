// The timetable on which a turn is acted out. Times are in seconds from the move.
import ../rules/grid { Spot }
import ../rules/ground { Terrain }
import ../rules/herds { ElephantId }
import ../rules/lessons { Lesson }
import ../rules/night { Turn }
import ../rules/routes

const time_for_a_step = 0.17
const time_to_dig = 0.7
pub const time_to_bite = 0.45
pub const time_to_back_out = 1.2
pub const time_to_fall = 0.55

// How many turns have been played, in the open lesson or else in the game.
pub data Playhead { lesson: Lesson?, turns: Int }

// Whether a move has been made, as opposed to an Undo, a fresh start or a switch to another night.
pub fn Playhead.has_moved_on_from(self, earlier: Playhead) -> Bool {
  @lesson == earlier.lesson and @turns > earlier.turns
}

pub data Retreat { elephant: ElephantId, route: List<Spot> }

pub data Playback {
  turn: Turn,
  // The way that an elephant walked, if one did.
  route: List<Spot>,
  // The ground after the move, and before any rubble.
  opened: Terrain,
  fallen: List<Spot>,
  retreats: List<Retreat>,
}

pub fn Playback.new(turn: Turn) -> Playback {
  var opened: Terrain = turn.before.cave.terrain
  if turn.move is :dig(_, block) { opened[block] = :floor }
  route = if turn.move is :walk(id, goal) {
    routes.path_to(turn.before.reach(id), goal)
  } else {
    []
  }

  way_in = routes.steps_from_outside(opened)
  retreats = turn.retreated().map(id => {
    from = if turn.move is :walk(walker, goal) and walker == id {
      goal
    } else {
      turn.before.elephants[id].spot
    }

    Retreat { elephant: id, route: routes.path_to(way_in, from).reversed() + [herds.home(id)] }
  })

  Playback { turn, route, opened, fallen: turn.fallen(), retreats }
}

pub fn Playback.move_ends(self) -> F64 {
  if @turn.move is :dig(_, _) { time_to_dig } else { F64(@route.size) * time_for_a_step }
}

// A fall waits for any elephants that are backing out, so that no stone is seen to land on one.
pub fn Playback.fall_starts(self) -> F64 {
  @move_ends() + (if @retreats.is_empty() { 0.1 } else { time_to_back_out - 0.4 })
}

pub fn Playback.ends(self) -> F64 {
  if @fallen.is_empty() { @move_ends() } else { @fall_starts() + time_to_fall }
}

pub fn Playback.duration(self) -> Duration {
  Duration.from_ms((@ends() * 1000.0).to_int_clamped(0, 10_000))
}

pub fn Playback.terrain_at(self, time: F64) -> read Terrain {
  if time < time_to_bite { @turn.before.cave.terrain } else { @opened }
}
