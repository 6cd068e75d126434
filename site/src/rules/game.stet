// A night in the cave: whose turn it is, what they may do, and what comes of it.
//
// The claims on Game and its functions say what each does. What README.md promises on top of those,
// about any move or two, is in promises.stet.
import json { Json }
import ./cave { Cave }
import ./grid { Spot, all_spots, are_adjacent, neighbors, spot_count }
import ./ground { Terrain }
import ./herds { Elephant, ElephantId, Elephants, Herd, elephant_count, herd_of, home }
import ./routes { Steps }
import ./ways { leads_to_daylight }

pub const rounds_in_a_game = 24
pub const turns_per_round = 2
pub const stride = 4
pub const rounds_of_rest = 2

pub type Rounds = Int where 1 <= it <= rounds_in_a_game

// The extra moves that Ochre can be given before round 1.
pub type HeadStart = Int where it is 0 | 3 | 6 | 9

pub const head_starts: List<HeadStart> = [0, 3, 6, 9]

// A herd may wait only when it can do nothing else, except for Slate in a lesson.
pub type Move = walk(elephant: ElephantId, to: Spot) | dig(elephant: ElephantId, block: Spot) | wait

pub Move is Json

pub fn Move.elephant(self) -> ElephantId? {
  match self {
    :walk(id, _) | :dig(id, _) => id
    :wait => none
  }
}

pub type Game {
  pub readonly cave: Cave,
  pub readonly elephants: Elephants,
  // The moves that Ochre has yet to make before round 1.
  pub readonly head_start_left: Size,
  // The number of turns that have been played since round 1 began.
  pub readonly turn: Int,
  // How long the night is, if it's a lesson.
  pub readonly lesson_rounds: Rounds?,
  ochre_fed: Int,
  slate_fed: Int,
}
  claim are_safe(@cave.terrain, @elephants)
  // No elephant is ever left shut in.
  claim every id in 0..elephant_count { leads_to_daylight(@cave.terrain, @elephants[id].spot) }
  // Every tile on an overloaded pillar is marked.
  claim every tile in 0..spot_count {
    if @cave.is_too_heavy(tile) { @cave.is_warned(tile) }
  }
  claim 0 <= @turn <= (@lesson_rounds else rounds_in_a_game) * turns_per_round
  // No round begins, and no roof turns red, until the head start is over.
  claim if @head_start_left > 0 { @turn == 0 and not @cave.warnings.has(:sagging) }
  // Only a lesson has sleepers, and each is at its own place on the hillside.
  claim every id in 0..elephant_count {
    if @elephants[id].is_sleeper {
      @lesson_rounds is not none and @elephants[id].spot == home(id)
    }
  }

// No elephant is ever in rock or under rubble, and each has a tile to itself.
fn are_safe(terrain: Terrain, elephants: Elephants) -> Bool {
  every id in 0..elephant_count {
    spot = elephants[id].spot
    terrain[home(id)] == :outside
      and (terrain[spot] == :floor or spot == home(id))
      and every other in 0..id { elephants[other].spot != spot }
  }
}

// It's none unless the elephants have somewhere to stand and a way out, and no pillar starts out
// overloaded. In a lesson, those that start on the hillside sleep there all night.
pub fn Game.new(
  terrain: Terrain,
  starts: [Spot],
  lesson_rounds: Rounds? = none,
  head_start: HeadStart = 0,
) -> Game? {
  claim if result is some(game) { game.cave.is_calm() and game.lesson_rounds == lesson_rounds }
  claim if result is some(game) { game.head_start_left == head_start and game.turn == 0 }

  cave = Cave(terrain)
  elephants = try Elephants.of(starts.map(spot => {
    Elephant { spot, is_sleeper: lesson_rounds is not none and terrain[spot] == :outside }
  }))

  if not are_safe(cave.terrain, elephants) { return none }
  way_in = routes.steps_from_outside(cave.terrain)
  if elephants.any(elephant => way_in[elephant.spot] is none) { return none }
  if all_spots.any(rock => cave.is_overloaded(rock)) { return none }
  prove every tile in 0..spot_count { not cave.is_too_heavy(tile) } by {
    grid.every_spot_is_listed(cave.supports[tile])
  }

  Game {
    cave,
    elephants,
    head_start_left: head_start,
    turn: 0,
    lesson_rounds,
    ochre_fed: 0,
    slate_fed: 0,
  }
}

pub fn Game.mover(self) -> Herd {
  claim (result == :ochre) == (@turn % 2 == 0)

  mover_after(@turn)
}

// The herd that moves once this many turns have been played.
pub fn mover_after(turns: Int) -> Herd {
  if turns % turns_per_round == 0 { :ochre } else { :slate }
}

pub fn Game.is_in_head_start(self) -> Bool { @head_start_left > 0 }

pub fn Game.rounds(self) -> Rounds { @lesson_rounds else rounds_in_a_game }

pub fn Game.last_turn(self) -> Int { @rounds() * turns_per_round }

pub fn Game.round(self) -> Int { min(@turn / turns_per_round + 1, @rounds()) }

pub fn Game.fed(self, herd: Herd) -> Int {
  if herd == :ochre { @ochre_fed } else { @slate_fed }
}

pub fn Game.is_over(self) -> Bool {
  claim result
    == (@turn == 2 * (@lesson_rounds else 24)
      or not @cave.terrain.any(ground => ground.is_pillar()))

  @turn == @last_turn() or @cave.salt_left() == 0
}

// The better-fed herd, or none if they're level.
pub fn Game.leader(self) -> Herd? {
  claim every herd: Herd { (result == herd) == (@fed(herd) > @fed(herd.rival())) }

  Herd.all.first_where(herd => @fed(herd) > @fed(herd.rival()))
}

pub fn Game.elephant_at(self, spot: Spot) -> ElephantId? {
  ElephantId.of(try @elephants.find_where(elephant => elephant.spot == spot))
}

pub fn Game.is_resting(self, id: ElephantId) -> Bool {
  @elephants[id].is_sleeper or @turn < @elephants[id].rests_until
}

pub fn Game.can_act(self, id: ElephantId) -> Bool {
  herd_of(id) == @mover() and not @is_resting(id) and not @is_over()
}

// Whether an elephant is one to four steps from `goal`, over floor that has no elephant on it.
spec fn Game.is_a_walk_away(self, id: ElephantId, goal: Spot) -> Bool {
  opaque
  start = @elephants[id].spot
  goal != start and ways.is_within(4, @cave.terrain, [start], @taken(), goal)
}

// How far an elephant could walk in one turn, going round the others.
pub fn Game.reach(self, id: ElephantId) -> Steps {
  claim every goal in 0..spot_count {
    (result[goal] is not none and @is_free(goal)) == @is_a_walk_away(id, goal)
  }

  routes.steps_within(@cave.terrain, @elephants[id].spot, @taken(), stride)
}

fn Game.taken(self) -> List<Spot> {
  claim every spot in 0..spot_count {
    result.has(spot) == @elephants.any(elephant => elephant.spot == spot)
  }

  @elephants.map(elephant => elephant.spot)
}

fn Game.is_free(self, spot: Spot) -> Bool {
  @cave.terrain[spot] == :floor and @elephants.all(elephant => elephant.spot != spot)
}

// One elephant's digs, and then its walks.
pub fn Game.moves_of(self, id: ElephantId) -> List<Move> {
  claim every move in result { move.elephant() == id and @is_legal(move) }
  claim every spot in 0..spot_count {
    if @is_legal(:dig(id, spot)) { result.has(:dig(id, spot)) }
  }

  claim every spot in 0..spot_count {
    if @is_legal(:walk(id, spot)) { result.has(:walk(id, spot)) }
  }

  if not @can_act(id) { return [] }
  reach = @reach(id)
  blocks = neighbors[@elephants[id].spot].filter(block => @cave.terrain[block].can_be_dug())
  goals = all_spots.filter(goal => reach[goal] is not none and @is_free(goal))
  prove every spot in 0..spot_count {
    blocks.has(spot) == @is_legal(:dig(id, spot)) and goals.has(spot) == @is_legal(:walk(id, spot))
  } by {
    grid.neighbors_are_adjacent(@elephants[id].spot, spot)
    grid.every_spot_is_listed(spot)
  }

  (digs, walks) = (blocks.map(block => Move.dig(id, block)), goals.map(goal => Move.walk(id, goal)))
  prove every block in blocks { digs.has(:dig(id, block)) }
  prove every goal in goals { walks.has(:walk(id, goal)) }
  digs + walks
}

pub fn Game.moves(self) -> List<Move> {
  claim every move: Move { result.has(move) == @allows(move) }
  claim result.is_empty() == @is_over()

  if @is_over() { return [] }
  moves = @mover().members().flat_map(id => @moves_of(id))
  prove every move: Move {
    if @is_legal(move) { moves.has(move) }
  } by {
    if move.elephant() is some(id) { prove @mover().members().has(id) and @moves_of(id).has(move) }
  }

  if moves.is_empty() or @may_choose_to_wait() { moves + [Move.wait] } else { moves }
}

// The walks and digs that the rules permit.
spec fn Game.is_legal(self, move: Move) -> Bool {
  id = move.elephant() else return false
  (terrain, elephant) = (@cave.terrain, @elephants[id])
  is_awake = not elephant.is_sleeper and elephant.rests_until <= @turn
  is_able = not @is_over() and (id < 3) == (@turn % 2 == 0) and is_awake
  is_able and match move {
    :walk(_, goal) => @is_a_walk_away(id, goal)
    :dig(_, block) => are_adjacent(elephant.spot, block) and terrain[block].can_be_dug()
    :wait => false
  }
}

pub fn Game.allows(self, move: Move) -> Bool {
  claim if move != :wait { result == @is_legal(move) }

  // A herd waits only if it has no move, or is Slate in a lesson.
  claim if move == :wait {
    is_excused = @lesson_rounds is not none and @turn % 2 == 1
    result == (not @is_over() and (is_excused or every other: Move { not @is_legal(other) }))
  }

  prove every id in 0..elephant_count {
    if @moves_of(id).first() is some(first) { @is_legal(first) }
  }

  match move {
    :walk(id, goal) => @can_act(id) and @is_free(goal) and @reach(id)[goal] is not none
    :dig(id, block) => {
      @can_act(id)
        and are_adjacent(@elephants[id].spot, block)
        and @cave.terrain[block].can_be_dug()
    }
    :wait => not @is_over() and (@may_choose_to_wait() or @is_stuck())
  }
}

fn Game.may_choose_to_wait(self) -> Bool { @lesson_rounds is not none and @mover() == :slate }

// Whether the herd to move can neither walk nor dig.
pub fn Game.is_stuck(self) -> Bool { @mover().members().all(id => @moves_of(id).is_empty()) }

// The salt that a move puts in the mouth of the herd that makes it.
pub fn Game.mouthful(self, move: Move) -> Int {
  if move is :dig(_, block) { @cave.terrain[block].salt } else { 0 }
}

// An elephant as a move leaves it, before the roof has answered.
pub spec fn Game.left_by(self, move: Move, id: ElephantId) -> Elephant {
  if move is :walk(walker, goal) and walker == id {
    Elephant { ..@elephants[id], spot: goal }
  } else {
    @elephants[id]
  }
}

// The game once the move has been made and the roof has answered, or none if it isn't allowed.
pub fn Game.after(self, move: Move) -> Game? {
  claim (result is none) == not @allows(move)
  claim if result is some(next) {
    (next.head_start_left, next.turn)
      == if @head_start_left > 0 { (@head_start_left - 1, 0) } else { (0, @turn + 1) }
  }

  claim if result is some(next) {
    next.lesson_rounds == @lesson_rounds
      and next.fed(@mover()) == @fed(@mover()) + @mouthful(move)
      and next.fed(@mover().rival()) == @fed(@mover().rival())
  }

  // An elephant that can still get to daylight is where its herd left it, and loses no time. Any
  // other is back on the hillside, and sits out its herd's next two turns.
  claim if result is some(next) {
    every id in 0..elephant_count {
      left = @left_by(move, id)
      next.elephants[id]
        == if leads_to_daylight(next.cave.terrain, left.spot) {
          left
        } else {
          Elephant { spot: home(id), rests_until: next.turn + 4 }
        }
    }
  }

  if not @allows(move) { return none }
  var cave = @cave, elephants: Elephants = @elephants
  match move {
    :walk(id, goal) => elephants[id].spot = goal
    :dig(_, block) => cave.dig(block)
    :wait => {}
  }

  prove every id in 0..elephant_count { elephants[id] == @left_by(move, id) }
  prove are_safe(cave.terrain, elephants)
  spec opened = cave.terrain

  var head_start_left = @head_start_left, turn = @turn
  if @is_in_head_start() {
    // Slate has no move yet, so a mark's round of warning can't begin.
    cave.crack()
    head_start_left -= 1
  } else {
    cave.end_turn()
    turn += 1
  }

  prove every tile in 0..spot_count {
    cave.terrain[tile] == opened[tile]
      or (cave.terrain[tile] == :rubble and opened[tile] != :outside and not @cave.is_calm())
  }

  // Rubble can only have fallen if there was a warning.
  prove if @cave.is_calm() { ways.is_dug_from(cave.terrain, @cave.terrain) }
  if not @cave.is_calm() { back_out(cave.terrain, edit elephants, turn) }
  prove are_safe(cave.terrain, elephants)
  prove every id in 0..elephant_count { leads_to_daylight(cave.terrain, elephants[id].spot) } by {
    if @cave.is_calm() { no_move_shuts_in(self, move, cave.terrain, id) }
    ways.daylight_is_open(cave.terrain, elephants[id].spot)
  }

  Game {
    cave,
    elephants,
    head_start_left,
    turn,
    lesson_rounds: @lesson_rounds,
    ochre_fed: @ochre_fed + (if @mover() == :ochre { @mouthful(move) } else { 0 }),
    slate_fed: @slate_fed + (if @mover() == :slate { @mouthful(move) } else { 0 }),
  }
}

// Sends home each elephant that rubble would bury or shut in, and no others.
fn back_out(terrain: Terrain, edit elephants: Elephants, turn: Int) {
  claim every id in 0..elephant_count {
    elephants[id]
      == if leads_to_daylight(terrain, old elephants[id].spot) {
        old elephants[id]
      } else {
        Elephant { spot: home(id), rests_until: turn + 4 }
      }
  }

  way_in = routes.steps_from_outside(terrain)
  for id in 0..elephant_count {
    spot = elephants[id].spot
    if terrain[spot] == :rubble or way_in[spot] is none {
      elephants[id] = Elephant {
        spot: home(id),
        rests_until: turn + rounds_of_rest * turns_per_round,
      }
    }
  }
}

// This is only a step in other proofs. Rubble can shut an elephant in, but no walk or dig does.
pub proof fn no_move_shuts_in(game: Game, move: Move, opened: Terrain, id: ElephantId) {
  require game.allows(move) and ways.is_dug_from(opened, game.cave.terrain)
  claim leads_to_daylight(opened, game.left_by(move, id).spot)

  if move is :walk(walker, goal) and walker == id {
    start = game.elephants[id].spot
    ways.walking_keeps_daylight(stride, game.cave.terrain, start, game.taken(), goal)
  }

  ways.digging_keeps_daylight(game.cave.terrain, opened, game.left_by(move, id).spot)
}
