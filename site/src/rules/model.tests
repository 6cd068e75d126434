// A slow, plain model of the rules, which works everything out afresh on each turn and shares no
// logic with the game. agreement.tests compares the two.
import ./game { Game, Move }
import ./grid { Spot }
import ./ground { Ground }
import ./herds { ElephantId }
import ./lessons { Lesson }

pub data Model {
  ground: List<Ground>,
  // For each cracked tile, the turn on which it falls.
  due: Map<Int, Int> = Map(),
  places: List<Int>,
  wakes: List<Int> = [0, 0, 0, 0, 0, 0],
  fed: List<Int> = [0, 0],
  // Round 1 begins with turn 0, so a head start's turns are below that.
  turn: Int = 0,
  // These differ in a lesson.
  turns_in_all: Int = 48,
  sleepers: List<Int> = [],
  may_slate_wait: Bool = false,
}

pub const tiles: List<Int> = List.filled_by(154, tile => tile)
const homes = [144, 143, 142, 149, 150, 151]

fn beside(tile: Int) -> List<Int> {
  [tile - 14, tile - 1, tile + 1, tile + 14].filter(other => 0 <= other < 154)
}

pub fn Model.supports(self) -> List<Int> {
  rocks = tiles.filter(tile => @ground[tile] == :bedrock or @ground[tile].salt > 0)
  tiles.map(tile => {
    if @ground[tile] is :outside | :rubble { return -1 }
    rocks.min_by(rock => {
      (across, down) = (rock % 14 - tile % 14, rock / 14 - tile / 14)
      (across * across + down * down, rock / 14, (rock % 14 * 2 - 13).abs())
    }) else -1
  })
}

// The floor within some steps of `from`, and `from` itself.
fn Model.spread(self, take from: List<Int>, steps: Int, avoid: [Int]) -> List<Int> {
  for _ in 0..steps {
    before = from.size
    for tile in from.flat_map(beside) {
      if @ground[tile] == :floor and not avoid.has(tile) and not from.has(tile) { from.push(tile) }
    }

    if from.size == before { break }
  }

  from
}

// The hillside, and all the floor that leads to it.
pub fn Model.daylit(self) -> List<Int> { @spread(tiles[140..], 154, []) }

fn herd_to_move(turn: Int) -> Int {
  if turn < 0 { 0 } else { turn % 2 }
}

pub fn Model.moves(self) -> List<Move> {
  var moves = List<Move>()
  for id in 0..6 {
    if id / 3 != herd_to_move(@turn) or @wakes[id] > max(@turn, 0) or @sleepers.has(id) { continue }
    for tile in beside(@places[id]) {
      if @ground[tile].salt > 0 or @ground[tile] == :rubble { moves.push(:dig(id, tile)) }
    }

    for tile in @spread([@places[id]], 4, @places)[1..] { moves.push(:walk(id, tile)) }
  }

  if moves.is_empty() or (@may_slate_wait and @turn % 2 == 1) { moves.push(:wait) }
  moves
}

pub fn Model.play(edit self, move: Move) {
  if move is :walk(id, tile) { @places[id] = tile }
  if move is :dig(_, tile) {
    @fed[herd_to_move(@turn)] += @ground[tile].salt
    @ground[tile] = :floor
  }

  @turn += 1
  for tile in tiles {
    if @due.get(tile) == @turn {
      @ground[tile] = :rubble
      _ = @due.swap_remove(tile)
    }
  }

  safe = @daylit()
  for id in 0..6 {
    if not safe.has(@places[id]) {
      @places[id] = homes[id]
      @wakes[id] = @turn + 4
    }
  }

  // A new crack falls as soon as each herd has had a move.
  var falls_on = @turn, movers = Set<Int>()
  while movers.size < 2 {
    movers.add(herd_to_move(falls_on))
    falls_on += 1
  }

  supports = @supports()
  for tile, rock in supports {
    if rock < 0 or @due.has(tile) { continue }
    if supports.count(other => other == rock) > @ground[rock].strength { @due[tile] = falls_on }
  }
}

// A model of a game that has just begun.
pub fn model_of(game: Game) -> Model {
  Model {
    ground: game.cave.terrain,
    places: game.elephants.map(elephant => Int(elephant.spot)),
    turn: -game.head_start_left,
  }
}

pub fn model_of_lesson(lesson: Lesson) -> Model {
  Model {
    ..model_of(lesson.start()),
    turns_in_all: if lesson.number() == 1 { 6 } else { 8 },
    sleepers: if lesson.number() == 7 { [1, 2, 4, 5] } else { [1, 2, 3, 4, 5] },
    may_slate_wait: true,
  }
}

// How things end if both herds stand still after `move`, until the roof is quiet or the night ends.
pub fn Model.left_alone_after(self, move: Move) -> Model {
  var model = self
  model.play(move)
  while not model.due.is_empty()
      and model.turn < @turns_in_all
      and model.ground.any(it => it.salt > 0) {
    model.play(:wait)
  }

  model
}

// The blocks that an elephant could walk up to.
pub fn Model.larder(self) -> List<Int> {
  daylit = @daylit()
  tiles.filter(tile => @ground[tile].salt > 0 and beside(tile).any(it => daylit.has(it)))
}

// It's asked of a model that has been left alone, so that no more salt will be crushed.
fn Model.turns_in_the_night(self) -> Int {
  if @ground.any(it => it.salt > 0) { @turns_in_all } else { @turn }
}

// The elephants that would back out, and whose herd would then still get a turn, if everyone stood
// still after `move`.
pub fn Model.in_danger_after(self, move: Move) -> List<ElephantId> {
  end = @left_alone_after(move)
  herds.everyone.filter(id => {
    backs_out_at = end.wakes[id] - 4
    backs_out_at > max(@turn, 0)
      and any turn in backs_out_at..end.turns_in_the_night() { turn % 2 == id / 3 }
  })
}

// Those that are in danger with a dig, and aren't without it.
pub fn Model.endangered_by(self, block: Spot) -> List<ElephantId> {
  anyway = @in_danger_after(:wait)
  @in_danger_after(:dig(0, block)).filter(id => not anyway.has(id))
}

// Whether any roof that's amber now would fall, if everyone stood still.
pub fn Model.will_amber_fall(self) -> Bool {
  end = @left_alone_after(:wait)
  @due.any((tile, falls_on) => falls_on > @turn + 1 and end.ground[tile] == :rubble)
}

// While roof is marked, the floor that would have no way to daylight at the last turn of the herd
// to move, if everyone stood still.
pub fn Model.unsafe_floor(self) -> List<Int> {
  if @due.is_empty() { return [] }
  turns_in_the_night = @left_alone_after(:wait).turns_in_the_night()
  var last_turn = @turn
  for turn in @turn..turns_in_the_night {
    if herd_to_move(turn) == herd_to_move(@turn) { last_turn = turn }
  }

  var model = self
  while model.turn < last_turn and not model.due.is_empty() { model.play(:wait) }
  daylit = model.daylit()
  tiles.filter(tile => @ground[tile] == :floor and not daylit.has(tile))
}
