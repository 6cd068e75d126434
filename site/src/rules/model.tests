// Plays random games beside a slow, plain model of the rules, which works everything out afresh on
// each turn and shares no logic with the game.
import random { Rng }
import ./forecast { Forecast }
import ./game { Game, HeadStart, Move }
import ./grid { Spot }
import ./ground { Ground }
import ./herds { ElephantId }
import ./lessons { Lesson }
import ./maps { Site }
import ./random_play { reckless_move, start_ahead }

pub type Model {
  pub readonly ground: List<Ground>,
  // For each cracked tile, the turn on which it falls.
  due: Map<Int, Int> = Map(),
  places: List<Int>,
  wakes: List<Int> = [0, 0, 0, 0, 0, 0],
  fed: List<Int> = [0, 0],
  // Round 1 begins with turn 0, so a head start's turns are below that.
  turn: Int = 0,
  // These differ in a lesson.
  turns_in_all: Int = 48,
  sleepers: List<Int> = [],
  may_slate_wait: Bool = false,
}

const tiles: List<Int> = List.filled_by(154, tile => tile)
const homes = [144, 143, 142, 149, 150, 151]

fn beside(tile: Int) -> List<Int> {
  [tile - 14, tile - 1, tile + 1, tile + 14].filter(other => 0 <= other < 154)
}

fn Model.supports(self) -> List<Int> {
  rocks = tiles.filter(tile => @ground[tile] == :bedrock or @ground[tile].salt > 0)
  tiles.map(tile => {
    if @ground[tile] is :outside | :rubble { return -1 }
    rocks.min_by(rock => {
      (across, down) = (rock % 14 - tile % 14, rock / 14 - tile / 14)
      (across * across + down * down, rock / 14, (rock % 14 * 2 - 13).abs())
    }) else -1
  })
}

// The floor within some steps of `from`, and `from` itself.
fn Model.spread(self, take from: List<Int>, steps: Int, avoid: [Int]) -> List<Int> {
  for _ in 0..steps {
    before = from.size
    for tile in from.flat_map(beside) {
      if @ground[tile] == :floor and not avoid.has(tile) and not from.has(tile) { from.push(tile) }
    }

    if from.size == before { break }
  }

  from
}

// The hillside, and all the floor that leads to it.
fn Model.daylit(self) -> List<Int> { @spread(tiles[140..], 154, []) }

fn herd_to_move(turn: Int) -> Int {
  if turn < 0 { 0 } else { turn % 2 }
}

fn Model.moves(self) -> List<Move> {
  var moves = List<Move>()
  for id in 0..6 {
    if id / 3 != herd_to_move(@turn) or @wakes[id] > max(@turn, 0) or @sleepers.has(id) { continue }
    for tile in beside(@places[id]) {
      if @ground[tile].salt > 0 or @ground[tile] == :rubble { moves.push(:dig(id, tile)) }
    }

    for tile in @spread([@places[id]], 4, @places)[1..] { moves.push(:walk(id, tile)) }
  }

  if moves.is_empty() or (@may_slate_wait and @turn % 2 == 1) { moves.push(:wait) }
  moves
}

pub fn Model.play(edit self, move: Move) {
  if move is :walk(id, tile) { @places[id] = tile }
  if move is :dig(_, tile) {
    @fed[herd_to_move(@turn)] += @ground[tile].salt
    @ground[tile] = :floor
  }

  @turn += 1
  for tile in tiles {
    if @due.get(tile) == @turn {
      @ground[tile] = :rubble
      _ = @due.swap_remove(tile)
    }
  }

  safe = @daylit()
  for id in 0..6 {
    if not safe.has(@places[id]) {
      @places[id] = homes[id]
      @wakes[id] = @turn + 4
    }
  }

  // A new crack falls as soon as each herd has had a move.
  var falls_on = @turn, movers = Set<Int>()
  while movers.size < 2 {
    movers.add(herd_to_move(falls_on))
    falls_on += 1
  }

  supports = @supports()
  for tile, rock in supports {
    if rock < 0 or @due.has(tile) { continue }
    if supports.count(other => other == rock) > @ground[rock].strength { @due[tile] = falls_on }
  }
}

// A model of a game that has just begun.
pub fn model_of(game: Game) -> Model {
  Model {
    ground: game.cave.terrain,
    places: game.elephants.map(elephant => Int(elephant.spot)),
    turn: -game.head_start_left,
  }
}

pub fn model_of_lesson(lesson: Lesson) -> Model {
  Model {
    ..model_of(lesson.start()),
    turns_in_all: if lesson.number() == 1 { 6 } else { 8 },
    sleepers: if lesson.number() == 7 { [1, 2, 4, 5] } else { [1, 2, 3, 4, 5] },
    may_slate_wait: true,
  }
}

fn expect_same(game: Game, model: Model) {
  expect game.cave.terrain == model.ground
  expect tiles.all(tile => game.cave.is_warned(tile) == model.due.has(tile))
  expect game.elephants.map(elephant => Int(elephant.spot)) == model.places
  expect [game.fed(:ochre), game.fed(:slate)] == model.fed
}

test "whole games agree with the model, move for move" {
  set_time_limit(120s)
  var games_with_rubble = 0, retreats = 0
  for seed in 0..16 {
    var rng = random.new(seed)
    var game = maps.start(Site.all[seed % 4], seed)
    var model = model_of(game)
    while not game.is_over() {
      (moves, expected) = (game.moves(), model.moves())
      expect moves.size == expected.size and expected.all(move => moves.has(move))
      expect moves.all(move => game.allows(move))

      move = reckless_move(game, edit rng)
      game = game.after(move) else panic("a listed move is allowed")
      model.play(move)
      expect_same(game, model)
    }

    if model.ground.has(:rubble) { games_with_rubble += 1 }
    retreats += model.wakes.count(turn => turn > 0)
  }

  expect games_with_rubble == 16 and retreats >= 16
}

test "so do games with a head start, in which Ochre has just that many more turns than Slate's 24" {
  set_time_limit(120s)
  var early_cracks = 0, dawns = 0
  for seed in 0..12 {
    var rng = random.new(seed)
    var game = start_ahead(seed), turns = [0, 0]
    var model = model_of(game)
    while not game.is_over() {
      expect Set.of(game.moves()) == Set.of(model.moves())
      if model.turn < 0 and not model.due.is_empty() { early_cracks += 1 }
      turns[Int(game.mover())] += 1
      move = reckless_move(game, edit rng)
      game = game.after(move) else panic("a listed move is allowed")
      model.play(move)
      expect_same(game, model)
      expect tiles.all(
        tile => (game.cave.warnings[tile] == :sagging) == (model.due.get(tile) == model.turn + 1)
      )
    }

    if game.cave.salt_left() > 0 {
      expect turns == [27 + seed % 3 * 3, 24]
      dawns += 1
    }
  }

  expect early_cracks >= 20 and dawns >= 10
}

// How things end if both herds stand still after `move`, until the roof is quiet or the night ends.
pub fn Model.left_alone_after(self, move: Move) -> Model {
  var model = self
  model.play(move)
  while not model.due.is_empty()
      and model.turn < @turns_in_all
      and model.ground.any(it => it.salt > 0) {
    model.play(:wait)
  }

  model
}

// The blocks that an elephant could walk up to.
fn Model.larder(self) -> List<Int> {
  daylit = @daylit()
  tiles.filter(tile => @ground[tile].salt > 0 and beside(tile).any(it => daylit.has(it)))
}

// The elephants that would back out, and whose herd would then still get a turn, if everyone stood
// still after `move`.
pub fn Model.in_danger_after(self, move: Move) -> List<ElephantId> {
  end = @left_alone_after(move)
  turns_in_the_night = if end.ground.any(it => it.salt > 0) { @turns_in_all } else { end.turn }
  herds.everyone.filter(id => {
    backs_out_at = end.wakes[id] - 4
    backs_out_at > max(@turn, 0)
      and any turn in backs_out_at..turns_in_the_night { turn % 2 == id / 3 }
  })
}

// Those that are in danger with a dig, and aren't without it.
pub fn Model.endangered_by(self, block: Spot) -> List<ElephantId> {
  anyway = @in_danger_after(:wait)
  @in_danger_after(:dig(0, block)).filter(id => not anyway.has(id))
}

fn ints(spots: [Spot]) -> List<Int> { spots.map(spot => Int(spot)) }

// A dig is to blame for what goes wrong if it's made, and doesn't in `spared`, where it isn't.
fn expect_blame(seen: Forecast, model: Model, spared: Model) {
  dug = model.left_alone_after(:dig(0, seen.block))
  expect seen.salt == dug.fed.sum() - model.fed.sum()

  buried = tiles.filter(tile => {
    was_cleared = tile == seen.block and model.ground[tile] == :rubble
    dug.ground[tile] == :rubble and (spared.ground[tile] != :rubble or was_cleared)
  })

  expect ints(seen.buried) == buried

  (open, left_open) = (spared.daylit(), dug.daylit())
  closed = tiles.filter(tile => open.has(tile) and not left_open.has(tile))
  expect seen.tiles_closed == closed.size
  expect ints(seen.cut_off) == closed.filter(tile => not buried.has(tile))

  (larder, left_in_larder) = (spared.larder(), dug.larder())
  lost = tiles.filter(tile => {
    is_crushed = spared.ground[tile].salt > 0 and dug.ground[tile] == :rubble
    tile != seen.block and (is_crushed or (larder.has(tile) and not left_in_larder.has(tile)))
  })

  expect ints(seen.blocks_lost) == lost
  expect seen.salt_lost == lost.sum(tile => model.ground[tile].salt)

  expect seen.caught == model.endangered_by(seen.block)
}

// The scales list each pillar that carries more at the end of the turn than it would have.
fn expect_strains(seen: Forecast, model: Model) {
  var spared = model, dug = model
  spared.play(:wait)
  dug.play(:dig(0, seen.block))
  (before, after) = (spared.supports(), dug.supports())
  strains = tiles.filter(tile => dug.ground[tile].salt > 0).filter_map(pillar => {
    loads = (before.count(rock => rock == pillar), after.count(rock => rock == pillar))
    if loads.1 > loads.0 { (pillar, loads) } else { none }
  })

  expect seen.strains.map(it => (Int(it.pillar), (it.before, it.after))) == strains
  expect seen.shifts.map(((tile, rock)) => (Int(tile), Int(rock)))
    == tiles
      .filter(tile => after[tile] >= 0 and after[tile] != before[tile])
      .map(tile => (tile, after[tile]))
}

test "the scales and the alarms foretell what the model then does" {
  set_time_limit(120s)

  // These count the digs that close passage while an elephant, or some salt, is doomed anyway.
  var beside_doomed_elephants = 0, beside_doomed_salt = 0
  for seed in 0..24 {
    var rng = random.new(seed)
    var game = maps.start(Site.all[seed % 4], seed)
    var model = model_of(game)
    while not game.is_over() {
      spared = model.left_alone_after(:wait)
      doomed = model.in_danger_after(:wait)
      expect forecast.in_danger(game) == doomed
      for move in game.moves() {
        :dig(_, block) = move else continue
        seen = forecast.weigh(game, block) else panic("a block that can be dug can be weighed")
        expect_blame(seen, model, spared)
        expect_strains(seen, model)
        if seen.tiles_closed == 0 { continue }
        if not doomed.is_empty() { beside_doomed_elephants += 1 }
        if spared.ground.sum(it => it.salt) < game.cave.salt_left() { beside_doomed_salt += 1 }
      }

      move = reckless_move(game, edit rng)
      game = game.after(move) else panic("a listed move is allowed")
      model.play(move)
    }
  }

  expect beside_doomed_elephants >= 30 and beside_doomed_salt >= 30
}

test "so they do in a head start, where cracks from several moves fall together" {
  set_time_limit(120s)
  var second_cracks = 0
  for seed in 0..48 {
    var rng = random.new(seed)
    var game = start_ahead(seed)
    var model = model_of(game)
    while model.turn < 2 {
      spared = model.left_alone_after(:wait)
      expect forecast.in_danger(game) == model.in_danger_after(:wait)
      expect forecast.will_amber_fall(game) == game.cave.warnings.has(:cracked)
      daylit = spared.daylit()
      expect ints(forecast.unsafe_floor(game))
        == tiles.filter(tile => model.ground[tile] == :floor and not daylit.has(tile))
      for move in game.moves() {
        if move is :dig(_, block) and forecast.weigh(game, block) is some(seen) {
          expect_blame(seen, model, spared)
          expect_strains(seen, model)
          if model.turn < 0 and not model.due.is_empty() and not seen.cracks().is_empty() {
            second_cracks += 1
          }
        }
      }

      move = reckless_move(game, edit rng)
      game = game.after(move) else panic("a listed move is allowed")
      model.play(move)
    }
  }

  expect second_cracks >= 100
}

test "a lesson's moves, roof, scales and alarms agree with the model too" {
  set_time_limit(120s)
  var retreats = 0
  for seed in 0..140 {
    var rng = random.new(seed)
    lesson = Lesson.all[seed % 7]
    var game = lesson.start(), model = model_of_lesson(lesson)
    while not game.is_over() {
      expect Set.of(game.moves()) == Set.of(model.moves())
      expect forecast.in_danger(game) == model.in_danger_after(:wait)
      for move in game.moves() {
        if move is :dig(_, block) and forecast.weigh(game, block) is some(seen) {
          expect_blame(seen, model, model.left_alone_after(:wait))
        }
      }

      any_move = rng.choice(game.moves()) else panic("there's always a move")
      move = if rng.below(3) == 0 { any_move } else { reckless_move(game, edit rng) }
      game = game.after(move) else panic("a listed move is allowed")
      model.play(move)
      expect_same(game, model)
    }

    expect model.turn == model.turns_in_all or game.cave.salt_left() == 0
    retreats += model.wakes.count(turn => turn > 0)
  }

  expect retreats >= 30
}
