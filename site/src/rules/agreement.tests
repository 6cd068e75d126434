// Plays random games beside the slow model, and expects the game and its forecasts to agree with
// it.
import random
import ./forecast { Forecast }
import ./game { Game, Move }
import ./grid { Spot }
import ./herds { Herd }
import ./lessons { Lesson }
import ./model { Model, model_of, model_of_lesson, tiles }
import ./night { Turn }
import ./random_play { any_move, play_out, play_recklessly, reckless_move, start_ahead, start_even }

// `moves` are those that led here.
pub data Position { game: Game, model: Model, moves: List<Move> }

// The position before each turn, and the one after the last.
pub data Run { positions: List<Position>, end: Position }

// Plays the turns in the model too, and expects it to allow the same moves and end up the same.
pub fn run_beside_model(start: Game, turns: [Turn], lesson: Lesson? = none) -> Run {
  model = lesson.map(model_of_lesson) else model_of(start)
  var now = Position { game: start, model, moves: [] }
  var positions = List<Position>()
  for turn in turns {
    expect_same_moves(now.game, now.model)
    positions.push(now)
    now.game = turn.after
    now.model.play(turn.move)
    now.moves.push(turn.move)
    expect_same_state(now.game, now.model)
  }

  Run { positions, end: now }
}

fn expect_same_moves(game: Game, model: Model) {
  (moves, expected) = (game.moves(), model.moves())
  expect moves.size == expected.size and Set.of(moves) == Set.of(expected)
  expect moves.all(move => game.allows(move))
}

fn expect_same_state(game: Game, model: Model) {
  expect game.cave.terrain == model.ground
  expect tiles.all(tile => game.cave.is_warned(tile) == model.due.has(tile))
  expect tiles.all(
    tile => (game.cave.warnings[tile] == :sagging) == (model.due.get(tile) == model.turn + 1)
  )
  expect game.elephants.map(elephant => Int(elephant.spot)) == model.places
  expect [game.fed(:ochre), game.fed(:slate)] == model.fed
}

fn Run.retreats(self) -> Int { @end.model.wakes.count(turn => turn > 0) }

fn Position.has_early_cracks(self) -> Bool { @model.turn < 0 and not @model.due.is_empty() }

test "whole games agree with the model, move for move" {
  set_time_limit(120s)
  var games_with_rubble = 0, retreats = 0
  for seed in 0..16 {
    start = start_even(seed)
    run = run_beside_model(start, play_recklessly(start, seed))
    if run.end.model.ground.has(:rubble) { games_with_rubble += 1 }
    retreats += run.retreats()
  }

  expect games_with_rubble == 16 and retreats >= 16
}

test "so do games with a head start, in which Ochre has just that many more turns than Slate's 24" {
  set_time_limit(120s)
  var early_cracks = 0, dawns = 0
  for seed in 0..12 {
    start = start_ahead(seed)
    run = run_beside_model(start, play_recklessly(start, seed))
    early_cracks += run.positions.count(it => it.has_early_cracks())
    if run.end.game.cave.salt_left() > 0 {
      turns = Herd.all.map(herd => run.positions.count(it => it.game.mover() == herd))
      expect turns == [27 + seed % 3 * 3, 24]
      dawns += 1
    }
  }

  expect early_cracks >= 20 and dawns >= 10
}

fn ints(spots: [Spot]) -> List<Int> { spots.map(spot => Int(spot)) }

// A dig is to blame for what goes wrong if it's made, and doesn't in `spared`, where it isn't.
fn expect_blame(seen: Forecast, model: Model, spared: Model) {
  dug = model.left_alone_after(:dig(0, seen.block))
  expect seen.salt == dug.fed.sum() - model.fed.sum()

  buried = tiles.filter(tile => {
    was_cleared = tile == seen.block and model.ground[tile] == :rubble
    dug.ground[tile] == :rubble and (spared.ground[tile] != :rubble or was_cleared)
  })

  expect ints(seen.buried) == buried

  (open, left_open) = (spared.daylit(), dug.daylit())
  closed = tiles.filter(tile => open.has(tile) and not left_open.has(tile))
  expect seen.tiles_closed == closed.size
  expect ints(seen.cut_off) == closed.filter(tile => not buried.has(tile))

  (larder, left_in_larder) = (spared.larder(), dug.larder())
  lost = tiles.filter(tile => {
    is_crushed = spared.ground[tile].salt > 0 and dug.ground[tile] == :rubble
    tile != seen.block and (is_crushed or (larder.has(tile) and not left_in_larder.has(tile)))
  })

  expect ints(seen.blocks_lost) == lost
  expect seen.salt_lost == lost.sum(tile => model.ground[tile].salt)

  expect seen.caught == model.endangered_by(seen.block)
}

// The scales list each pillar that carries more at the end of the turn than it would have.
fn expect_strains(seen: Forecast, model: Model) {
  var spared = model, dug = model
  spared.play(:wait)
  dug.play(:dig(0, seen.block))
  (before, after) = (spared.supports(), dug.supports())
  strains = tiles.filter(tile => dug.ground[tile].salt > 0).filter_map(pillar => {
    loads = (before.count(rock => rock == pillar), after.count(rock => rock == pillar))
    if loads.1 > loads.0 { (pillar, loads) } else { none }
  })

  expect seen.strains.map(it => (Int(it.pillar), (it.before, it.after))) == strains
  expect seen.shifts.map(((tile, rock)) => (Int(tile), Int(rock)))
    == tiles
      .filter(tile => after[tile] >= 0 and after[tile] != before[tile])
      .map(tile => (tile, after[tile]))
}

// Compares the alarms, and the scales for each dig on offer. It returns those digs' forecasts.
fn expect_foretold(position: Position) -> List<Forecast> {
  (game, model) = (position.game, position.model)
  expect forecast.in_danger(game) == model.in_danger_after(:wait)
  expect forecast.will_amber_fall(game) == model.will_amber_fall()
  expect ints(forecast.unsafe_floor(game)) == model.unsafe_floor()

  spared = model.left_alone_after(:wait)
  game.moves().filter_map(move => {
    :dig(_, block) = move else return none
    seen = forecast.weigh(game, block) else panic("a block that can be dug can be weighed")
    expect_blame(seen, model, spared)
    expect_strains(seen, model)
    seen
  })
}

test "the scales and the alarms foretell what the model then does" {
  set_time_limit(120s)

  // These count the digs that close passage while an elephant, or some salt, is doomed anyway.
  var beside_doomed_elephants = 0, beside_doomed_salt = 0
  for seed in 0..24 {
    start = start_even(seed)
    for position in run_beside_model(start, play_recklessly(start, seed)).positions {
      closing = expect_foretold(position).count(seen => seen.tiles_closed > 0)
      model = position.model
      if not model.in_danger_after(:wait).is_empty() { beside_doomed_elephants += closing }
      salt_spared = model.left_alone_after(:wait).ground.sum(it => it.salt)
      if salt_spared < position.game.cave.salt_left() { beside_doomed_salt += closing }
    }
  }

  expect beside_doomed_elephants >= 30 and beside_doomed_salt >= 30
}

test "so they do in a head start, where cracks from several moves fall together" {
  set_time_limit(120s)
  var second_cracks = 0
  for seed in 0..48 {
    start = start_ahead(seed)
    until_round_2 = play_recklessly(start, seed).filter(turn => turn.before.round() == 1)
    for position in run_beside_model(start, until_round_2).positions {
      cracking = expect_foretold(position).count(seen => not seen.cracks().is_empty())
      if position.has_early_cracks() { second_cracks += cracking }

      // This early, there's time for everything to fall.
      (game, model) = (position.game, position.model)
      expect forecast.will_amber_fall(game) == game.cave.warnings.has(:cracked)
      daylit = model.left_alone_after(:wait).daylit()
      expect ints(forecast.unsafe_floor(game))
        == tiles.filter(tile => model.ground[tile] == :floor and not daylit.has(tile))
    }
  }

  expect second_cracks >= 100
}

test "a lesson's moves, roof, scales and alarms agree with the model too" {
  set_time_limit(120s)
  var retreats = 0
  for seed in 0..140 {
    var rng = random.new(seed)
    lesson = Lesson.all[seed % 7]
    turns = play_out(lesson.start(), game => {
      stray = any_move(game, edit rng)
      if rng.below(3) == 0 { stray } else { reckless_move(game, edit rng) }
    })

    run = run_beside_model(lesson.start(), turns, lesson: lesson)
    for position in run.positions { _ = expect_foretold(position) }
    expect run.end.model.turn == run.end.model.turns_in_all or run.end.game.cave.salt_left() == 0
    retreats += run.retreats()
  }

  expect retreats >= 30
}
