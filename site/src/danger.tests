// Holds every sign of danger to what the slow model does, as random games come to their end.
import random { Rng }
import test_tabs
import ./player { alarms, open_page, red_dots }
import ./rules/agreement { Position, run_beside_model }
import ./rules/forecast
import ./rules/game { Game, HeadStart }
import ./rules/herds { ElephantId }
import ./rules/maps { Site }
import ./rules/random_play { play_out, reckless_move, start_ahead, start_even }
import ./rules/night { Record, Setup }
import ./rules/sketch { names }
import ./wording
import ./rules/grid

// The herds only walk about until `first_turn`, which leaves pillars to crack. These are the
// positions from then on.
fn ending(start: Game, first_turn: Int, edit rng: Rng) -> List<Position> {
  turns = play_out(start, game => {
    if game.turn >= first_turn { return reckless_move(game, edit rng) }
    rng.choice(game.moves().filter(move => move is :walk(_, _))) else panic("a herd is stuck")
  })

  run_beside_model(start, turns).positions.filter(it => it.game.turn >= first_turn)
}

fn named_in(words: Str) -> List<ElephantId> {
  herds.everyone.filter(id => words.contains(herds.name(id)))
}

fn expect_true_words(position: Position) {
  (game, model) = (position.game, position.model)
  notice = wording.notice(game) else ""
  expect named_in(notice) == model.in_danger_after(:wait)
  herd = if game.turn % 2 == 0 { "Ochre" } else { "Slate" }
  is_reassured = game.turn >= 46 and not game.cave.is_calm()
  expect notice.ends_with("No fall can cost {herd} anything now.") == is_reassured
  expect notice.contains("falls") == (model.left_alone_after(:wait).ground != model.ground)

  for move in game.moves() {
    if move is :dig(_, block) and forecast.weigh(game, block) is some(forecast) {
      costs = wording.costs(game, forecast).map(cost => cost.sentence).join(" ")
      expect named_in(costs) == model.endangered_by(block)
      is_too_late = game.turn is 44 | 45 and costs.contains("Rubble would")
      expect costs.ends_with("It would fall too late to cost {herd} anything.") == is_too_late
      if is_too_late {
        expect named_in(costs).all(id => herds.herd_of(id) != game.mover())
      }
    }

    if move is :walk(id, _) and not game.cave.is_calm() {
      expect wording.offer(game, move).contains("in danger") == model.in_danger_after(move).has(id)
    }
  }
}

// Whether an elephant stands under marked roof, and isn't in danger.
fn has_a_harmless_mark(position: Position) -> Bool {
  (game, in_danger) = (position.game, position.model.in_danger_after(:wait))
  herds.everyone.any(id => game.cave.is_warned(game.elephants[id].spot) and not in_danger.has(id))
}

test "in the last rounds, the notice, the offers and the scales name just who is in danger" {
  set_time_limit(120s)
  var harmless = 0, harmful = 0
  for seed in 0..40 {
    var rng = random.new(seed)
    for position in ending(start_even(seed), 40, edit rng) {
      expect_true_words(position)
      if has_a_harmless_mark(position) { harmless += 1 }
      if not position.model.in_danger_after(:wait).is_empty() { harmful += 1 }
    }
  }

  expect harmless >= 20 and harmful >= 20
}

// A cave whose salt has all turned to bedrock, except for that around one elephant.
fn nearly_bare(game: Game, edit rng: Rng) -> Game {
  middle = game.elephants[rng.below(6)].spot
  var terrain = game.cave.terrain
  for tile in grid.all_spots {
    steps =
      (grid.row(tile) - grid.row(middle)).abs() + (grid.column(tile) - grid.column(middle)).abs()
    if terrain[tile].is_pillar() and steps > 2 { terrain[tile] = :bedrock }
  }

  Game(terrain, game.elephants.map(it => it.spot), head_start: HeadStart(game.head_start_left))
    else panic("bedrock carries what salt did")
}

test "so they do when a fall will crush the last salt, and end the night early" {
  set_time_limit(120s)
  var harmless = 0
  for seed in 0..150 {
    var rng = random.new(seed)
    game = nearly_bare(start_even(seed), edit rng)
    for position in ending(game, 0, edit rng).filter(it => it.game.turn < 12) {
      expect_true_words(position)
      if has_a_harmless_mark(position) { harmless += 1 }
    }
  }

  expect harmless >= 20
}

test "so they do in a head start, with plenty of salt or hardly any" {
  set_time_limit(120s)
  var harmless = 0, harmful = 0
  for seed in 0..60 {
    var rng = random.new(seed)
    game = if seed < 12 { start_ahead(seed) } else { nearly_bare(start_ahead(seed), edit rng) }
    for position in ending(game, 0, edit rng).filter(it => it.game.is_in_head_start()) {
      expect_true_words(position)
      if has_a_harmless_mark(position) { harmless += 1 }
      if not position.model.in_danger_after(:wait).is_empty() { harmful += 1 }
    }
  }

  expect harmless >= 5 and harmful >= 20
}

test "in the last rounds, the alarms and the red dots show just who is in danger" with test_tabs {
  set_time_limit(120s)
  var harmless = 0, alarmed = 0, red = 0
  for seed in 0..6 {
    var rng = random.new(seed)
    setup = Setup { site: Site.all[seed % 4], seed: u32(seed), computer: none }
    for position in ending(maps.start(setup.site, seed), 42, edit rng) {
      (game, model) = (position.game, position.model)
      if game.cave.is_calm() { continue }
      tab = open_page(game: Record { setup, moves: position.moves }, frame_rate: 5)
      endangered = model.in_danger_after(:wait).map(id => game.elephants[id].spot)
      expect alarms(tab, names(game.elephants.map(it => it.spot))) == names(endangered)

      id = game.mover().members()[rng.below(3)]
      goals = game.moves_of(id).filter_map(move => if move is :walk(_, goal) { goal } else { none })
      unsafe = goals.filter(goal => model.in_danger_after(:walk(id, goal)).has(id))
      player.click(tab, grid.name(game.elephants[id].spot))
      expect red_dots(tab, names(goals)) == names(unsafe)

      red += unsafe.size
      alarmed += endangered.size
      if has_a_harmless_mark(position) { harmless += 1 }
      tab.close()
    }
  }

  expect harmless >= 3 and alarmed >= 3 and red >= 10
}
