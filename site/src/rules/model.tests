// Plays random games beside a slow, plain model of the rules, which works everything out afresh on
// each turn and shares no logic with the game.
import random
import ./game { Game, Move }
import ./ground { Ground }
import ./maps { Site }

type Model {
  ground: List<Ground>,
  // For each cracked tile, the turn on which it falls.
  due: Map<Int, Int> = Map(),
  places: List<Int>,
  wakes: List<Int> = [0, 0, 0, 0, 0, 0],
  fed: List<Int> = [0, 0],
  turn: Int = 0,
}

const tiles: List<Int> = List.filled_by(154, tile => tile)
const homes = [144, 143, 142, 149, 150, 151]

fn beside(tile: Int) -> List<Int> {
  [tile - 14, tile - 1, tile + 1, tile + 14].filter(other => 0 <= other < 154)
}

fn Model.supports(self) -> List<Int> {
  rocks = tiles.filter(tile => @ground[tile] == :bedrock or @ground[tile].salt > 0)
  tiles.map(tile => {
    if @ground[tile] is :outside | :rubble { return -1 }
    rocks.min_by(rock => {
      (across, down) = (rock % 14 - tile % 14, rock / 14 - tile / 14)
      (across * across + down * down, rock / 14, (rock % 14 * 2 - 13).abs())
    }) else -1
  })
}

// The floor within some steps of `from`, and `from` itself.
fn Model.spread(self, take from: List<Int>, steps: Int, avoid: [Int]) -> List<Int> {
  for _ in 0..steps {
    before = from.size
    for tile in from.flat_map(beside) {
      if @ground[tile] == :floor and not avoid.has(tile) and not from.has(tile) { from.push(tile) }
    }

    if from.size == before { break }
  }

  from
}

fn Model.moves(self) -> List<Move> {
  var moves = List<Move>()
  for id in 0..6 {
    if id / 3 != @turn % 2 or @wakes[id] > @turn { continue }
    for tile in beside(@places[id]) {
      if @ground[tile].salt > 0 or @ground[tile] == :rubble { moves.push(:dig(id, tile)) }
    }

    for tile in @spread([@places[id]], 4, @places)[1..] { moves.push(:walk(id, tile)) }
  }

  if moves.is_empty() { [Move.wait] } else { moves }
}

fn Model.play(edit self, move: Move) {
  if move is :walk(id, tile) { @places[id] = tile }
  if move is :dig(_, tile) {
    @fed[@turn % 2] += @ground[tile].salt
    @ground[tile] = :floor
  }

  @turn += 1
  for tile in tiles {
    if @due.get(tile) == @turn {
      @ground[tile] = :rubble
      _ = @due.swap_remove(tile)
    }
  }

  safe = @spread(tiles[140..], 154, [])
  for id in 0..6 {
    if not safe.has(@places[id]) {
      @places[id] = homes[id]
      @wakes[id] = @turn + 4
    }
  }

  supports = @supports()
  for tile, rock in supports {
    if rock < 0 or @due.has(tile) { continue }
    if supports.count(other => other == rock) > @ground[rock].strength { @due[tile] = @turn + 2 }
  }
}

fn expect_same(game: Game, model: Model) {
  expect game.cave.terrain == model.ground
  expect tiles.all(tile => game.cave.is_warned(tile) == model.due.has(tile))
  expect game.elephants.map(elephant => Int(elephant.spot)) == model.places
  expect [game.fed(:ochre), game.fed(:slate)] == model.fed
}

test "whole games agree with the model, move for move" {
  set_time_limit(120s)
  var games_with_rubble = 0, retreats = 0
  for seed in 0..16 {
    var rng = random.new(seed)
    var game = maps.start(Site.all[seed % 4], seed)
    var model = Model {
      ground: game.cave.terrain,
      places: game.elephants.map(elephant => Int(elephant.spot)),
    }

    while not game.is_over() {
      (moves, expected) = (game.moves(), model.moves())
      expect moves.size == expected.size and expected.all(move => moves.has(move))
      expect moves.all(move => game.allows(move))

      // Digging whenever it's possible brings down far more roof than careful play does.
      digs = moves.filter(move => move is :dig(_, _))
      move = rng.choice(digs) else rng.choice(moves) else panic("there's always a move")
      game = game.after(move) else panic("a listed move is allowed")
      model.play(move)
      expect_same(game, model)
    }

    if model.ground.has(:rubble) { games_with_rubble += 1 }
    retreats += model.wakes.count(turn => turn > 0)
  }

  expect games_with_rubble == 16 and retreats >= 16
}
