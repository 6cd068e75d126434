// Helpers that play random games.
import random { Rng }
import ./game { Game, HeadStart, Move }
import ./maps { Site }
import ./night { Turn }

// Each cave by turns, with no head start.
pub fn start_even(seed: Int) -> Game { maps.start(Site.all[seed % 4], seed) }

// Each cave with each head start, by turns.
pub fn start_ahead(seed: Int) -> Game {
  maps.start(Site.all[seed % 4], seed, head_start: HeadStart(3 + seed % 3 * 3))
}

pub fn any_move(game: Game, edit rng: Rng) -> Move {
  rng.choice(game.moves()) else panic("there's always a move")
}

// Digging whenever it's possible brings down far more roof than careful play does.
pub fn reckless_move(game: Game, edit rng: Rng) -> Move {
  moves = game.moves()
  digs = moves.filter(move => move is :dig(_, _))
  rng.choice(digs) else rng.choice(moves) else panic("there's always a move")
}

// Every turn until the night ends.
pub fn play_out(take game: Game, choose: fn(Game) -> Move) -> List<Turn> {
  var turns = List<Turn>()
  while not game.is_over() {
    move = choose(game)
    after = game.after(move) else panic("a listed move is allowed")
    turns.push(Turn { before: game, move, after })
    game = after
  }

  turns
}

pub fn play_recklessly(game: Game, seed: Int) -> List<Turn> {
  var rng = random.new(seed)
  play_out(game, now => reckless_move(now, edit rng))
}
