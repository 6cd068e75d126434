// A game from its start. Only the moves are saved, and every position is worked out from them, so
// nothing that's saved can break the rules.
import json { Json }
import ./game { Game, HeadStart, Move }
import ./grid { Spot, all_spots }
import ./herds { ElephantId, Herd }
import ./lessons { Lesson }
import ./maps { Site }
import ./opponent { Level }
import ./tembo

// `computer` plays the slate herd. If it's none, two people share the screen.
pub data Setup is Json {
  site: Site = :kitum,
  seed: u32 = 0,
  computer: Level? = :calf,
  head_start: HeadStart = 0,
}

pub data Record is Json { setup: Setup = Setup {}, moves: List<Move> = [] }

pub data Turn { before: Game, move: Move, after: Game }

// The tiles that turned to rubble.
pub fn Turn.fallen(self) -> List<Spot> {
  all_spots.filter(tile => @before.cave.warnings[tile] == :sagging)
}

// The pillars that cracked. In a head start, those that cracked earlier are amber too.
pub fn Turn.cracked(self) -> List<Spot> {
  (was, cave) = (@before.cave, @after.cave)
  all_spots.filter(
    tile => not was.is_warned(tile) and cave.is_warned(tile) and cave.terrain[tile].is_pillar()
  )
}

// The elephants that backed out.
pub fn Turn.retreated(self) -> List<ElephantId> {
  herds.everyone.filter(id => @after.elephants[id].rests_until > @before.elephants[id].rests_until)
}

pub type Kind = game(Setup) | lesson(Lesson)

pub fn Kind.start(self) -> Game {
  match self {
    :game(setup) => maps.start(setup.site, setup.seed, head_start: setup.head_start)
    :lesson(lesson) => lesson.start()
  }
}

// In a lesson, Slate can make no move but Tembo's.
pub fn Kind.admits(self, game: Game, move: Move) -> Bool {
  self is :game(_) or game.mover() == :ochre or move == tembo.choose(game)
}

pub fn Kind.is_played_by_hand(self, herd: Herd) -> Bool {
  herd == :ochre or (self is :game(setup) and setup.computer is none)
}

pub data Night { kind: Kind, turns: List<Turn>, game: Game }

// Moves that have been tampered with are followed up to the first illegal one.
pub fn Night.new(kind: Kind, moves: [Move]) -> Night {
  claim result.kind == kind and result.turns.size <= moves.size
  claim (result.turns.first()?.before else result.game) == kind.start()

  // Each turn is the next saved move, played by the rules from where the last one left off.
  claim every i, turn in result.turns {
    turn.move == moves[i]
      and kind.admits(turn.before, turn.move)
      and turn.before.after(turn.move) == turn.after
      and turn.after == (result.turns.get(i + 1)?.before else result.game)
  }

  // It stops only at a move that isn't allowed.
  claim if moves.get(result.turns.size) is some(move) {
    not result.game.allows(move) or not kind.admits(result.game, move)
  }

  // Ochre gets exactly the extra moves that were chosen, and none in a lesson. Then the herds take
  // turns from round 1, for 24 rounds in a game, unless the salt runs out.
  spec extra = if kind is :game(setup) { setup.head_start } else { 0 }
  claim every i, turn in result.turns {
    (turn.before.mover() == :ochre) == (i < extra or (i - extra) % 2 == 0)
  }

  claim result.game.head_start_left == max(extra - result.turns.size, 0)
  claim result.game.turn == max(result.turns.size - extra, 0)
  claim if kind is :game(_) and result.game.cave.salt_left() > 0 {
    result.game.is_over() == (result.turns.size == extra + 2 * 24)
  }

  var game = kind.start()
  var turns = List<Turn>()
  for move in moves {
    invariant if kind is :game(_) { game.lesson_rounds is none }

    if not kind.admits(game, move) { break }
    after = game.after(move) else break
    turns.push(Turn { before: game, move, after })
    game = after
  }

  Night { kind, turns, game }
}

pub fn replay(record: Record) -> Night { Night(:game(record.setup), record.moves) }

pub fn Night.moves(self) -> List<Move> { @turns.map(turn => turn.move) }

pub fn Night.moves_before(self, round: Int) -> List<Move> {
  @turns.filter(turn => turn.before.round() < round).map(turn => turn.move)
}

// Whether the game is waiting for a person. A herd that can only wait does so by itself.
pub fn Night.needs_a_person(self) -> Bool {
  not @game.is_over() and @kind.is_played_by_hand(@game.mover()) and not @game.allows(:wait)
}

// The move that the page makes when it doesn't need a person.
pub fn Night.automatic_move(self) -> Move? {
  // The page never chooses for a person.
  claim if @needs_a_person() { result is none }

  // The slate herd is played at the level that was chosen.
  claim if @kind is :game(setup) and setup.computer is some(level) {
    if @game.mover() == :slate and not @game.allows(:wait) {
      result == opponent.choose(@game, level)?.move
    }
  }

  if @game.is_over() or @needs_a_person() { return none }
  match @kind {
    :lesson(_) if @game.mover() == :slate => tembo.choose(@game)
    :game(setup) if not @game.allows(:wait) => opponent.choose(@game, try setup.computer)?.move
    else => :wait
  }
}

// The moves before the last that a person chose, or none if they've made none.
pub fn Night.undone(self) -> List<Move>? {
  last_choice = try @turns.find_last_where(turn => {
    @kind.is_played_by_hand(turn.before.mover()) and turn.move != :wait
  })

  @turns[..last_choice].map(turn => turn.move)
}
