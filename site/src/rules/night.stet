// A game from its start. Only the moves are saved, and every position is worked out from them, so
// nothing that's saved can break the rules.
import json { Json }
import ./game { Game, Move }
import ./grid { Spot, all_spots }
import ./herds { ElephantId, Herd }
import ./maps { Site }
import ./opponent { Level }

// `computer` plays the slate herd. If it's none, two people share the screen.
pub data Setup is Json { site: Site = :kitum, seed: u32 = 0, computer: Level? = :calf }

pub data Record is Json { setup: Setup = Setup {}, moves: List<Move> = [] }

pub data Turn { before: Game, move: Move, after: Game }

// The tiles that turned to rubble.
pub fn Turn.fallen(self) -> List<Spot> {
  all_spots.filter(tile => @before.cave.warnings[tile] == :sagging)
}

// The pillars that cracked.
pub fn Turn.cracked(self) -> List<Spot> {
  cave = @after.cave
  all_spots.filter(tile => cave.warnings[tile] == :cracked and cave.terrain[tile].is_pillar())
}

// The elephants that backed out.
pub fn Turn.retreated(self) -> List<ElephantId> {
  herds.everyone.filter(id => @after.elephants[id].rests_until > @before.elephants[id].rests_until)
}

pub data Night { setup: Setup, turns: List<Turn>, game: Game }

// A record that has been tampered with is followed up to its first illegal move.
pub fn replay(record: Record) -> Night {
  claim result.setup == record.setup and result.turns.size <= record.moves.size

  // Each turn is the next saved move, played by the rules from where the last one left off.
  claim every i, turn in result.turns {
    turn.move == record.moves[i]
      and turn.before.after(turn.move) == turn.after
      and turn.after == (result.turns.get(i + 1)?.before else result.game)
  }

  // It stops only at a move that isn't allowed.
  claim if record.moves.get(result.turns.size) is some(move) { not result.game.allows(move) }

  var game = maps.start(record.setup.site, record.setup.seed)
  var turns = List<Turn>()
  for move in record.moves {
    after = game.after(move) else break
    turns.push(Turn { before: game, move, after })
    game = after
  }

  Night { setup: record.setup, turns, game }
}

pub fn Night.record(self) -> Record {
  Record { setup: @setup, moves: @turns.map(turn => turn.move) }
}

pub fn Setup.is_played_by_hand(self, herd: Herd) -> Bool { herd == :ochre or @computer is none }

// Whether the game is waiting for a person. A herd that can only wait does so by itself.
pub fn Night.needs_a_person(self) -> Bool {
  not @game.is_over() and @setup.is_played_by_hand(@game.mover()) and not @game.allows(:wait)
}

// The move that the page makes when it doesn't need a person.
pub fn Night.automatic_move(self) -> Move? {
  // The page never chooses for a person.
  claim if @needs_a_person() { result is none }

  // The slate herd is played at the level that was chosen.
  claim if @setup.computer is some(level) and @game.mover() == :slate and not @game.allows(:wait) {
    result == opponent.choose(@game, level)?.move
  }

  if @game.allows(:wait) { return :wait }
  if @setup.is_played_by_hand(@game.mover()) { return none }
  opponent.choose(@game, try @setup.computer)?.move
}

// The game as it was before the last move that a person chose, or none if they've made none.
pub fn Night.undone(self) -> Record? {
  last_choice = try @turns.find_last_where(turn => {
    @setup.is_played_by_hand(turn.before.mover()) and turn.move != :wait
  })

  Record { setup: @setup, moves: @turns[..last_choice].map(turn => turn.move) }
}
