// Tells what happened on each turn.
import ./rules/forecast
import ./rules/game { Game }
import ./rules/grid
import ./rules/herds { Herd }
import ./rules/night { Night, Turn }
import ./wording

pub data Entry { key turn: Int, herd: Herd, text: Text }

// The newest comes first.
pub fn entries(night: Night) -> List<Entry> {
  var told = List<Entry>()
  var last_reason: Text? = none
  for index, turn in night.turns {
    herd = turn.before.mover()
    reason = if night.kind.is_played_by_hand(herd) { none } else { passed_up(turn) }

    // A block can be passed up for many turns in a row, and once is enough to say so.
    news = if reason == last_reason { none } else { reason }
    if reason is not none { last_reason = reason }
    sentences = [some(deed(turn)), news, collapse(turn), retreat(turn), cracking(turn)]
    told.push(Entry { turn: index, herd, text: sentences.filter_map(it => it).join(" ") })
  }

  told.reversed()
}

fn deed(turn: Turn) -> Text {
  salt = turn.before.mouthful(turn.move)
  match turn.move {
    :walk(id, goal) => "{herds.name(id)} walks to {grid.name(goal)}."
    :dig(id, block) if salt == 0 => "{herds.name(id)} clears {grid.name(block)}."
    :dig(id, block) => "{herds.name(id)} eats {salt} salt at {grid.name(block)}."
    :wait if turn.before.is_stuck() => "{turn.before.mover().label} has to wait."
    :wait => "{turn.before.mover().label} waits."
  }
}

// The richest mouthful that the herd could have had instead, of those that would crack a pillar.
fn passed_up(turn: Turn) -> Text? {
  game = turn.before
  richer = game.moves().filter_map(move => {
    :dig(_, block) = move else return none
    if game.mouthful(move) > game.mouthful(turn.move) { forecast.weigh(game, block) } else { none }
  })

  best = try richer.filter(it => not it.cracks().is_empty()).max_by(it => it.salt)
  "The {best.salt} at {grid.name(best.block)} would have overloaded {wording.tiles(best.cracks())}."
}

fn collapse(turn: Turn) -> Text? {
  count = turn.fallen().size
  if count == 0 { none } else { "Rubble falls on {count.with_noun("tile", "tiles")}." }
}

fn retreat(turn: Turn) -> Text? {
  ids = turn.retreated()
  if ids.is_empty() { return none }
  "{wording.elephants(ids)} {if ids.size == 1 { "backs" } else { "back" }} out."
}

fn cracking(turn: Turn) -> Text? {
  pillars = turn.cracked()
  if pillars.is_empty() { return none }
  "{wording.tiles(pillars)} {if pillars.size == 1 { "cracks" } else { "crack" }}!"
}

pub fn verdict(game: Game) -> Text {
  winner = game.leader() else return "The herds are equally well fed"
  "The {winner.label} herd is better fed"
}

// How the game went for the person who led Ochre against the computer.
pub table outcome(winner: Herd?) -> Str {
  some(:ochre) => "You win."
  some(:slate) => "You lose."
  none         => "It's a draw."
}

pub fn summary(night: Night) -> Text {
  falls = night.turns.count(turn => not turn.fallen().is_empty())
  roof = if falls == 0 {
    "The roof held all night"
  } else if falls == 1 {
    "The roof fell once"
  } else {
    "The roof fell {falls} times"
  }

  "{roof}, and {night.game.cave.salt_left()} salt is left in the walls."
}
