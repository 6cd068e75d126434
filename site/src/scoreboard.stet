// How well fed each herd is, and how much of the night is left.
import ./rules/herds { Herd }
import ./session
import ./wording

pub view Scoreboard() {
  <section class="scores" aria-label="Score">
    <Tally herd={:ochre}/>
    <div class="clock" class.early={session.game.is_in_head_start()}>
      <div class="sky" aria-hidden="true">
        <i style.rotate="{session.game.turn * 140 / session.game.last_turn() - 70}deg"></i>
      </div>
      <span id="round">{wording.clock(session.game)}</span>
    </div>
    <Tally herd={:slate}/>
  </section>
}

view Tally(herd: Herd) {
  live is_moving = session.game.mover() == herd and not session.game.is_over()
  live player = match session.night.kind {
    :game(setup) if setup.computer is some(level) => if herd == :ochre {
      "(you)"
    } else {
      level.label
    }
    :lesson(_) if herd == :ochre => "(you)"
    else => "herd"
  }

  <div class="tally {herd.name}" class.moving={@is_moving}>
    <strong id="fed-{herd.name}">"{session.game.fed(herd)}"</strong>
    <span>"{herd.label} {@player}"</span>
  </div>
}
