// Whose turn it is, and whether the roof is about to fall.
import ./commands
import ./controls
import ./session
import ./slip { Slip }
import ./wording

pub view Status() {
  live tone: Literal = if wording.is_past_harm(session.game) {
    "calm"
  } else if session.game.cave.warnings.has(:sagging) {
    "urgent"
  } else {
    "wary"
  }

  <div id="state" class="state" role="status">
    if wording.notice(session.game) is some(notice) {
      <p id="warning" class={@tone}>{notice}</p>
    }
    <p id="prompt">{wording.prompt(session.night)}</p>
    if controls.slipped_in is some(round) { <Slip round={round}/> }
    if session.lesson is none and session.night.turns.is_empty() and session.passed.is_empty() {
      <button class="primary small" on.click={commands.run(:open_lesson(:walk))}>
        "Start with a lesson"
      </button>
    }
  </div>
}
