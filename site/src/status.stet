// Whose turn it is, and whether the roof is about to fall.
import ./session
import ./wording

pub view Status() {
  live tone: Literal = if wording.is_past_harm(session.game) {
    "calm"
  } else if session.game.cave.warnings.has(:sagging) {
    "urgent"
  } else {
    "wary"
  }

  <div class="state" role="status">
    if wording.warning(session.night) is some(warning) {
      <p id="warning" class={@tone}>{warning}</p>
    }
    <p id="prompt">{wording.prompt(session.night)}</p>
  </div>
}
