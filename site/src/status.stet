// Whose turn it is, and whether the roof is about to fall.
import ./session
import ./wording

pub view Status() {
  <div class="state" role="status">
    if wording.warning(session.night) is some(warning) {
      <p id="warning" class.urgent={session.game.cave.warnings.has(:sagging)}>{warning}</p>
    }
    <p id="prompt">{wording.prompt(session.night)}</p>
  </div>
}
