// Says when a lesson's goal slipped away, and offers to go back there.
import ./commands

pub view Slip(round: Int) {
  <div class="slip">
    <p id="slip">"It slipped away in round {round}."</p>
    <button class="primary" on.click={commands.run(:back_to_round(round))}>
      "Back to round {round}"
    </button>
  </div>
}
