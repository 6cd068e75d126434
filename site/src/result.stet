// Says who won, over the cave.
import ./session
import ./story

pub view Result(on.new_game) {
  var is_dismissed = false

  if not @is_dismissed {
    <section class="result" role="alert">
      <h2>{story.verdict(session.game)}</h2>
      <p class="final">
        <b class="ochre">"{session.game.fed(:ochre)}"</b>" to "
        <b class="slate">"{session.game.fed(:slate)}"</b>
      </p>
      <p>{story.summary(session.night)}</p>
      <div class="row">
        <button on.click={@is_dismissed = true}>"See the cave"</button>
        <button class="primary" on.click={on.new_game()}>"Play again"</button>
      </div>
    </section>
  }
}
