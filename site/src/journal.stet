// The moves so far.
import ./session
import ./story

pub view Journal() {
  live entries = story.entries(session.night)

  <div class="journal" role="log" aria-label="Moves" tabindex="0">
    if @entries.is_empty() and session.lesson is none {
      <p>
        "Eat more salt than the other herd by dawn. But the salt holds up the roof: each block that "
        "you eat hands its load to its neighbors, and an overloaded pillar falls a round later."
      </p>
    }
    <ol>
      for entry in @entries {
        <li class={entry.herd.name}>{entry.text}</li>
      }
    </ol>
  </div>
}
