import icons { Icon }
import ./commands { run }
import ./controls
import ./session
import ./sound

pub view Toolbar() {
  <div class="tools">
    <button class="ghost" on.click={run(:new_game)}><Icon name={icons.moon_star}/>"New"</button>
    <button class="ghost" on.click={run(:lessons)}>
      <Icon name={icons.graduation_cap}/>"Lessons"
    </button>
    <button class="ghost" disabled={not session.can_undo} on.click={run(:undo)}>
      <Icon name={icons.undo_2}/>"Undo"
    </button>
    <button class="ghost" disabled={not session.needs_a_person} on.click={run(:hint)}>
      <Icon name={icons.lightbulb}/>"Hint"
    </button>
    <button class="ghost" aria-pressed={controls.shows_roof} on.click={run(:roof)}>
      <Icon name={icons.waypoints}/>"Roof"
    </button>
    <button class="ghost" aria-pressed={sound.is_on} on.click={run(:mute)}>
      <Icon name={if sound.is_on { icons.volume_2 } else { icons.volume_x }}/>"Sound"
    </button>
    <button class="ghost" on.click={run(:help)}><Icon name={icons.book_open}/>"Rules"</button>
  </div>
}
