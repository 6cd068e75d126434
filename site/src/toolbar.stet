import icons { Icon }
import ./controls
import ./session

pub view Toolbar(on.new_game) {
  <div class="tools">
    <button class="ghost" on.click={on.new_game()}><Icon name={icons.moon_star}/>"New"</button>
    <button class="ghost" disabled={not session.can_undo} on.click={session.undo()}>
      <Icon name={icons.undo_2}/>"Undo"
    </button>
    <button class="ghost" aria-pressed={controls.shows_roof} on.click={controls.toggle_roof()}>
      <Icon name={icons.waypoints}/>"Roof"
    </button>
  </div>
}
