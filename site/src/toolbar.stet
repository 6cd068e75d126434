import icons { Icon }
import ./controls

pub view Toolbar() {
  <div class="tools">
    <button class="ghost" aria-pressed={controls.shows_roof} on.click={controls.toggle_roof()}>
      <Icon name={icons.waypoints}/>"Roof"
    </button>
  </div>
}
