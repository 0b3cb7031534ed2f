// The controls along the foot of the window.
import icons { Icon }
import ./report { Report }
import ./yard

pub view Dock() {
  <footer class="dock">
    if yard.trial is some(trial) { <Report trial={trial}/> }
    <div class="controls">
      if yard.is_launched {
        <button class="primary" on.click={yard.return_to_slip()}>
          <Icon name={icons.rotate_ccw}/>"Back to the slip"
        </button>
      } else {
        <button
          class="primary"
          disabled={yard.complaint is not none}
          on.click={yard.knock_away_blocks()}
        >
          <Icon name={icons.hammer}/>"Knock away the blocks"
        </button>
      }
    </div>
  </footer>
}
