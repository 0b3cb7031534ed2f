// The controls along the foot of the window.
import icons { Icon }
import ../design/tools { Tool }
import ../rules/stars
import ./board
import ./report { Report }
import ./yard

pub view Dock() {
  <footer class="dock">
    if not yard.is_launched { <Hint/> }
    <div class="controls">
      if yard.trial is some(trial) {
        <Report
          trial={trial}
          offered={stars.offered_by(yard.order)}
          iron={board.iron}
          is_new_best={yard.is_new_best}
        />
        <div class="panel tools">
          <button class="ghost" aria-pressed={yard.is_slow} on.click={yard.toggle_slow_motion()}>
            <Icon name={icons.snail}/>"Slow motion"
          </button>
          <PumpButton/>
        </div>
      } else {
        <Tools/>
      }
      <button
        class="primary"
        disabled={yard.complaint is not none}
        on.click={yard.launch_or_return()}
      >
        if yard.is_launched {
          <Icon name={icons.rotate_ccw}/>"Back to the slip"
        } else {
          <Icon name={icons.hammer}/>"Knock away the blocks"
        }
      </button>
      if yard.trial?.verdict == :success and yard.next_order is some(order) {
        <button class="primary" on.click={yard.take_order(order)}>
          "Next ship"<Icon name={icons.arrow_right}/>
        </button>
      }
    </div>
  </footer>
}

// If she's wet and it's still disabled, it says why in place of its icon, which takes no more room.
view PumpButton() {
  <button
    class="ghost"
    aria-label="Pump her out"
    aria-pressed={yard.is_pumping}
    disabled={not (yard.is_wet and yard.has_verdict)}
    on.click={yard.toggle_pump()}
  >
    if yard.is_wet and not yard.has_verdict {
      <small>"After verdict"</small>
    } else {
      <Icon name={icons.droplets}/>
    }
    "Pump her out"
  </button>
}

view Hint() {
  <p class="hint" role="status">
    if yard.complaint is some(complaint) { <b>"{complaint} "</b> }
    {board.tool?.hint else "Pick up a tool, splash in the river, or send her down as she is."}
  </p>
}

view Tools() {
  <div class="panel tools" role="group" aria-label="Tools">
    for tool in Tool.all {
      <button
        class="ghost"
        aria-pressed={board.tool == tool}
        on.click={board.pick_up(if board.tool == tool { none } else { tool })}
      >
        <ToolIcon tool={tool}/>{tool.title}
      </button>
    }
  </div>
  <div class="panel tools">
    <button class="ghost" aria-pressed={board.is_mirrored} on.click={board.toggle_mirror()}>
      <Icon name={icons.flip_horizontal_2}/>"Mirror"
    </button>
    <button class="ghost" disabled={not board.history.can_undo()} on.click={board.step_back()}>
      <Icon name={icons.undo_2}/>"Undo"
    </button>
    <button class="ghost" disabled={not board.history.can_redo()} on.click={board.step_forward()}>
      <Icon name={icons.redo_2}/>"Redo"
    </button>
    <button class="ghost" on.click={board.start_over()}><Icon name={icons.file}/>"Reset"</button>
    <button class="ghost" disabled={not board.can_recall_best} on.click={board.recall_best()}>
      <Icon name={icons.star}/>"Best ship"
    </button>
  </div>
}

view ToolIcon(tool: Tool) {
  match tool {
    :outline => <Icon name={icons.pencil}/>
    :reshape => <Icon name={icons.move}/>
    :wall => <Icon name={icons.columns_2}/>
    :opening => <Icon name={icons.scissors}/>
    :weight => <Icon name={icons.weight}/>
    :erase => <Icon name={icons.eraser}/>
  }
}
