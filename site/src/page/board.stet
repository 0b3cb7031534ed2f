// The drawing board: which ship is being built, her design, and the tool in the player's hand.
import shading { Vec2 }
import extra/undo
import widgets/toasts
import ../design/design { Design }
import ../design/forecast { Forecast }
import ../design/orders { Order }
import ../design/sketch
import ../design/tools { Tool }
import ../geometry { Segment }
import ../scene/blueprint { Draft }

pub var order = Order.tug
pub var design: Design = Order.tug.first_draft()
pub var history = undo.History<Design>.new()

// The camera closes in on the ship while there's a tool in hand.
pub var tool: Tool? = none
pub var is_mirrored = true
pub var stroke: List<Vec2> = []

// The designs for the other orders are kept as they were left.
var shelved = Map<Order, Design>()

live preview: Design = if @tool is some(tool) and tool != :outline {
  tool.applied(@design, @stroke, @is_mirrored)
} else {
  @design
}

pub live draft = Draft {
  design: @preview,
  tool: @tool,
  stroke: @stroke,
  is_mirrored: @is_mirrored,
  forecast: Forecast.of(@preview.hull(), @order.mass_of(@preview)),
}

pub fn take_order(next: Order) {
  @shelved[@order] = @design
  @order = next
  @design = @shelved.get(next) else next.first_draft()
  @history.clear()
}

pub fn pick_up(next: Tool?) { (@tool, @stroke) = (next, []) }
pub fn toggle_mirror() { @is_mirrored = not @is_mirrored }
pub fn step_back() { @history.undo(edit @design) }
pub fn step_forward() { @history.redo(edit @design) }
pub fn start_over() { change_to(@order.first_draft()) }

// A quick hand's events are far apart, so the gaps are filled in.
pub fn extend_stroke(point: Vec2) {
  if @stroke.pop() is some(from) { @stroke += Segment { from, to: point }.points(0.2) }
  @stroke.push(point)
}

pub fn drop_stroke() { @stroke = [] }

pub fn finish_stroke() {
  held = @tool else return
  if held == :outline and sketch.outline_from(@stroke, @is_mirrored) is none {
    toasts.show("That's too small or too tangled for a hull. Try a big U.")
  }

  change_to(held.applied(@design, @stroke, @is_mirrored))
  drop_stroke()
}

fn change_to(take next: Design) {
  if next != @design { @history.record(replace(edit @design, next)) }
}
