// The drawing board: the tool in the player's hand, and the changes that it has made.
import shading { Vec2 }
import extra/undo
import widgets/toasts
import ../design/design { Design }
import ../design/forecast { Forecast }
import ../design/orders { Order }
import ../design/sketch
import ../design/tools { Tool }
import ../geometry { Segment }
import ../physics/weighing
import ../scene/blueprint { Worksheet }
import ./yard

// Each order has its own steps to undo, and the others' are `shelved`.
pub var history = undo.History<Design>.new()
var shelved = Map<Order, undo.History<Design>>()

// The camera closes in on the ship while there's a tool in hand.
pub var tool: Tool? = none
pub var is_mirrored = true
pub var stroke: List<Vec2> = []

live preview: Design = if @tool is some(tool) and tool != :outline {
  tool.applied(yard.design, @stroke, @is_mirrored)
} else {
  yard.design
}

pub live worksheet = Worksheet {
  design: @preview,
  tool: @tool,
  stroke: @stroke,
  is_mirrored: @is_mirrored,
  forecast: Forecast.of(@preview, yard.order.mass_of(@preview)),
}

pub live iron = weighing.iron_of(@preview)
pub live can_recall_best = yard.best is some(best) and not best.design.is_same_ship(yard.design)

pub fn pick_up(next: Tool?) { (@tool, @stroke) = (next, []) }
pub fn toggle_mirror() { @is_mirrored = not @is_mirrored }
pub fn start_over() { change_to(yard.order.first_design()) }

pub fn recall_best() {
  if yard.best is some(best) { change_to(best.design) }
}

pub fn swap_history(from: Order, to: Order) {
  @shelved[from] = @history
  @history = @shelved.get(to) else undo.History<Design>.new()
}

pub fn step_back() {
  var design = copy yard.design
  if @history.undo(edit design) { yard.redraw(design) }
}

pub fn step_forward() {
  var design = copy yard.design
  if @history.redo(edit design) { yard.redraw(design) }
}

// A quick hand's events are far apart, so the gaps are filled in.
pub fn extend_stroke(point: Vec2) {
  if @stroke.pop() is some(from) { @stroke += Segment { from, to: point }.points(0.2) }
  @stroke.push(point)
}

// A stroke stays as the one point that was pressed for as long as its tool is waiting.
pub fn follow_pointer(point: Vec2, is_drag: Bool) {
  held = @tool else return
  if not @stroke.is_empty() and not held.is_waiting(is_drag) { extend_stroke(point) }
}

pub fn drop_stroke() { @stroke = [] }

pub fn finish_stroke() {
  held = @tool else return
  if held == :outline and sketch.outline_from(@stroke, @is_mirrored) is none {
    toasts.show("That's too small or too tangled for a hull. Try a big U.")
  }

  change_to(held.applied(yard.design, @stroke, @is_mirrored))
  drop_stroke()
}

fn change_to(take next: Design) {
  if next == yard.design { return }
  @history.record(yard.design)
  yard.redraw(next)
}
