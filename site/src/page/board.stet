// The drawing board: which ship is being built, and her design.
import ../design/design { Design }
import ../design/orders { Order }

pub var order = Order.tug
pub var design: Design = Order.tug.first_draft()

// The designs for the other orders are kept as they were left.
var shelved = Map<Order, Design>()

pub fn take_order(next: Order) {
  @shelved[@order] = @design
  @order = next
  @design = @shelved.get(next) else next.first_draft()
}
