// The ship that's on the slip, her trial, and the orders that have been filled. They're kept in one
// record so that its claims hold whatever the page does.
import ../design/design { Design }
import ../design/orders { Order }
import ./trial { Reading, Trial }

// `trial` is none while she's on the blocks. The orders in `filled` have a tick, and `shelved`
// keeps the other orders' designs as they were left.
pub type OrderBook {
  pub readonly order: Order,
  pub readonly design: Design,
  pub readonly trial: Trial? = none,
  pub readonly filled: Set<Order> = Set(),
  shelved: Map<Order, Design> = Map(),
}
  // A ship under trial meets her owner's terms, and is judged against her own order's mark.
  claim if @trial is some(trial) {
    @order.is_met_by(@design) and trial.marked_tilt == @order.marked_tilt * 10
  }
  claim if @trial?.verdict == :success { @filled.has(@order) }
  // Neither her order nor her design changes until she's back on the slip.
  claim every method {
    if @trial is not none { @order == old @order and @design == old @design }
  }
  // A tick is given only to the order whose trial has succeeded, and is never taken away.
  claim every method {
    every order: Order {
      is_earned = order == @order and @trial?.verdict == :success
      @filled.has(order) == ((old @filled).has(order) or is_earned)
    }
  }
  // Only `record` adds to a trial, so none is carried over from another launch.
  claim every method except [record] {
    if @trial is some(trial) { trial.readings.is_empty() or @trial == old @trial }
  }

// The arguments are what's left from earlier visits.
pub fn OrderBook.new(
  order: Order = :tug,
  take designs: Map<Order, Design> = Map(),
  take filled: Set<Order> = Set(),
) -> OrderBook {
  claim result.order == order and result.filled == filled and result.trial is none

  OrderBook { order, design: designs.get(order) else order.first_draft(), filled, shelved: designs }
}

pub fn OrderBook.is_judging(self) -> Bool { @trial is some(trial) and trial.verdict is none }
pub fn OrderBook.is_passed(self) -> Bool { @trial is some(trial) and trial.verdict == :success }

// This gives up any trial of the last order.
pub fn OrderBook.take_order(edit self, order: Order) {
  claim @order == order

  if order == @order { return }
  @shelved[@order] = @design
  (@order, @trial) = (order, none)
  @design = @shelved.get(order) else order.first_draft()
}

pub fn OrderBook.redraw(edit self, take design: Design) {
  claim if old @trial is none { @design == design }

  if @trial is none { @design = design }
}

pub fn OrderBook.knock_away_blocks(edit self) {
  claim (@trial is not none) == @order.is_met_by(@design)

  if @trial is none and @order.complaint(@design) is none {
    @trial = Trial(@order.marked_tilt * 10)
  }
}

pub fn OrderBook.return_to_slip(edit self) { @trial = none }

pub fn OrderBook.record(edit self, reading: Reading) {
  claim (@trial is none) == (old @trial is none)
  claim if old @trial is some(before) and @trial is some(after) {
    after.readings == before.readings + if before.verdict is none { [reading] } else { [] }
  }

  if edit @trial is some(trial) { trial.record(reading) }
  if @trial?.verdict == :success { @filled.add(@order) }
}
