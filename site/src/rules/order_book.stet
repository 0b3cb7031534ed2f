// The ship that's on the slip, her trial, the orders that have been filled, and the best launch of
// each. They're kept in one record so that its claims hold whatever the page does.
import ../design/design { Design }
import ../design/orders { Order }
import ./best { Best }
import ./stars { stars_an_order }
import ./trial { Reading, Trial }

// `trial` is none while she's on the blocks. The orders in `filled` have a tick, and `shelved`
// keeps the other orders' designs as they were left. `is_new_best` says that this trial has just
// become its order's best, and `is_pumping` that her pump is on.
pub type OrderBook {
  pub readonly order: Order,
  pub readonly design: Design,
  pub readonly trial: Trial? = none,
  pub readonly filled: Set<Order> = Set(),
  pub readonly bests: Map<Order, Best> = Map(),
  pub readonly is_new_best: Bool = false,
  pub readonly is_pumping: Bool = false,
  shelved: Map<Order, Design> = Map(),
}
  // A ship under trial meets her owner's terms, and is judged against her own order's mark.
  claim if @trial is some(trial) {
    @order.is_met_by(@design) and trial.marked_tilt == @order.marked_tilt
  }
  claim if @trial?.verdict == :success { @filled.has(@order) }
  // Neither her order nor her design changes until she's back on the slip.
  claim every method {
    if @trial is not none { @order == old @order and @design == old @design }
  }
  // A tick is given only to the order whose trial has succeeded, and is never taken away.
  claim every method {
    every order: Order {
      is_earned = order == @order and @trial?.verdict == :success
      @filled.has(order) == ((old @filled).has(order) or is_earned)
    }
  }
  // Only `record` adds to a trial, so none is carried over from another launch.
  claim every method except [record] {
    if @trial is some(trial) { trial.readings.is_empty() or @trial == old @trial }
  }
  // A best is of its own order, and meets her owner's terms.
  claim every order, best in @bests { best.order == order and order.is_met_by(best.design) }
  claim if @is_new_best { @trial?.verdict == :success }
  // A best gives way only to a better one, so no order ever loses a star.
  claim every method except [rank_launch] { identical(@bests, old @bests) }
  claim every method {
    every order, was in old @bests {
      @bests.get(order) is some(now)
        and (now == was or now.beats(was))
        and now.stars() >= was.stars()
    }
  }
  // The pump is off on the slip and while she's judged, and never starts by itself.
  claim if @is_pumping { @trial is some(trial) and trial.verdict is not none }
  claim every method except [toggle_pump] {
    if @is_pumping { old @is_pumping }
  }

// The arguments are what's left from earlier visits.
pub fn OrderBook.new(
  order: Order = :tug,
  take designs: Map<Order, Design> = Map(),
  take filled: Set<Order> = Set(),
  take bests: Map<Order, Best> = Map(),
) -> OrderBook {
  proved require every owner, best in bests { best.order == owner and owner.is_met_by(best.design) }

  claim result.order == order and result.filled == filled and result.trial is none
  claim identical(result.bests, bests)

  design = designs.get(order) else order.first_design()
  OrderBook { order, design, filled, bests, shelved: designs }
}

pub fn OrderBook.is_judging(self) -> Bool { @trial is some(trial) and trial.verdict is none }
pub fn OrderBook.has_verdict(self) -> Bool { @trial is some(trial) and trial.verdict is not none }
pub fn OrderBook.is_passed(self) -> Bool { @trial is some(trial) and trial.verdict == :success }

pub fn OrderBook.stars_of(self, order: Order) -> Int { @bests.get(order)?.stars() else 0 }
pub fn OrderBook.total_stars(self) -> Int { Order.all.sum(order => @stars_of(order)) }

pub fn OrderBook.next_order(self) -> Order? {
  if Order.all.first_where(order => not @filled.has(order)) is some(unticked) { return unticked }
  Order.all.first_where(order => order != @order and @stars_of(order) < stars_an_order)
}

// This gives up any trial of the last order.
pub fn OrderBook.take_order(edit self, order: Order) {
  claim @order == order

  if order == @order { return }
  @shelved[@order] = @design
  (@order, @trial, @is_new_best, @is_pumping) = (order, none, false, false)
  @design = @shelved.get(order) else order.first_design()
}

pub fn OrderBook.redraw(edit self, take design: Design) {
  claim if old @trial is none { @design == design }

  if @trial is none { @design = design }
}

pub fn OrderBook.knock_away_blocks(edit self) {
  claim (@trial is not none) == @order.is_met_by(@design)

  if @trial is none and @order.complaint(@design) is none { @trial = Trial(@order.marked_tilt) }
}

pub fn OrderBook.return_to_slip(edit self) {
  (@trial, @is_new_best, @is_pumping) = (none, false, false)
}

// The pump has to wait for her verdict, or her design alone wouldn't decide her launch.
pub fn OrderBook.toggle_pump(edit self) {
  claim identical(self, OrderBook { ..old self, is_pumping: @is_pumping })
  claim if @trial is some(trial) and trial.verdict is not none { @is_pumping != old @is_pumping }

  if @has_verdict() { @is_pumping = not @is_pumping }
}

pub fn OrderBook.record(edit self, reading: Reading) {
  claim (@trial is none) == (old @trial is none)
  claim if old @trial is some(before) and @trial is some(after) {
    after.readings == before.readings + if before.verdict is none { [reading] } else { [] }
  }

  // The pump stops by itself just when she's dry.
  claim @is_pumping == (old @is_pumping and reading.aboard > 0)

  if reading.aboard == 0 { @is_pumping = false }
  if edit @trial is some(trial) { trial.record(reading) }
  if @trial?.verdict == :success { @filled.add(@order) }
}

// Makes a passed launch her order's best, if it beats both this book's and the `saved` one, which
// another tab may have earned.
pub fn OrderBook.rank_launch(edit self, saved: Best?) {
  proved require @is_passed()
  proved require if saved is some(other) {
    other.order == @order and @order.is_met_by(other.design)
  }

  claim identical(self, OrderBook { ..old self, bests: @bests, is_new_best: @is_new_best })
  claim every order: Order {
    if order != @order { @bests.get(order) == (old @bests).get(order) }
  }

  claim @trial is some(trial) and @bests.get(@order) is some(now) and {
    (launch, was) = (Best.of(@order, @design, trial), (old @bests).get(@order))
    @is_new_best == (launch.beats(was) and launch.beats(saved))
      and (if @is_new_best { now == launch } else { now == was or now == saved })
      and not launch.beats(now)
      and (if saved is some(other) { not other.beats(now) })
  }

  if saved is some(other) and other.beats(@bests.get(@order)) { @bests[@order] = other }
  launch = Best.of(@order, @design, @trial else panic("she has been passed"))
  @is_new_best = launch.beats(@bests.get(@order))
  if @is_new_best { @bests[@order] = launch }
}
