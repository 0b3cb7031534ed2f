// The player's work, as it's kept in the browser. Each design, tick and best has a key of its own,
// so saving one can't disturb another, and one that's spoiled costs no other.
import json
import ../design/design { Design }
import ../design/orders { Order }
import ../design/outlines { is_hull }
import ../physics/weighing { iron_of }
import ./best { Best }
import ./order_book { OrderBook }

const order_key = "order"
const tick_text = "passed"

fn design_key(order: Order) -> Text { "design/{order.name}" }
fn tick_key(order: Order) -> Text { "tick/{order.name}" }
fn best_key(order: Order) -> Text { "best/{order.name}" }

// What has just changed: the order in hand, its design, or its tick.
pub type Change = order | design | tick

// Returns false if the browser won't keep it.
pub fn save(book: OrderBook, change: Change) -> Bool {
  proved require if change == :tick { book.is_passed() }

  // Only the order in hand has its design or its tick written, and only if that's what changed.
  claim Storage.set.calls.size == 1
  claim before Storage.set(_, key, _) {
    every order: Order {
      (key == tick_key(order)) == (change == :tick and order == book.order)
        and (key == design_key(order)) == (change == :design and order == book.order)
        and key != best_key(order)
    }
  }

  claim before Storage.set(_, _, text) {
    if change == :tick { text == tick_text }
  }

  match change {
    :order => Storage.set(:local, order_key, book.order.name)
    :design => Storage.set(:local, design_key(book.order), json.encode(book.design))
    :tick => Storage.set(:local, tick_key(book.order), tick_text)
  }
}

// Ranks the launch that has just been passed, and saves her order's best. Another tab may have
// saved one since this tab opened, so that's read first. Returns false if the browser won't keep
// it.
pub fn save_best(edit book: OrderBook) -> Bool {
  proved require book.is_passed()

  claim before Storage.set(_, key, _) { key == best_key(old book.order) }
  claim never uses Storage.set except [offer]
  claim book.bests.get(book.order) is some(best) and offer(best) called

  book.rank_launch(saved_best(book.order))
  offer(book.bests.get(book.order) else panic("a passed order has a best"))
}

fn saved_best(order: Order) -> Best? { best_in(order, Storage.get(:local, best_key(order))) }

// A best is written just if its key holds a worse one, or none that can be read.
fn offer(best: Best) -> Bool {
  claim before Storage.set(_, key, text) {
    key == best_key(best.order)
      and text == json.encode(best)
      and last Storage.get(:local, key) returned held
      and best.beats(best_in(best.order, held))
  }

  claim Storage.set called
    or last Storage.get(:local, best_key(best.order)) returned held
      and not best.beats(best_in(best.order, held))

  if not best.beats(saved_best(best.order)) { return true }
  Storage.set(:local, best_key(best.order), json.encode(best))
}

// What earlier visits have left. `was_spoiled` says that some of it couldn't be read.
pub data Found { book: OrderBook, was_spoiled: Bool }

// Whatever is spoiled is thrown away, so it's only found once.
pub fn load() -> Found {
  claim before Storage.set(_, _, text) { text is none }

  var texts = Map<Text, Text>()
  for key in Storage.keys(:local) {
    if Storage.get(:local, key) is some(text) { texts[key] = text }
  }

  spoiled = spoiled_keys(texts)
  for key in spoiled { _ = Storage.set(:local, key, none) }
  Found { book: book_from(texts), was_spoiled: not spoiled.is_empty() }
}

fn design_in(text: Str) -> Design? {
  claim if result is some(design) { is_hull(design.outline) }

  design = try json.try_decode<Design>(text)
  if is_hull(design.outline) { design } else { none }
}

// This is none unless it could be a passed launch of this order.
fn best_in(order: Order, text: Str?) -> Best? {
  claim if result is some(best) {
    best.order == order and is_hull(best.design.outline) and order.is_met_by(best.design)
  }

  best = try json.try_decode<Best>(try text)
  is_allowed = is_hull(best.design.outline) and order.complaint(best.design) is none
  if best.order != order or not is_allowed { return none }
  if best.figures.iron != iron_of(best.design) { return none }
  if best.figures.roll > order.marked_tilt { none } else { best }
}

fn bests_from(texts: Map<Text, Text>) -> Map<Order, Best> {
  claim every order: Order {
    result.get(order) == best_in(order, texts.get(best_key(order)))
  }

  var bests = Map<Order, Best>()
  for done, order in Order.all {
    invariant every other: Order {
      bests.get(other)
        == if Int(other) < done { best_in(other, texts.get(best_key(other))) } else { none }
    }

    if best_in(order, texts.get(best_key(order))) is some(best) { bests[order] = best }
  }

  bests
}

fn book_from(texts: Map<Text, Text>) -> OrderBook {
  claim result.trial is none
  claim every order: Order {
    result.filled.has(order) == (texts.get(tick_key(order)) == tick_text)
  }

  claim every order: Order {
    result.bests.get(order) == best_in(order, texts.get(best_key(order)))
  }

  var designs = Map<Order, Design>()
  for order in Order.all {
    if texts.get(design_key(order)) is some(text) and design_in(text) is some(design) {
      designs[order] = design
    }
  }

  filled = Set.of(Order.all.filter(order => texts.get(tick_key(order)) == tick_text))
  in_hand = if texts.get(order_key) is some(name) { Order.from_name(name) } else { none }
  OrderBook(order: in_hand else :tug, designs: designs, filled: filled, bests: bests_from(texts))
}

// A key that isn't this page's is left alone.
fn spoiled_keys(texts: Map<Text, Text>) -> List<Text> {
  claim every order: Order {
    if texts.get(tick_key(order)) == tick_text { not result.has(tick_key(order)) }
  }

  claim every order: Order {
    if best_in(order, texts.get(best_key(order))) returns some(_) {
      not result.has(best_key(order))
    }
  }

  texts.filter((key, text) => is_spoiled(key, text)).keys()
}

fn is_spoiled(key: Str, text: Str) -> Bool {
  claim every order: Order {
    if key == best_key(order) { result == (best_in(order, text) is none) }
  }

  if Order.all.any(order => key == tick_key(order)) { return text != tick_text }
  if Order.all.any(order => key == design_key(order)) { return design_in(text) is none }
  if Order.all.first_where(order => key == best_key(order)) is some(order) {
    return best_in(order, text) is none
  }

  key == order_key and Order.from_name(text) is none
}
