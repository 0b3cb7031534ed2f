// The player's work, as it's kept in the browser. Each design and each tick has a key of its own,
// so saving one can't disturb another, and one that's spoiled costs no other.
import json
import ../design/design { Design, is_hull }
import ../design/orders { Order }
import ./order_book { OrderBook }

const order_key = "order"
const tick_text = "passed"

fn design_key(order: Order) -> Text { "design/{order.name}" }
fn tick_key(order: Order) -> Text { "tick/{order.name}" }

// What has just changed: the order in hand, its design, or its tick.
pub type Change = order | design | tick

// Returns false if the browser won't keep it.
pub fn save(book: OrderBook, change: Change) -> Bool {
  proved require if change == :tick { book.is_passed() }

  // Only the order in hand has its design or its tick written, and only if that's what changed.
  claim Storage.set.calls.size == 1
  claim before Storage.set(_, key, _) {
    every order: Order {
      (key == tick_key(order)) == (change == :tick and order == book.order)
        and (key == design_key(order)) == (change == :design and order == book.order)
    }
  }

  claim before Storage.set(_, _, text) {
    if change == :tick { text == tick_text }
  }

  match change {
    :order => Storage.set(:local, order_key, book.order.name)
    :design => Storage.set(:local, design_key(book.order), json.encode(book.design))
    :tick => Storage.set(:local, tick_key(book.order), tick_text)
  }
}

// Returns the book, and whether anything was spoiled. That's thrown away, so it's only found once.
pub fn load() -> (OrderBook, Bool) {
  claim before Storage.set(_, _, text) { text is none }

  var texts = Map<Text, Text>()
  for key in Storage.keys(:local) {
    if Storage.get(:local, key) is some(text) { texts[key] = text }
  }

  spoiled = spoiled_keys(texts)
  for key in spoiled { _ = Storage.set(:local, key, none) }
  (book_from(texts), not spoiled.is_empty())
}

fn design_in(text: Str) -> Design? {
  claim if result is some(design) { is_hull(design.outline) }

  design = try json.try_decode<Design>(text)
  if is_hull(design.outline) { design } else { none }
}

fn book_from(texts: Map<Text, Text>) -> OrderBook {
  claim result.trial is none
  claim every order: Order {
    result.filled.has(order) == (texts.get(tick_key(order)) == tick_text)
  }

  var designs = Map<Order, Design>()
  for order in Order.all {
    if texts.get(design_key(order)) is some(text) and design_in(text) is some(design) {
      designs[order] = design
    }
  }

  filled = Set.of(Order.all.filter(order => texts.get(tick_key(order)) == tick_text))
  in_hand = if texts.get(order_key) is some(name) { Order.from_name(name) } else { none }
  OrderBook(order: in_hand else :tug, designs: designs, filled: filled)
}

// A key that isn't this page's is left alone.
fn spoiled_keys(texts: Map<Text, Text>) -> List<Text> {
  claim every order: Order {
    if texts.get(tick_key(order)) == tick_text { not result.has(tick_key(order)) }
  }

  texts.filter((key, text) => is_spoiled(key, text)).keys()
}

fn is_spoiled(key: Str, text: Str) -> Bool {
  if Order.all.any(order => key == tick_key(order)) { return text != tick_text }
  if Order.all.any(order => key == design_key(order)) { return design_in(text) is none }
  key == order_key and Order.from_name(text) is none
}
