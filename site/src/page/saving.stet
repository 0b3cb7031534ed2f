// Keeps the player's work in the browser, and says so when something's amiss.
import widgets/toasts
import ../rules/order_book { OrderBook }
import ../rules/saved_work { Change }

var found = saved_work.load()
var has_warned = false

pub fn opening_book() -> OrderBook { @found.book }

task report_spoilage {
  if @found.was_spoiled {
    warn("Some of your saved work couldn't be read, so that part starts afresh.")
  }
}

pub fn keep(book: OrderBook, change: Change) {
  proved require if change == :tick { book.is_passed() }

  if not saved_work.save(book, change) { report_refusal() }
}

pub fn keep_pass(edit book: OrderBook) {
  proved require book.is_passed()

  keep(book, :tick)
  if not saved_work.save_best(edit book) { report_refusal() }
}

fn report_refusal() {
  if @has_warned { return }
  @has_warned = true
  warn("This browser won't save, so your work isn't being kept.")
}

fn warn(text: Str) { toasts.show(text, kind: :warning, duration: 10s) }
