// Feigned launches, whose readings are made up.
import ../design/design { Design }
import ./order_book { OrderBook }
import ./trial { Reading }

// She's upright and clear from now until her verdict.
pub fn finish_trial(edit book: OrderBook) {
  while book.is_judging() { book.record(Reading { roll: 0, situation: :clear }) }
}

// Launches this design, if her owner will allow it. Her wave and her roll are as they're given for
// her first reading.
pub fn launch_with(edit book: OrderBook, design: Design, run_up: Size = 0, roll: i16 = 0) {
  book.return_to_slip()
  book.redraw(design)
  book.knock_away_blocks()
  book.record(Reading { roll, situation: :clear, run_up })
  finish_trial(edit book)
}

// The same, for one that's sure to be passed, in a browser with nothing saved.
pub fn pass_with(edit book: OrderBook, design: Design, run_up: Size = 0, roll: i16 = 0) {
  launch_with(edit book, design, run_up: run_up, roll: roll)
  if not book.is_passed() { panic("she wasn't passed") }
  book.rank_launch(none)
}
