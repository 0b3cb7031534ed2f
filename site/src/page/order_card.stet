// The title, the choice of ships, what's asked of the chosen one, and the best that she has done.
import widgets/tabs
import ../design/orders { Order }
import ../rules/best { Best }
import ../rules/stars { Star, stars_an_order }
import ../rules/trial { whole_degrees }
import ./board
import ./figures { StarRow, title_of, written }
import ./yard

pub view OrderCard() {
  <header class="panel order">
    <h1>"Sideways Down the Slip"</h1>
    <p class="total">"★ {yard.total_stars} of {Order.all.size * stars_an_order}"</p>
    <tabs.Tabs
      id="orders"
      aria-label="Ships"
      items={Order.all}
      selected={yard.order}
      on.select={yard.take_order(value)}
    >
      view label(order) {
        {order.title}
        <span class="earned">
          if yard.filled.has(order) { <span class="tick">"✓"</span> }
          if yard.bests.get(order) is some(best) { <StarRow count={best.stars()}/> }
        </span>
      }
    </tabs.Tabs>
    <tabs.Panel id="orders">
      <p class="brief">{orders.brief(yard.order)}</p>
      <ul class="terms">
        <li>"Tilt within {whole_degrees(yard.order.marked_tilt)}°"</li>
        <li>"Up to {yard.order.widest} m wide"</li>
        if yard.order.least_openings > 0 {
          <li>"At least {yard.order.least_openings.with_noun("opening", "openings")}"</li>
        }
      </ul>
      <ul class="limits" aria-label="Limits for stars">
        for star in stars.offered_by(yard.order) key star.measure {
          <Limit star={star} best={yard.best}/>
        }
      </ul>
    </tabs.Panel>
  </header>
}

// Her iron is the only figure that's known before she's launched.
view Limit(star: Star, best: Best?) {
  <li>
    <span>
      "{title_of(star.measure)} "
      if star.measure == :iron {
        <b class.over={board.iron > star.limit}>{written(:iron, board.iron)}</b>
      }
    </span>
    <span class="limit">
      if star.limit == 0 { "★ for none" } else { "★ up to {written(star.measure, star.limit)}" }
    </span>
    if best is some(held) {
      <span class="best">
        "Best {written(star.measure, held.figures.get(star.measure))} "
        if star.is_kept_by(held.figures) { "★" } else { "☆" }
      </span>
    }
  </li>
}
