// The title, the choice of ships, and what's asked of the chosen one.
import widgets/tabs
import ../design/orders { Order }
import ./yard

pub view OrderCard() {
  <header class="panel order">
    <h1>"Sideways Down the Slip"</h1>
    <tabs.Tabs
      id="orders"
      aria-label="Ships"
      items={Order.all}
      selected={yard.order}
      on.select={yard.take_order(value)}
    >
      view label(order) {
        {order.title}
        if yard.filled.has(order) { <span class="tick">"✓"</span> }
      }
    </tabs.Tabs>
    <tabs.Panel id="orders">
      <p>{orders.brief(yard.order)}</p>
      <ul class="terms">
        <li>"Tilt within {yard.order.marked_tilt}°"</li>
        <li>"Up to {yard.order.widest} m wide"</li>
        if yard.order.least_openings > 0 {
          <li>"At least {yard.order.least_openings.with_noun("opening", "openings")}"</li>
        }
      </ul>
    </tabs.Panel>
  </header>
}
