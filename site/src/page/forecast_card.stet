// The architect's opinion of the design, with the key to its marks on the blueprint.
import ../design/forecast { Forecast }

pub view ForecastCard(forecast: Forecast?) {
  <section class="panel forecast">
    <p>"In still water: " <b>{forecast?.opinion() else "Too heavy to float"}</b></p>
    if forecast is some(found) {
      <ul class="key">
        <li class="waterline">"Draft {found.draft.to_fixed(1)} m"</li>
        <li class="center">"Center of gravity"</li>
        <li class="metacenter">"Keep it well below here"</li>
      </ul>
    }
  </section>
}
