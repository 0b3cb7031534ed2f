// The heights of the wet mark and its limit, written beside them on the far bank.
import ../design/orders { Order }
import ../physics/land
import ../scene/camera { Camera }
import ../scene/marks

pub view WetLabel(height: F32, camera: Camera) {
  live place = camera.to_window(marks.label_at(height)).to_f64() * 100.0

  <p class="wet" style.left="min({@place.x}%, 100% - 7.4em)" style.top="{@place.y}%">
    if height >= land.crest.y { "Over the top " } else { "Wet mark " }
    <b>"{height.to_fixed(2)} m"</b>
  </p>
}

pub view LimitLabel(order: Order, camera: Camera) {
  live place = camera.to_window(marks.limit_label_at(order)).to_f64() * 100.0

  if @place.x < 100.0 {
    <p class="wave-limit" style.right="{100.0 - @place.x}%" style.top="{@place.y}%">
      <span>"Wave limit "</span>
      <b>"{marks.wave_limit(order).to_fixed(2)} m"</b>
    </p>
  }
}
