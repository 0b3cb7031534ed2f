// The height of the wet mark, written beside it on the far bank.
import ../physics/land
import ../scene/camera { Camera }
import ../scene/marks

pub view WetLabel(height: F32, camera: Camera) {
  live place = camera.to_window(marks.label_at(height)).to_f64() * 100.0

  <p class="wet" style.left="min({@place.x}%, 100% - 5.6rem)" style.top="{@place.y}%">
    if height >= land.crest.y { "Over the top " } else { "Wet mark " }
    <b>"{height.to_fixed(2)} m"</b>
  </p>
}
