// The ground or the ship, as the water feels it.
import shading { vec2 }
import ./body { Body }
import ./field { Clearance, Field }
import ./land
import ./speck { Speck, reach }
import ./water { Touch }

// This allows for how far a speck moves between one search and the next.
const margin: F32 = 0.15

// `roughness` is how quickly it slows a speck that slides along it, and `close` lists the specks
// that may touch it before the next search.
pub data Surface { field: Field, roughness: F32 = 1.5, close: List<Size> = [] }

pub fn ground() -> Surface {
  corner = vec2(land.west_end - 1, land.bed_level - 1)
  Surface { field: Field(corner, 0.125, 626, 110, point => land.distance(point)), roughness: 12 }
}

pub fn Surface.find_close(edit self, body: Body, specks: [Speck]) {
  @close.clear()
  for id, speck in specks {
    if @field.at(body.pose.to_local(speck.at)).gap < reach + margin { @close.push(id) }
  }
}

pub fn Surface.add_touches(self, body: Body, specks: [Speck], edit touches: List<Touch>) {
  for id in @close {
    local = @field.at(body.pose.to_local(specks[id].at))
    if local.gap >= reach { continue }
    clearance = Clearance { ..local, normal: local.normal.rotate(body.pose.turn) }
    touches.push(Touch {
      speck: id,
      clearance,
      velocity: body.velocity_at(specks[id].at),
      roughness: @roughness,
    })
  }
}
