// The yard and all that's in it. The page steps it sixty times a second, and has it drawn.
import browser
import gpu
import graphics { Frame }
import shading { black }
import ./design/design { Design }
import ./physics/body { Mass }
import ./physics/launch { Launch, Snapshot, step_seconds }
import ./scene/camera { Camera }
import ./scene/ground
import ./scene/river
import ./scene/sky
import ./scene/wall

pub type World { launch: Launch, time: F32 = 0 }

pub fn World.new(design: Design, mass: Mass) -> World { World { launch: Launch(design, mass) } }

pub fn World.step(edit self) {
  @time += step_seconds
  _ = @launch.step()
}

pub fn World.draw(self, canvas: HTMLCanvasElement) {
  var frame = Frame.new(canvas)
  (seen, time) = (@launch.snapshot(), @time)
  camera = Camera.wide(F32(frame.width) / F32(frame.height), seen.ship.pose.origin.x)
  blur = camera.size.y / F32(frame.height)
  specks = gpu.Buffer.of(seen.specks)
  blobs = river.spread(edit frame, camera, specks)
  frame.render_to_screen(black, (edit pass) => {
    pass.camera = camera.for_pass()
    pass.fill(pixel => {
      point = pixel.position_2d()
      if point.y > wall.top { sky.color_at(point, time) } else { wall.color_at(point) }
    })

    river.draw(edit pass, blobs, specks, time)
    pass.fill_with_alpha(:alpha, pixel => ground.color_at(pixel.position_2d(), blur))
  })
}
