// Draws the world, from back to front.
import browser
import gpu
import graphics { Frame }
import shading { black }
import ../physics/weighing
import ../world { World }
import ./blueprint { Worksheet }
import ./camera { Camera }
import ./ground
import ./hull
import ./marks
import ./painter { Painter, Shape }
import ./river
import ./sky
import ./slipway
import ./town
import ./upper_works
import ./wall
import ./wildlife

pub fn draw(
  canvas: HTMLCanvasElement,
  scenery: gpu.Buffer<Shape>,
  world: World,
  worksheet: Worksheet,
  camera: Camera,
  wet_height: F32,
) {
  var frame = Frame.new(canvas)
  (time, blur) = (world.time, camera.size.y / F32(frame.height))
  specks = gpu.Buffer.of(world.seen.specks)
  blobs = river.spread(edit frame, camera, specks)
  frame.render_to_screen(black, (edit pass) => {
    pass.camera = camera.for_pass()
    pass.fill(pixel => sky.color_at(pixel.position_2d(), time))
    painter.draw(edit pass, scenery, blur)
    wall.draw(edit pass, gpu.Buffer.of(world.high_water), wet_height)
    if worksheet.tool is not none { blueprint.draw_sheet(edit pass, world.order, blur) }
    painter.draw(edit pass, behind_hull(world, worksheet), blur)
    hull.draw_lining(edit pass, worksheet.design, world.seen.ship.pose)
    river.draw(edit pass, blobs, specks, time)
    pass.fill_with_alpha(:alpha, pixel => ground.color_at(pixel.position_2d(), wet_height, blur))
    painter.draw(edit pass, in_front(world, worksheet, wet_height), blur)
  })
}

fn behind_hull(world: World, worksheet: Worksheet) -> gpu.Buffer<Shape> {
  var brush = Painter {}
  town.paint_sails(edit brush, world.time)
  world.crowd.paint_fireworks(edit brush)
  world.crowd.paint(edit brush, world.time)
  wildlife.paint_others(edit brush, world.time)
  for duck in world.ducks { duck.paint(edit brush, world.time) }
  slipway.paint_warps(edit brush, world.seen.ship.pose.to_world(weighing.deck_of(worksheet.design)))
  slipway.paint_cradle(edit brush, worksheet.design, world.cradle.pose)
  slipway.paint_blocks(edit brush, world.since_launch else 0)
  upper_works.paint(edit brush, world.order, worksheet.design, world.seen.ship.pose, world.time)
  hull.paint_glow(edit brush, worksheet.design, world.seen.ship.pose)
  gpu.Buffer.of(brush.shapes)
}

fn in_front(world: World, worksheet: Worksheet, wet_height: F32) -> gpu.Buffer<Shape> {
  var brush = Painter { pose: world.seen.ship.pose }
  hull.paint_weights(edit brush, worksheet.design)
  hull.paint_plates(edit brush, world.order, worksheet.design)
  hull.paint_arrows(edit brush, worksheet.design)
  if worksheet.tool is not none { blueprint.paint_marks(edit brush, worksheet) }
  if world.rig is some(rig) {
    rig.paint(edit brush, worksheet.design, world.seen.ship.pose, world.time)
  }

  if world.since_launch is some(since) {
    marks.paint_tilt_dial(edit brush, world.seen.ship, world.order, since)
  }

  marks.paint_wave_limit(edit brush, world.order)
  if wet_height > 0 { marks.paint_wet_mark(edit brush, wet_height) }
  gpu.Buffer.of(brush.shapes)
}
