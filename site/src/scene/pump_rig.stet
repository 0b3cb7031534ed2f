// The pump on her deck and its two hoses, which are only there while it works.
import shading { Vec2, fract, mix, sin, vec2 }
import ../design/design { Design }
import ../physics/body { Pose }
import ../physics/hose { Hose, jet }
import ./painter { Painter }

const ink: u32 = 0x17263c
const casing: u32 = 0x22b865
const brass: u32 = 0xffb81f
const gulp: u32 = 0x7ff5f0

// The lowest speck is somewhere else at every stroke, so the hose only goes after it this often.
const seconds_a_move: F32 = 0.8

// `intake` is on her drawing, and is heading for `goal`. `outlet` is in the world.
pub data Rig { intake: Vec2, goal: Vec2, outlet: Vec2, since_move: F32 = 0 }

pub fn Rig.following(last: Rig?, hose: Hose, ship: Pose, seconds: F32) -> Rig {
  lowest = ship.to_local(hose.intake)
  var rig = last else Rig { intake: lowest, goal: lowest, outlet: hose.outlet }
  rig.since_move += seconds
  if rig.since_move > seconds_a_move { (rig.goal, rig.since_move) = (lowest, 0) }
  rig.intake = rig.intake.mix(rig.goal, 1 - (-5 * seconds).exp())
  rig.outlet = rig.outlet.mix(hose.outlet, 1 - (-25 * seconds).exp())
  rig
}

// It stands on her deck, toward the far bank.
fn foot_of(design: Design) -> Vec2 {
  (low, high) = design.hull().bounds()
  (_, top) = design.hull().span_at(mix(low.x, high.x, 0.78)) else panic("an outline has no gaps")
  top
}

pub fn Rig.paint(self, edit painter: Painter, design: Design, ship: Pose, time: F32) {
  foot = foot_of(design)
  (base, spout) = (ship.to_world(foot), ship.to_world(foot + vec2(0.4, 0.7)))
  (intake, aim) = (ship.to_world(@intake), jet.normalize_or_zero())
  painter.stand_at(Vec2.zero())
  paint_hose(edit painter, intake, ship.to_world(vec2(foot.x, @intake.y)), base, time)
  paint_hose(edit painter, spout, @outlet - aim * 1.3, @outlet - aim * 0.4, time)
  painter.disc(intake, 0.3, ink)
  painter.disc(intake, 0.2, brass)
  painter.line(@outlet - aim * 0.45, @outlet - aim * 0.15, 0.44, ink)
  painter.line(@outlet - aim * 0.45, @outlet - aim * 0.15, 0.3, brass)

  painter.pose = Pose { origin: base, turn: ship.turn }
  (pivot, arm) = (vec2(0, 1.6), shading.direction(sin(time * 9) * 0.4) * 0.9)
  painter.line(Vec2.zero(), pivot, 0.16, ink)
  painter.line(pivot - arm, pivot + arm, 0.16, ink)
  for end in [pivot - arm, pivot + arm] { painter.disc(end, 0.18, brass) }
  painter.box(Vec2.zero(), 1.05, 1.2, ink)
  painter.box(vec2(0, 0.1), 0.85, 1, casing)
  painter.box(vec2(0, 0.85), 0.85, 0.12, brass)
}

// The hose curves toward `bend`, and gulps of water run along it.
fn paint_hose(edit painter: Painter, from: Vec2, bend: Vec2, to: Vec2, time: F32) {
  for k in 0..12 {
    (start, end) = (F32(k) / 12, F32(k + 1) / 12)
    painter.line(on_curve(from, bend, to, start), on_curve(from, bend, to, end), 0.3, ink)
  }

  for k in 0..6 {
    painter.disc(on_curve(from, bend, to, (F32(k) + fract(time * 4)) / 6), 0.1, gulp)
  }
}

fn on_curve(from: Vec2, bend: Vec2, to: Vec2, share: F32) -> Vec2 {
  from.mix(bend, share).mix(bend.mix(to, share), share)
}
