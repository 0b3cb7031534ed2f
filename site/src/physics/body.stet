// A rigid body that slides and turns.
import shading { Vec2, direction, vec2 }

// Where a body's own origin is in the world. `turn` is the cosine and sine of its angle.
pub data Pose { origin: Vec2 = Vec2.zero(), turn: Vec2 = vec2(1, 0) }

pub fn Pose.to_world(self, point: Vec2) -> Vec2 { @origin + point.rotate(@turn) }

pub fn Pose.to_local(self, point: Vec2) -> Vec2 {
  (point - @origin).rotate(vec2(@turn.x, -@turn.y))
}

// `center` is the center of gravity in the body's own frame, and `inertia` is taken about it.
pub data Mass { total: F32 = 1, center: Vec2 = Vec2.zero(), inertia: F32 = 1 }

// Angles are in radians, counterclockwise.
pub data Body {
  mass: Mass = Mass {},
  pose: Pose = Pose {},
  angle: F32 = 0,
  velocity: Vec2 = Vec2.zero(),
  spin: F32 = 0,
}

pub fn Body.center(self) -> Vec2 { @pose.to_world(@mass.center) }

pub fn Body.velocity_at(self, point: Vec2) -> Vec2 {
  arm = point - @center()
  @velocity + vec2(-arm.y, arm.x) * @spin
}

pub fn Body.push(edit self, point: Vec2, impulse: Vec2) {
  @velocity += impulse / @mass.total
  @spin += (point - @center()).cross(impulse) / @mass.inertia
}

pub fn Body.advance(edit self, seconds: F32) {
  center = @center() + @velocity * seconds
  @angle += @spin * seconds
  turn = direction(@angle)
  @pose = Pose { origin: center - @mass.center.rotate(turn), turn }
}
