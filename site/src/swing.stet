// A bundle that hangs from a pin, as a damped pendulum.
import math { pi, tau }
import ./geometry { Point }
import ./pose { Pose }
import ./round { Round }
import ./sketch { Dot }

const hoist_seconds = 1.1
const step_seconds = 0.004

pub type Swing {
  start: Pose,
  // The pose at rest, in which the balance point is straight below the pin.
  pub readonly end: Pose,
  // The pull toward the resting angle, and the drag against the spin.
  stiffness: F64,
  drag: F64,
  angle: F64,
  spin: F64,
  pub readonly seconds: F64 = 0.0,
}

// Hangs a bundle that's now in the pose `from`.
pub fn Swing.new(round: Round, pin: Point, from: Pose) -> Swing {
  lever = Dot.of(round.balance.minus(pin))

  // Hung from the balance point itself, the bundle has no reason to tip, and stays level.
  is_level = pin == round.balance
  rest = nearest_turn(if is_level { 0.0 } else { lever.x.atan2(lever.y) }, from.angle)

  Swing {
    start: Pose { ..from, anchor: Dot.of(pin), place: from.to_stage(pin) },
    end: Pose.framing(round.bundle.outline(), anchor: Dot.of(pin), angle: rest),
    // A short lever swings lazily, and a long one drops hard.
    stiffness: if is_level { 16.0 } else { min(6.0 + lever.length() / 5.0, 20.0) },
    drag: if is_level { 6.0 } else { 2.1 },
    angle: from.angle,
    // The loaders never let go quite evenly, which also topples a bundle that's exactly upside
    // down.
    spin: if rest < from.angle { -0.3 } else { 0.3 },
  }
}

// The angle that looks the same as `angle`, and is at most half a turn from `near`.
fn nearest_turn(angle: F64, near: F64) -> F64 { near + (angle - near + pi).floor_mod(tau) - pi }

pub fn Swing.advance(edit self, seconds: F64) {
  steps = (seconds / step_seconds).ceil().to_int_clamped()
  for _ in 0..steps {
    step = seconds / F64(steps)
    @spin -= (@stiffness * (@angle - @end.angle).sin() + @drag * @spin) * step
    @angle += @spin * step
  }

  @seconds += seconds
  if (@angle - @end.angle).abs() < 0.002 and @spin.abs() < 0.006 {
    (@angle, @spin) = (@end.angle, 0.0)
  }
}

pub fn Swing.is_at_rest(self) -> Bool {
  @seconds >= hoist_seconds and @angle == @end.angle and @spin == 0.0
}

// Skips to the end.
pub fn Swing.settle(edit self) {
  (@angle, @spin) = (@end.angle, 0.0)
  @seconds = max(@seconds, hoist_seconds)
}

// How far the hoist has got, from 0 to 1.
pub fn Swing.hoisted(self) -> F64 {
  part = min(@seconds / hoist_seconds, 1.0)
  part * part * (3.0 - 2.0 * part)
}

// While it swings, the pin is hoisted to where there's room for the bundle to hang.
pub fn Swing.pose(self) -> Pose {
  eased = @hoisted()
  Pose {
    anchor: @end.anchor,
    place: @start.place + (@end.place - @start.place) * eased,
    zoom: @start.zoom + (@end.zoom - @start.zoom) * eased,
    angle: @angle,
  }
}
