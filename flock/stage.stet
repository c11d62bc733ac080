// The backdrop that the birds fly on, and the settings that a designer chooses for them.

import vectors

// A position or a velocity. Any unit of length will do, such as pixels or meters.
pub type Point = vectors.Vec2<F32>

// The sums square lengths and divide one by another. These limits keep that within an F32's range.
pub const max_length: F32 = 1e6
pub type Length = F32 where 1e-6 <= it <= max_length

// A side is long enough for the lengths that `Settings.new` takes from it.
pub type Side = F32 where 1e-3 <= it <= max_length

// With longer frames, birds would overshoot each turn and shake.
pub type FrameRate = F32 where 20.0 <= it <= 1e6

// Scales one of the urges, where 1 is its usual strength. Much more would overshoot within a frame.
pub type Strength = F32 where 0.0 <= it <= 5.0

// The backdrop runs from (0, 0) to (width, height).
pub data Settings {
  width: Side,
  height: Side,
  speed_limit: Length,  // This is the distance in a second.
  frames_per_second: FrameRate,
  sight: Length,    // A bird follows the flockmates within this distance.
  spacing: Length,  // It pushes away from those within this one.
  berth: Length,    // It comes no nearer than this to a dancer's position.
  separation: Strength = 1.0,
  alignment: Strength = 1.0,
  cohesion: Strength = 1.0,
}

// Returns settings that are in proportion to the backdrop, whatever its unit is.
pub fn Settings.new(width: Side, height: Side) -> Settings {
  claim never panics

  size = min(width, height)
  prove 1e-3 <= size <= 1e6
  Settings {
    width,
    height,
    speed_limit: size * 0.4,
    frames_per_second: 60.0,
    sight: size * 0.06,
    spacing: size * 0.028,
    berth: size * 0.09,
  }
}

// The backdrop and the frame rate are the projector's, which doesn't change during a show.
pub type SettingsProblem = width_differs | height_differs | frames_per_second_differs

SettingsProblem is Shown {
  fn text(self) -> Text {
    match self {
      :width_differs => "a flock's width can't change"
      :height_differs => "a flock's height can't change"
      :frames_per_second_differs => "a flock's frames per second can't change"
    }
  }
}

pub fn check_same_projector(a: Settings, b: Settings) fails SettingsProblem {
  if a.width != b.width { fail :width_differs }
  if a.height != b.height { fail :height_differs }
  if a.frames_per_second != b.frames_per_second { fail :frames_per_second_differs }
}

pub fn Settings.size(self) -> Point { Point { x: @width, y: @height } }
pub fn Settings.shorter_side(self) -> F32 { min(@width, @height) }

// This is false for a NaN.
pub fn Settings.is_on_backdrop(self, point: Point) -> Bool {
  0.0 <= point.x <= @width and 0.0 <= point.y <= @height
}

// An F64 holds the square of an F32 exactly, so rounding can't hide a speed that's too high.
pub fn is_within_limit(velocity: Point, limit: Length) -> Bool {
  velocity.to_f64().length_squared() <= F64(limit) * F64(limit)
}

pub fn Settings.is_in_berth(self, point: Point, dancer: Point) -> Bool {
  (point.to_f64() - dancer.to_f64()).length_squared() < F64(@berth) * F64(@berth)
}
