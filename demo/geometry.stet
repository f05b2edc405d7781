// The ray tracer's arithmetic, and how its values are written as words.

// A ray that starts on a surface mustn't hit that surface again.
const min_distance = 1e-6

pub data Vec3 { x: F64, y: F64, z: F64 }
pub data Ray { origin: Vec3, direction: Vec3 }
pub data Hit { distance: F64, normal: Vec3 }

pub fn Vec3.new(x: F64, y: F64, z: F64) -> Vec3 { Vec3 { x, y, z } }
pub fn Vec3.dot(self, other: Vec3) -> F64 { @x * other.x + @y * other.y + @z * other.z }
pub fn Vec3.unit(self) -> Vec3 { @scaled(1.0 / @dot(self).sqrt()) }
fn Vec3.scaled(self, by: F64) -> Vec3 { Vec3(@x * by, @y * by, @z * by) }
fn Vec3.plus(self, other: Vec3) -> Vec3 { Vec3(@x + other.x, @y + other.y, @z + other.z) }
fn Vec3.minus(self, other: Vec3) -> Vec3 { @plus(other.scaled(-1.0)) }

pub fn Ray.at(self, distance: F64) -> Vec3 { @origin.plus(@direction.scaled(distance)) }

pub fn Ray.hit_floor(self, level: F64) -> Hit? {
  if @direction.y >= 0.0 { return none }
  Hit { distance: (level - @origin.y) / @direction.y, normal: Vec3(0.0, 1.0, 0.0) }
}

pub fn Ray.hit_sphere(self, center: Vec3, radius: F64) -> Hit? {
  to_center = center.minus(@origin)
  closest = to_center.dot(@direction)
  half_chord_squared = radius * radius - to_center.dot(to_center) + closest * closest
  if half_chord_squared < 0.0 { return none }

  distance = closest - half_chord_squared.sqrt()
  if distance < min_distance { return none }
  Hit { distance, normal: @at(distance).minus(center).unit() }
}

fn Vec3.words(self) -> List<u64> { [@x.bits(), @y.bits(), @z.bits()] }
pub fn Ray.words(self) -> List<u64> { @origin.words() + @direction.words() }
pub fn Hit.words(self) -> List<u64> { [@distance.bits()] + @normal.words() }

pub fn Vec3.from_words(words: [u64]) -> Vec3 {
  Vec3(F64.from_bits(words[0]), F64.from_bits(words[1]), F64.from_bits(words[2]))
}

pub fn Ray.from_words(words: [u64]) -> Ray {
  Ray { origin: Vec3.from_words(words[..3]), direction: Vec3.from_words(words[3..]) }
}

pub fn Hit.from_words(words: [u64]) -> Hit {
  Hit { distance: F64.from_bits(words[0]), normal: Vec3.from_words(words[1..]) }
}
