// One pigeon as it appears in one frame.
import ../rules/birds { Band, Plumage }
import ./geometry { Point, jitter }

// `peck` runs from 0 with the head up to 1 at the ground, and `flap` from -1 to 1.
pub type Pose = standing(peck: F64) | flying(flap: F64)

// `place` is where its feet are. At size 1, it's about 36 units long and as many tall.
pub data Figure {
  id: Int,
  place: Point,
  size: F64,
  plumage: Plumage,
  bands: List<Band> = [],
  // Whether it had a band when it came to today's trap or spotter.
  came_banded: Bool = false,
  faces_left: Bool = false,
  pose: Pose = :standing(0.0),
}

// How far along something is that starts at `start` and takes `duration`, from 0 to 1.
pub fn progress(seconds: F64, start: F64, duration: F64) -> F64 {
  ((seconds - start) / duration).clamp(0, 1)
}

// Each bird pecks now and then, to a rhythm of its own.
pub fn idling(id: Int, seconds: F64) -> Pose {
  beat = (seconds * (1.0 + jitter(id, 5)) + 40.0 * jitter(id, 6)).sin()
  :standing(progress(beat, 0.92, 0.07))
}

pub fn flapping(id: Int, seconds: F64) -> Pose { :flying((seconds * 17.0 + F64(id)).sin()) }

// This bird on its way to its place, which it reaches when `done` is 1.
pub fn Figure.arriving(self, from: Point, done: F64, seconds: F64) -> Figure {
  if done >= 1.0 { return self }

  left = (1.0 - done) * (1.0 - done)
  lift = 120.0 * done * (1.0 - done)
  Figure {
    ..self,
    place: @place.moved((from.x - @place.x) * left, (from.y - @place.y) * left - lift),
    faces_left: from.x > @place.x,
    pose: flapping(@id, seconds),
  }
}

// The bird whose body is closest to a point, if any is within reach of it.
pub fn nearest(birds: [Figure], point: Point) -> Figure? {
  closest = try birds.min_by(bird => bird.distance_to(point))
  if closest.distance_to(point) < 24.0 { closest } else { none }
}

pub fn Figure.body(self) -> Point { @place.moved(0, -17.0 * @size) }

fn Figure.distance_to(self, point: Point) -> F64 {
  (@body().x - point.x).hypot(@body().y - point.y)
}
