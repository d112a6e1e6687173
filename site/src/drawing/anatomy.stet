// A seahorse's body, grown around a curved spine. It faces right, and the curl of its tail is at
// the origin. So two that face each other on one perch have their tails linked.
import ./vector { Vector, polygon }

data Joint { x: F64, y: F64, radius: F64 }

// These run from the neck to the tip of the tail.
const joints = [
  (-27.0, -80.0, 5.0), (-34.5, -73.0, 5.6), (-35.0, -63.0, 7.6), (-30.0, -53.0, 11.0),
  (-27.0, -42.0, 11.6), (-29.0, -30.0, 8.4), (-31.0, -18.0, 5.6), (-29.0, -6.0, 4.6),
  (-22.0, 5.0, 4.0), (-11.0, 11.5, 3.4), (1.0, 11.0, 2.9), (8.5, 4.0, 2.5), (8.0, -4.5, 2.1),
  (1.0, -8.5, 1.8), (-5.0, -5.0, 1.5), (-4.5, 1.0, 1.2), (0.0, 2.0, 0.7),
].map(((x, y, radius)) => Joint { x, y, radius })

const slices_per_joint = 6
const slices_per_ring = 3

// A cut across the body, from its back to its front.
data Slice { back: Vector, front: Vector }

const slices = slice_body()

pub const body =
  polygon(slices.map(slice => slice.back) + slices.reversed().map(slice => slice.front))

// The paler strip down the front.
pub const breast = polygon(
  slices.map(slice => slice.back.toward(slice.front, 0.58))
    + slices.reversed().map(slice => slice.front)
)

// The seams between the bony rings.
pub const rings = slices.chunks(slices_per_ring)
  .map(ring => "M {ring[0].back.svg()} L {ring[0].front.svg()}")
  .join(" ")

fn slice_body() -> List<Slice> {
  List.filled_by((joints.size - 1) * slices_per_joint, index => {
    along = F64(index) / F64(slices_per_joint)
    (here, next) = (spine_at(along), spine_at(along + 0.01))
    heading = (next.y - here.y).atan2(next.x - here.x)
    (x, y) = (heading.sin() * here.radius, -heading.cos() * here.radius)

    // Each ring has a knob on the back.
    knob = if index % slices_per_ring == 0 { 1.24 } else { 1.0 }
    center = Vector { x: here.x, y: here.y }
    Slice { back: center.moved(-x * knob, -y * knob), front: center.moved(x, y) }
  })
}

// A smooth curve through the joints, where `along` counts joints from the neck.
fn spine_at(along: F64) -> Joint {
  index = along.floor().to_int_clamped()
  near = [-1, 0, 1, 2].map(step => joints[(index + step).clamp(0, joints.size - 1)])
  share = along - F64(index)
  Joint {
    x: catmull_rom(near.map(joint => joint.x), share),
    y: catmull_rom(near.map(joint => joint.y), share),
    radius: catmull_rom(near.map(joint => joint.radius), share),
  }
}

fn catmull_rom(values: [F64], t: F64) -> F64 {
  (a, b, c, d) = (values[0], values[1], values[2], values[3])
  b + 0.5 * t * (c - a + t * (2.0 * a - 5.0 * b + 4.0 * c - d + t * (3.0 * (b - c) + d - a)))
}
