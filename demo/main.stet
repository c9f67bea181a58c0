// A program that uses the package. It converts a flight's angles, and then limits a shoulder.

import angles { Angles, Convention, Hits, Limits }
import vectors { vec3 }

// An aircraft's yaw, pitch and roll, and the same axes in the order that a camera rig turns them.
const aircraft = Convention { order: :zyx }
const rig = Convention { order: :xyz }

fn in_degrees(triple: Angles) -> Text {
  (first, second, third) = triple.to_degrees()
  [first, second, third].map(degrees => degrees.to_fixed(1).pad_start(7)).join("")
}

// The aircraft pitches up through the vertical. Converted one at a time, its yaw and roll flip by a
// half turn there, but as a track they stay where they were.
fn fly_over_the_top() {
  recording = [70.0, 80.0, 90.0, 100.0, 110.0].map(
    pitch => angles.convert(Angles.from_degrees(30.0, pitch, 10.0), aircraft, rig).angles
  )

  Console.print("       recorded (xyz) |  one at a time (zyx) |     as a track (zyx)")
  for index, sample in angles.convert_track(recording, from: rig, to: aircraft) {
    alone = angles.convert(recording[index], from: rig, to: aircraft)
    columns = [recording[index], alone.angles, sample.angles].map(in_degrees).join(" |")
    Console.print(if sample.is_locked { "{columns}  gimbal lock" } else { columns })
  }
}

fn describe(hits: Hits) -> Text {
  var names = List<Text>()
  if hits.cone { names.push("cone") }
  if hits.min_twist { names.push("min twist") }
  if hits.max_twist { names.push("max twist") }
  if names.is_empty() { "untouched" } else { names.join(", ") }
}

// The arm lies along x. It may swing by 60 degrees, and twist from -20 to 45.
fn limit_a_shoulder() {
  shoulder = Limits.new(
    axis: vec3(1.0, 0.0, 0.0),
    cone: 60.0.to_radians(),
    min_twist: (-20.0).to_radians(),
    max_twist: 45.0.to_radians(),
  )

  Console.print("           pose (zyx) |        clamped (zyx)")
  for (yaw, pitch, roll) in [(20.0, 10.0, 5.0), (100.0, 0.0, 5.0), (50.0, 50.0, 90.0)] {
    pose = Angles.from_degrees(yaw, pitch, roll)
    clamped = shoulder.clamp(aircraft.to_rotation(pose))
    allowed = if clamped.hits.any() {
      aircraft.to_angles_near(clamped.rotation, pose).angles
    } else {
      pose
    }

    Console.print("{in_degrees(pose)} |{in_degrees(allowed)}  {describe(clamped.hits)}")
  }
}

fn main() {
  fly_over_the_top()
  Console.print("")
  limit_a_shoulder()
}
