// Puts the package's answers in forms that tests can compare.

import ./euler { Angles, Sample }
import ./joint { Joint, Reading }
import ./rotation { Rotation }

// How far apart two angles are around the circle.
pub fn arc(a: F64, b: F64) -> F64 { (a - b).sin().atan2((a - b).cos()).abs() }

pub fn parts_of(rotation: Rotation) -> [F64; 4] { [rotation.w, rotation.x, rotation.y, rotation.z] }

pub fn largest_change(a: Angles, b: Angles) -> F64 {
  max((a.first - b.first).abs(), max((a.second - b.second).abs(), (a.third - b.third).abs()))
}

pub fn listed(angles: Angles) -> [F64; 3] { [angles.first, angles.second, angles.third] }

// Unlike `==` on angles, these tell 0 from -0.
pub fn bits(angles: Angles) -> List<u64> { listed(angles).map(angle => angle.bits()) }

// Returns a sample's degrees to five places, and whether it's locked.
pub fn rounded(sample: Sample) -> (F64, F64, F64, Bool) {
  (first, second, third) = sample.angles.to_degrees()
  (first.round_to(5), second.round_to(5), third.round_to(5), sample.is_locked)
}

pub fn to_six_places(rotation: Rotation) -> List<F64> {
  parts_of(rotation).map(part => part.round_to(6))
}

// Returns a pose's bend, side and twist, to three places.
pub fn read_in_degrees(joint: Joint, pose: Rotation) -> List<F64> {
  Reading { bend, side, twist } = joint.read(pose) else panic("the cone should be uneven")
  [bend, side, twist].map(angle => angle.to_degrees().round_to(3))
}
