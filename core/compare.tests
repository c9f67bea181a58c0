// Puts the package's answers in forms that tests can compare.

import ./rotation { Rotation }

// How far apart two angles are around the circle.
pub fn arc(a: F64, b: F64) -> F64 { (a - b).sin().atan2((a - b).cos()).abs() }

pub fn parts_of(rotation: Rotation) -> [F64; 4] { [rotation.w, rotation.x, rotation.y, rotation.z] }
