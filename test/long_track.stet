// Converts a million samples of a body that keeps tumbling, and checks that nothing has drifted.
// Then it snaps as many whole-degree keys that were saved to six places.

import angles { Angles, Convention }

const size = 1_000_000

// By the end, the first angle has made some 170,000 turns.
fn tumble(index: Int) -> Angles {
  time = F64(index)
  Angles { first: 0.3 + 1.1 * time, second: 0.2 + 0.37 * time, third: -0.7 * time }
}

fn main() {
  follow_a_tumble()
  snap_a_pan()
}

fn follow_a_tumble() {
  (body, source) = (Convention { order: :zyx }, Convention { order: :yxy, frame: :extrinsic })
  recording = List.filled_by(size, index => angles.convert(tumble(index), body, source).angles)
  start = Clock.monotonic()
  samples = angles.convert_track(recording, from: source, to: body)
  Console.print("converted {samples.size} samples in {Clock.monotonic() - start}")
  if samples.size != size { panic("the track has the wrong number of samples") }
  for index, sample in samples {
    (found, expected) = (sample.angles, tumble(index))
    if not (body.to_rotation(found).angle_to(body.to_rotation(expected)) <= angles.tolerance) {
      panic("sample {index} is a different rotation")
    }

    is_on_course = found.first.is_near(expected.first, 1e-6)
      and found.second.is_near(expected.second, 1e-6)
      and found.third.is_near(expected.third, 1e-6)
    if not (is_on_course or sample.is_locked) { panic("sample {index} has left the tumble") }
  }
}

// A level camera turns by a degree for each sample, and so makes some 2,800 turns.
fn snap_a_pan() {
  (body, source) = (Convention { order: :zyx }, Convention { order: :xyz })
  keys = List.filled_by(size, index => Angles.from_degrees(F64(index), 20.0, 0.0))
  recording = keys.map(key => {
    Angles { first, second, third } = angles.convert(key, body, source).angles
    Angles { first: first.round_to(6), second: second.round_to(6), third: third.round_to(6) }
  })

  start = Clock.monotonic()
  samples = angles.convert_track_snapped(recording, from: source, to: body)
  Console.print("snapped {samples.size} samples in {Clock.monotonic() - start}")
  if samples.map(sample => sample.angles) != keys { panic("the keys didn't all come back") }
}
