// Converts a track one sample at a time, and defines what's claimed of both kinds of track.

part of angles

// The arguments of `convert_track`, or of `convert_track_snapped` if it snaps.
type TrackJob { track: [Angles], from: Convention, to: Convention, previous: Angles?, snaps: Bool }

fn TrackJob.run(self) -> List<Sample> fails BadSample {
  var samples = List<Sample>(), last = @previous
  samples.reserve(@track.size)
  for index, angles in @track {
    invariant samples.size == index and identical(last, @angles_before(index, samples))
    invariant identical(last, @reached(index))

    // This is why the sample that fails is the first bad one.
    invariant @converts_up_to(index)

    sample = @convert_one(angles, last) catch e { fail BadSample { index, problem: e } }
    samples.push(sample)
    last = sample.angles
  }

  samples
}

fn TrackJob.convert_one(self, angles: Angles, before: Angles?) -> Sample fails Problem {
  if @snaps {
    convert_snapped(angles, @from, @to, before)
  } else {
    convert(angles, @from, @to, before)
  }
}

// Whether no sample is refused, and each is converted following on from the one before it.
spec fn TrackJob.gives(self, samples: [Sample]) -> Bool {
  samples.size == @track.size
    and @converts_up_to(@track.size)
    and every i, sample in samples { @follows(sample, @track[i], @angles_before(i, samples)) }
}

// Whether a sample is what the public call returns for the given angles, and keeps its first angle
// at lock. This names those calls itself, so that a slip in `convert_one` can't go unnoticed.
spec fn TrackJob.follows(self, sample: Sample, given: Angles, before: Angles?) -> Bool {
  (first, first_before) = (sample.angles.first, before?.first else 0.0)
  if @snaps {
    convert_snapped(given, @from, @to, before) returns snapped
      and identical(sample, snapped)
      and (not sample.is_locked or snap.keeps_value(first, first_before))
  } else {
    convert(given, @from, @to, before) returns plain
      and identical(sample, plain)
      and (not sample.is_locked or identical(first, first_before))
  }
}

// Whether `bad` names the first sample that `convert` refuses, and its problem.
spec fn TrackJob.stops_at(self, bad: BadSample) -> Bool {
  0 <= bad.index < @track.size
    and @converts_up_to(bad.index)
    and not @converts_up_to(@track.size)
    and convert(@track[bad.index], @from, @to, @reached(bad.index)) fails refusal
    and refusal == bad.problem
}

// Whether each of the first `count` samples is finite, and comes after angles that can be followed.
spec fn TrackJob.converts_up_to(self, count: Int) -> Bool {
  every i, angles in @track {
    if i < count { can_convert(angles, @reached(i)) }
  }
}

// The angles that a track has reached, once `count` samples have been converted one after another.
spec fn TrackJob.reached(self, count: Int) -> Angles? {
  if not (0 < count <= @track.size) { return @previous }
  before = @reached(count - 1)
  if @convert_one(@track[count - 1], before) returns sample { sample.angles } else { before }
}

// The angles that the sample at `index` follows on from.
spec fn TrackJob.angles_before(self, index: Int, samples: [Sample]) -> Angles? {
  if 0 < index <= samples.size { samples[index - 1].angles } else { @previous }
}
