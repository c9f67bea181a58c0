# Reviews

## 2027-01-07, at 12789b5

Two bugs, both in saved data that README.md says is handled. Neither is in snapping.

**Tried,** from a separate program that adds the package, against a model written for this review:
- 60,000 tracks among all 24 conventions, with and without snapping. They had locks, ties, noise around
  both margins, angles up to 1e308 and previous angles up to 1e8. The tolerance, lock, the nearest
  triple, the standard ranges, and how far snapping moves an angle all held, and no snapped 0 was -0.
- 120,000 poses on round, uneven and hinged joints, with rest poses, slanted axes, and limits from 0 and
  1e-12 to π. Hits, clamped poses, readings and signs were right. Within 1e-6 of a reversed axis, only
  the sign, and that the answer is within the limits and untouched if it has no hits, were checked.
- Rule 8, on 60,000 clamped poses saved in each of its four ways. None got a hit.
- Locked poses, reversed axes and whole-degree keys, saved to six places and in 32-bit floats.
- README.md's three examples, which print what they say. A million samples take 0.2 s, or 0.4 s snapped.

### Bug 1: lock is missed in wound angles that were kept in 32-bit floats, and the track jumps

**Input.** `convert_track` from xyz to zyx, with no previous sample. This is a climb at a yaw of 120°,
with pitches of 80°, 90° and 100°. Its first and third angles are wound by about three turns, so the
middle sample is (990°, -30°, -990°). Each number is a 32-bit float.

    (17.479618072509766, -0.5148495435714722, -17.178836822509766)
    (17.278759002685547, -0.5235987901687622, -17.278759002685547)
    (17.077899932861328, -0.5148495435714722, -17.378681182861328)

**Right answer.** About (120°, 80°, 0°), (120°, 90°, 0°), (120°, 100°, 0°), with the middle one locked,
as the same track gives in 64-bit floats. README.md says "A locked pose still counts as locked after it's
been through 32-bit floats". Its two exceptions are for six places, and this track is neither wound by
four turns nor locked in xyz. The package's own tracks wind like this.

**What it did.** The middle sample is (60°, 90.00006°, -60°), and isn't locked. So the yaw and the roll
each jump by 60° and back. Of 30,000 locked poses with each angle wound by up to 2 turns more, none was
missed. With up to 3 turns it was 1.7%, with 5 it was 15%, and with 10 it was 48%.

### Bug 2: a fully folded hinge that was saved to six places is clamped straight

**Input.** `Joint.uneven` with axis x, bend axis y, a bend of 0° to 180°, all other limits 0, and a rest
pose of 45° about z. Clamp the quaternion (0, -0.382683, 0.923880, 0), which is that joint bent by 180°,
to six places.

**Right answer.** It comes back untouched and reads as (180°, 0°, 0°), as it does unrounded, in 32-bit
floats, or with a rest pose of 90°. README.md says that "a reversed axis [is] still found in data kept to
six places", apart from two cases that aren't this one. It does warn that saving beyond 150° can give a
hit, but this pose is 1.2e-6 radians from an allowed one, and is moved by a half turn.

**What it did.** It read (0°, 179.99993°, 180°), hit the cone and the max twist, and returned the rest
pose, (0.923880, 0, 0, 0.382683). README.md's knee with this rest pose also gives a bend of 0°, where the
unrounded pose gives 140°. Round cones have it too. With a cone of 180° and a twist of ±10°, reversed
poses saved to six places got a twist hit, and were turned by up to 170°, in 32% of cases with a random
rest pose and 12% with a slanted axis. With neither, none did.

### For the owner to decide

These follow the written rules, but could hurt a user.

1. **Should a key that prints as whole always snap?** The tolerance stops some (NOTES.md's first
   question). zyx (2.949606, 1.099557, -1.640609), which is (169°, 63°, -94°) to six places, gives
   (169°, 63°, -93.999972°) in zyx. That happens to 0.1% of whole-degree keys saved so, and to 1.4% at lock.
   Nothing tells the caller.
2. **Is 0.00005° wide enough for the ticket's camera?** Its 360 keys, saved as xyz to six places, all
   come back at pitches up to 27°. At 45° the roll has 27 different values, at 60° it has 77, and at 80°
   it has 268. Of random whole-degree keys saved that way, 20% keep some noise.
3. **Should a first angle that's all but whole snap at lock?** After (25.00002°, 80°, 0°), it stays at
   25.00002° for as long as the lock lasts (NOTES.md's second question). If the sample before was snapped
   too, this is rare.
4. **May a snapped track differ from the unsnapped one by more than 0.00005°?** Each sample follows the
   snapped one before it, as the ticket asks. So yaws of 0.00002°, 180.00001° and 190°, at a pitch of 20°,
   snap to 0°, -180° and -170°, and the half turn goes the other way. And zyx (25.00004°, 80°, 0°),
   (25.00004°, 90°, -4.99992°) ends with a third angle of -5°, which is 0.00008° from the unsnapped one.
   Rule 12 holds only for one sample, given the same previous one.

## 2027-01-07, second review, at ca28bcd

One new bug, again in saved data. The code hasn't changed, so the two above are still open.

**Tried,** from a separate program that adds the package, mostly where the first review didn't look:
- Old answers. 400,000 conversions, tracks, splits and clamps are bit for bit those from before snapping
  (59b7fbe), and the 300,000 that need no `Joint` are those from before joints (f05f6cd). A development
  build agrees too, as do 300 clamps and snapped triples that were computed as constants.
- 300,000 poses on uneven joints, most with limits or swings at or near 180°, down to 1e-12 from it.
  Those built within the limits were untouched. Every answer was within them and kept its sign, a twist
  in range got no hit, and a quaternion and its negative were clamped alike.
- Against 50-digit arithmetic: `from_quaternion` and `from_axis_angle` at lengths from 1e-323 to 1e308,
  `times`, `rotate`, `angle_to` and `SwingTwist.of`. Also 3,300 clamped swings, with radii down to
  1e-300, of which the worst was 5.6e-10 from the nearest allowed one.
- Which angles snap, on 150,000 triples, against a search of every choice. In 41,000 of them the
  tolerance didn't allow all. Every answer matched bit for bit.
- Rule 8, on 100,000 poses clamped from 150° or more, with each part then moved by the full 5e-7.
- Lock after saving as a quaternion, as an axis and an angle, and as wound angles, and after two saves.
- Held keys, the edges of the refusals, the demo and `stet release`. A caller can't build or edit a
  `Rotation` or `Limits` to get round the checks. A million uneven clamps take 2 s, or 0.4 s on a hinge.

### Bug 3: lock is missed in an axis and an angle that were kept to six places, and the track jumps

**Input.** A zyx climb at a yaw of 120°, with pitches of 80°, 90° and 100°, saved as an axis and an angle
to six places. Load each key with `Rotation.from_axis_angle`. Convert the first with zyx's `to_angles`,
and each of the others with `to_angles_near` and the answer before it.

    (-0.602627, 0.347927, 0.718183), 2.355461
    (-0.654654, 0.377964, 0.654654), 2.418858
    (-0.700583, 0.404482, 0.587859), 2.487191

**Right answer.** About (120°, 80°, 0°), (120°, 90°, 0°), (120°, 100°, 0°), with the middle one locked,
as the same climb gives when it's saved as quaternions to six places. README.md says "A locked pose still
counts as locked after it's been through 32-bit floats or six decimal places". It names no form, and
neither of its exceptions applies: this is one save, and nothing is wound or locked in another convention.

**What it did.** The middle sample is (60.00002°, 89.99994°, -60.00002°), and isn't locked. So the yaw and
the roll each jump by 60° and back. Lock was missed in 1.7% of 60,000 locked poses saved this way, in
orders with three different axes. None was missed in orders that repeat an axis, or in 32-bit floats.
The saved pose is 1.06e-6 radians from lock, so a pitch of exactly 90° would be just beyond the tolerance.

### For the owner to decide

These follow the written rules, but could hurt a user. They're numbered on from the four above.

5. **Should lock survive a second save?** zyx (1.745329, 1.570796, 0) is (100°, 90°, 0°) to six places,
   and is locked. Export its quaternion to six places, as (0.454520, -0.541675, 0.454519, 0.541675), and
   it comes back as (50°, 89.99992°, -50°), unlocked. In orders with three different axes, that happens to
   27% of locked poses, or 3.9% if the angles were in 32-bit floats. README.md limits rule 8 to one save,
   but doesn't say that of lock.
6. **Should an untouched pose be written back with the same digits?** (0.292042, 0.048394, -0.947488,
   0.120984) is scaled as it's loaded, so after a clamp with no hits it's saved with -0.947487. That
   happens to 1.6% of six-place quaternions and 1.2% of 32-bit ones, so cleaning a good file changes it.
7. **Should a held key repeat bit for bit without snapping?** The zyx track (0°, 30°, 30°), (0°, 0°, 0°),
   (0°, 0°, 0°), converted to xyz, has a third angle of -0 and then 0. An exporter that compares bits or
   text would keep both keys. No held key differed in any other way, and none at all with snapping.

## Since those reviews

Bug 2 is fixed. The answers in bugs 1 and 3 stay, and README.md now lists the saves that lock survives.
The owner settled all seven questions as the program had them.
