# Notes

## Rules that must always hold
1. My converted angles describe the rotation that I gave, within the tolerance, even at gimbal lock.
2. My angles don't jump when they needn't: I get the equivalent triple nearest the previous sample.
3. At gimbal lock I'm told so, and my first angle keeps its previous value. A pose is locked just when
   it's within the lock margin as I give it.
4. My converted track has exactly one sample for each one that I gave, in the same order.
5. On any joint, a pose within my limits, or up to 1e-5 radians over them, comes back bit for bit, with
   no hits. A swing is over by as much as clamping it would turn the twist axis.
6. On any joint, a clamped pose is within my limits, and I'm told exactly which limits it hit.
7. A bad number is refused. It never crashes my program or comes back as a wrong answer.
8. A pose that was clamped after a hit, and whose swing is at most 150° from rest, is still within my
   limits after one save in 32-bit floats or to six decimal places, as a quaternion or as radians in
   the standard ranges of any convention.
9. Clamping never gives me a quaternion whose dot product with mine is negative.
10. A clamped swing is the nearest allowed one. In an uneven cone, that's in the plane of bend and side,
    to within 1e-9 radians, from the short or the long reading, whichever is nearer.
11. Clamping a swing never changes a twist that's in range.
12. Snapping never moves an angle by more than 0.00005°, and never changes whether lock is reported. That
    bound is for one sample, given the same previous one. A whole snapped track may differ by more from an
    unsnapped one.
13. On any joint, my axis counts as reversed just when the swing is within 1e-5 radians of 180°, in
    clamping, reading and splitting alike. A swing of 180° still counts after one save in 32-bit floats or
    to six places: as a quaternion, as an axis and an angle, or as radians in the standard ranges of any
    convention.
14. Lock survives every save that README.md says it does, in every convention.

## Other rules that a user would notice
- The nearest triple is the one with the least sum of the squared changes in its three angles. At
  gimbal lock, keeping the first angle comes first, though sharing the change with the third would be
  nearer.
- If two angles a whole turn apart are equally near, the greater is chosen.
- If the triples on the two sides of gimbal lock are equally near, the one chosen has its second angle
  in the standard range, apart from whole turns.
- Those two rules are about the angles as computed. Rounding can tip a tie either way, so a yaw of
  180° comes back as -180° at some pitches and rolls.
- At gimbal lock, the second angle is given as exactly the locking angle, plus any whole turns.
- A track never looks ahead at gimbal lock. So zxz (0°, 0°, 0°), (120°, 0°, 0°), (120°, 1°, 0°) comes
  back as (0°, 0°, 0°), (0°, 0°, 120°), (-60°, -1°, 180°). One that starts at lock can jump likewise.
- A track whose angles wind beyond `max_previous_angle` fails at the next sample.
- With snapping, the nearest triple is chosen first. Then each angle within 0.00005° of a whole number
  of degrees becomes that number, bit for bit as `Angles.from_degrees` makes it, and never -0. Wound
  angles stay wound. In a track, each sample follows on from the snapped one before it.
- The 0.00005° is measured in radians, on the move itself. So an angle that's over by a rounding error
  stays as it is, even if `to_degrees` rounds it back to within that.
- If the tolerance allows a choice of as many angles to snap, the earlier ones are snapped.
- At gimbal lock, snapping gives a previous first angle of -0 as 0, which is the same value.
- Without snapping, an angle of 0 may come back as -0, so a held key can give -0 and then 0.
- Snapping is a second pair of calls, and not a parameter, so a program may keep `convert` or
  `convert_track` in a variable.
- A round cone is centered on the twist axis.
- A twist range may cross a half turn, as 150° to 210° does. One that spans a whole turn is never hit.
- Any twist would fit a reversed axis, so it has none of its own for rule 11 to keep. In clamping, such a
  pose is within the limits if any allowed twist puts its swing in the cone. Otherwise it takes the
  allowed twist that's nearest to 0, so only the cone can be hit.
- `SwingTwist.of` and `read` give a reversed axis a twist of 0, so a reading never depends on the limits.
- `bad_cone`'s message gives the range of a round cone, of a max bend or side, and of a min one.
