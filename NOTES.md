# Notes

## Rules that must always hold
1. My converted angles describe the rotation that I gave, within the tolerance, even at gimbal lock.
2. My angles don't jump when they needn't: I get the equivalent triple nearest the previous sample.
3. At gimbal lock I'm told so, and my first angle keeps its previous value.
4. My converted track has exactly one sample for each one that I gave, in the same order.
5. An orientation within my limits, or up to 1e-5 radians over them, comes back untouched.
6. A clamped orientation is within my limits, and I'm told exactly which limits it hit.
7. A bad number is refused. It never crashes my program or comes back as a wrong answer.
8. A pose that was clamped after a hit, and whose swing is at most 150°, is still within my limits
   after one save in 32-bit floats or to six decimal places, as a quaternion or as radians in the
   standard ranges of any convention.
9. Clamping never gives me a quaternion whose dot product with mine is negative.

## Other rules that a user would notice
- The nearest triple is the one with the least sum of the squared changes in its three angles. At
  gimbal lock, keeping the first angle comes first, though sharing the change with the third would be
  nearer.
- If two angles a whole turn apart are equally near, the greater is chosen.
- If the triples on the two sides of gimbal lock are equally near, the one chosen has its second angle
  in the standard range, apart from whole turns.
- Those two rules are about the angles as computed. Rounding can tip a tie either way, so a yaw of
  180° comes back as -180° at some pitches and rolls.
- At gimbal lock, the second angle is given as exactly the locking angle, plus any whole turns.
- A track never looks ahead at gimbal lock. So zxz (0°, 0°, 0°), (120°, 0°, 0°), (120°, 1°, 0°) comes
  back as (0°, 0°, 0°), (0°, 0°, 120°), (-60°, -1°, 180°). One that starts at lock can jump likewise.
- A track whose angles wind beyond `max_previous_angle` fails at the next sample.
- The cone is circular, and centered on the twist axis.
- A twist range may cross a half turn, as 150° to 210° does. One that spans a whole turn is never hit.
- If the swing reverses the axis, to within `lock_margin`, any twist would fit. `SwingTwist.of` gives
  0. Limits take the allowed twist that's nearest to 0, so only the cone can be hit.
