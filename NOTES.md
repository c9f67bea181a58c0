# Notes

## Open questions
- **Which twist does a reversed axis have in an uneven cone?** The ticket says "as today", which is the
  allowed twist nearest to 0. But there the twist decides which way the swing points, so a knee that
  may bend 180° and twist 10° would get a hit at (180°, 0°, 5°), against rules 5 and 6. So such a pose
  is within the limits if any allowed twist puts its swing in the cone. Otherwise it's as today.
- **And in a reading?** It's 0, as in `SwingTwist.of`, so that a reading never depends on the limits.
- **May `bad_cone`'s message change?** It says "from 0 to pi radians", which is misleading for a min
  bend or side. It's kept, since today's programs have to get the same answers.

## Rules that must always hold
1. My converted angles describe the rotation that I gave, within the tolerance, even at gimbal lock.
2. My angles don't jump when they needn't: I get the equivalent triple nearest the previous sample.
3. At gimbal lock I'm told so, and my first angle keeps its previous value.
4. My converted track has exactly one sample for each one that I gave, in the same order.
5. On any joint, a pose within my limits, or up to 1e-5 radians over them, comes back bit for bit, with
   no hits. A swing is over by as much as clamping it would turn the twist axis.
6. On any joint, a clamped pose is within my limits, and I'm told exactly which limits it hit.
7. A bad number is refused. It never crashes my program or comes back as a wrong answer.
8. A pose that was clamped after a hit, and whose swing is at most 150° from rest, is still within my
   limits after one save in 32-bit floats or to six decimal places, as a quaternion or as radians in
   the standard ranges of any convention.
9. Clamping never gives me a quaternion whose dot product with mine is negative.
10. A clamped swing is the nearest allowed one. In an uneven cone, that's in the plane of bend and side,
    to within 1e-9 radians, from the short or the long reading, whichever is nearer.
11. Clamping a swing never changes a twist that's in range.

## Other rules that a user would notice
- The nearest triple is the one with the least sum of the squared changes in its three angles. At
  gimbal lock, keeping the first angle comes first, though sharing the change with the third would be
  nearer.
- If two angles a whole turn apart are equally near, the greater is chosen.
- If the triples on the two sides of gimbal lock are equally near, the one chosen has its second angle
  in the standard range, apart from whole turns.
- Those two rules are about the angles as computed. Rounding can tip a tie either way, so a yaw of
  180° comes back as -180° at some pitches and rolls.
- At gimbal lock, the second angle is given as exactly the locking angle, plus any whole turns.
- A track never looks ahead at gimbal lock. So zxz (0°, 0°, 0°), (120°, 0°, 0°), (120°, 1°, 0°) comes
  back as (0°, 0°, 0°), (0°, 0°, 120°), (-60°, -1°, 180°). One that starts at lock can jump likewise.
- A track whose angles wind beyond `max_previous_angle` fails at the next sample.
- A round cone is centered on the twist axis.
- A twist range may cross a half turn, as 150° to 210° does. One that spans a whole turn is never hit.
- If the swing reverses the axis, to within `lock_margin`, any twist would fit. `SwingTwist.of` gives
  0. Limits take the allowed twist that's nearest to 0, so only the cone can be hit. An uneven cone
  isn't hit if some other allowed twist would avoid that.
