# Notes

## Open questions about the spec
- **Do the three turns go about moving axes or fixed ones?** The spec doesn't say, and sources use
  both. Both are offered for all twelve orders. Moving (intrinsic) axes are the default.
- **What is "nearest"?** Taken as the least sum of the squared changes in the three angles. At gimbal
  lock, "the first angle keeps its previous value" comes first, though sharing the change between the
  first and third angles would be nearer.
- **What does the first angle keep when there's no previous sample?** It's 0.
- **What is the tolerance?** The spec leaves it to be stated. It's 1e-6 radians, so that data that
  went through 32-bit floats or six decimal places can still count as locked. At six places, lock can
  be missed in two rare cases: the recorded angles are wound by more than four turns, or they're at
  lock in their own convention too, as when xyz (135°, 90°, 135°) in radians is converted to yzx.
  Covering those would take a `lock_margin` of 1.2e-6, and so a tolerance of about 2e-6.
- **Should angles that are equally near, but for rounding, count as a tie?** They don't. So a yaw of
  180° comes back as -180° at some pitches and rolls. A small allowance would make it always 180°.
- **Should a track look ahead at gimbal lock?** It doesn't, since the first angle has to keep its
  previous value. So zxz (0°, 0°, 0°), (120°, 0°, 0°), (120°, 1°, 0°) comes back as (0°, 0°, 0°),
  (0°, 0°, 120°), (-60°, -1°, 180°). A track that starts at lock can jump in the same way.
- **What shape is the cone?** Circular, and centered on the twist axis.
- **Should rule 7 reach the calls that can't fail, and an empty track?** They're left as they were,
  since none gives a wrong answer that's finite: `rotate` and the conversions of degrees pass a bad
  number on, and an empty track never reads `previous`. `rotate` can also overflow for a vector longer
  than the largest float, even if each part of the answer would fit. README.md says which calls refuse
  what.

## Rules that must always hold
1. My converted angles describe the rotation that I gave, within the tolerance, even at gimbal lock.
2. My angles don't jump when they needn't: I get the equivalent triple nearest the previous sample.
3. At gimbal lock I'm told so, and my first angle keeps its previous value.
4. My converted track has exactly one sample for each one that I gave, in the same order.
5. An orientation within my limits, or up to 1e-5 radians over them, comes back untouched.
6. A clamped orientation is within my limits, and I'm told exactly which limits it hit.
7. A bad number is refused. It never crashes my program or comes back as a wrong answer.
8. A pose that was clamped after a hit, and whose swing is at most 150°, is still within my limits
   after one save in 32-bit floats or to six decimal places, as a quaternion or as radians in the
   standard ranges of any convention.
9. Clamping never gives me a quaternion whose dot product with mine is negative.

## Other rules that a user would notice
- If two angles a whole turn apart are equally near, the greater is chosen.
- If the triples on the two sides of gimbal lock are equally near, the one chosen has its second angle
  in the standard range, apart from whole turns.
- Those two rules are about the angles as computed. Rounding can tip a tie either way.
- At gimbal lock, the second angle is given as exactly the locking angle, plus any whole turns.
- A track whose angles wind beyond `max_previous_angle` fails at the next sample.
- A twist range may cross a half turn, as 150° to 210° does. One that spans a whole turn is never hit.
- If the swing reverses the axis, to within `lock_margin`, any twist would fit. `SwingTwist.of` gives
  0. Limits take the allowed twist that's nearest to 0, so only the cone can be hit.
