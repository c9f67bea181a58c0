# Notes

## Rules that must always hold
1. My converted angles describe the rotation that I gave, within the tolerance, even at gimbal lock.
2. My angles don't jump when they needn't: I get the equivalent triple nearest the previous sample.
3. At gimbal lock I'm told so, and my first angle keeps its previous value. A pose is locked just when
   it's within the lock margin as I give it, and lock survives every save that README.md says it does.
4. My converted track has exactly one sample for each one that I gave, in the same order.
5. Given the same previous sample, snapping never moves an angle by more than 0.00005°, and never changes
   whether lock is reported.
6. On any joint, a pose within my limits, or up to 1e-5 radians over them, comes back bit for bit, with
   no hits. A swing is over by as much as clamping it would turn the twist axis.
7. On any joint, I'm told exactly which limits a pose hit. The clamped pose is within my limits, and stays
   so after every save that README.md says it does.
8. A clamped swing is the nearest allowed one, and clamping it never changes a twist that's in range. A
   reversed axis has no twist of its own to keep.
9. Clamping never gives me a quaternion whose dot product with mine is negative.
10. On any joint, my axis counts as reversed just when the swing is within 1e-5 radians of 180°, in
    clamping, reading and splitting alike. A swing of 180° still counts after every save that README.md says
    it does.
11. A bad number is refused. It never crashes my program or comes back as a wrong answer.

## Other rules that a user would notice
- The nearest triple is the one with the least sum of the squared changes in its three angles. At
  gimbal lock, keeping the first angle comes first, though sharing the change with the third would be
  nearer.
- Of two equally near angles a whole turn apart, the greater is chosen. Of two equally near triples on
  either side of gimbal lock, the one chosen has its second angle in the standard range, apart from whole
  turns. Rounding can tip a tie either way, so a yaw of 180° comes back as -180° at some pitches and rolls.
- At gimbal lock, the second angle is given as exactly the locking angle, plus any whole turns.
- A track never looks ahead at gimbal lock. So zxz (0°, 0°, 0°), (120°, 0°, 0°), (120°, 1°, 0°) comes
  back as (0°, 0°, 0°), (0°, 0°, 120°), (-60°, -1°, 180°). One that starts at lock can jump likewise.
- Snapping's 0.00005° is measured in radians, on the move itself. So an angle that's over by a rounding
  error stays as it is, even if `to_degrees` rounds it back to within that.
- Without snapping, an angle of 0 may come back as -0, so a held key can give -0 and then 0.
- If several things are wrong, `Limits.new` names the cone first, then the twist limits and the axis.
  `Joint.uneven` names the twist limits first, then the axis, the cone and the bend axis.
- `bad_cone`'s message gives the range of a round cone, of a max bend or side, and of a min one.
