# Notes

## Open questions
- **May two gears share an axle?** Seen from the front, a gear that meshes with the smaller of the two would overlap the larger without meshing, and SPEC.md says that gears that appear to touch are meshed. So for now a shared axle carries a gear and a pulley, or two pulleys, and never two gears.

## Rules that must always hold
1. Gears that appear to touch count as meshed, and no others do.
2. Every speed is the exact fraction that the printed tooth counts and pulley sizes give.
3. A machine is called jammed only when a loop demands two different motions of one wheel, and a machine with such a loop is never said to turn.
4. The key answers the picture that I was given: if I read the picture correctly, I get the key's answer.
5. I can read the picture: teeth fall into gaps, and nothing hides a wheel, a number or the bucket.
6. The question doesn't give its answer away.
