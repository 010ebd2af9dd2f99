# Notes

## Open questions
- **May two gears share an axle?** Seen from the front, a gear that meshes with the smaller of the two would overlap the larger without meshing, and SPEC.md says that gears that appear to touch are meshed. So for now a shared axle carries a gear and a pulley, or two pulleys, and never two gears.
- **Are any sheets in use that were printed before a jam's working kept to its level's speeds?** That fix gave a new machine to about 7% of medium numbers and 5% of hard ones, all of them jammed. A sheet shows no version, so a key that's made now for one of those would show another machine. For now, none are assumed to be in use.
- **Should a level's limit on fractions hold both ways round a jammed loop?** For now it covers every speed that the key prints. An apprentice who goes the other way meets a finer fraction in about 18% of medium jams (such as 57) and 10% of hard ones (1205 gives sixteenths). One who knows the limit could take that as a sign of a jam. Ruling it out would give a new machine to at least 6% of medium numbers and 3% of hard ones, so it's best settled before sheets are printed.
- **Should a failed run leave the old key alone?** For now the key is saved first, so if the question then can't be written, the command exits with 1 and the new key stays, perhaps beside an older question. Each sheet shows its number, which makes the old key again. The alternative is to replace both files or neither, which can't be done for a pipe.

## Rules that must always hold
1. Gears that appear to touch count as meshed, and no others do.
2. Every speed is the exact fraction that the printed tooth counts and pulley sizes give.
3. A machine is called jammed only when a loop demands two different motions of one wheel, and a machine with such a loop is never said to turn.
4. The key answers the picture that I was given: if I read the picture correctly, I get the key's answer.
5. I can read the picture: teeth fall into gaps, and nothing hides a wheel, a number or the bucket.
6. The question doesn't give its answer away.

## Other rules
- Axles are lettered from the motor, A, to the bucket, leaving out I and O.
- Every machine has a mesh, a belt and a shared axle, and no mesh or belt joins two wheels of one size.
- In a machine that turns, every axle makes between 4 and 600 turns a minute.
- On a crowded key, a speed's tag may cover some teeth, or a short piece of a belt or the rope.
- A loop whose directions agree but whose speeds don't is jammed, since belts never slip. A jammed machine's speed is 0.
- `--out` and `--key` replace existing files, and may not name the same one. Without `--out`, `--key` may not name the place that standard output goes.
