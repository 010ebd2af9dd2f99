# Notes

## Open questions
- **Are the spaces in `27 / 2` "extra spaces"?** For now, extra spaces and tabs may go around a line's parts, and not inside a fraction or a decimal, since a space is all that tells `13 1/2` from `131/2`. Such a line is refused by its number, so it never costs a mark.
- **Is the print on a `hard` page large enough?** Across an upright A4 page, its tooth counts and pulley sizes are about 5 points high. Turning the page sideways would enlarge the wide machines, but a tall question could then no longer span its page's width. So for now, papers print upright.

## Rules that must always hold
1. Gears that appear to touch count as meshed, and no others do.
2. Every speed is the exact fraction that the printed tooth counts and pulley sizes give.
3. A machine is called jammed only when a loop demands two different motions of one wheel, and a machine with such a loop is never said to turn.
4. The key answers the picture that I was given: if I read the picture correctly, I get the key's answer.
5. I can read the picture: teeth fall into gaps, and nothing hides a wheel, a number or the bucket.
6. A question or a paper gives no answer away, on its pages or in its source.
7. A number keeps its machine, at each level.
8. Each page of a paper has the very question that its number and level make alone, and the key's list, the full key and the marking all give that question's answer.
9. A mark is given exactly when that part of my answer is right, with nothing rounded.

## Other rules
- Axles are lettered from the motor, A, to the bucket, leaving out I and O.
- Every machine has a mesh, a belt and a shared axle, and no mesh or belt joins two wheels of one size.
- Two gears never share an axle. A shared axle carries a gear and a pulley, or two pulleys.
- In a machine that turns, every axle makes between 4 and 600 turns a minute.
- On a crowded key, a speed's tag may cover some teeth, or a short piece of a belt or the rope.
- A loop whose directions agree but whose speeds don't is jammed, since belts never slip. A jammed machine's speed is 0.
- `--out` and `--key` replace existing files, and may not name the same one. Without `--out`, `--key` may not name the place that standard output goes.
- The key is saved first, and it stays if the question or the paper then can't be written.
- Papers and their keys print upright. A full key that's too tall for its page is shrunk to fit.
- In a file of answers, `40rpm`, leading zeros, `12 3/2` and a UTF-8 byte-order mark are accepted. `.5`, `5.`, `1,000`, `1.5/2` and `rpm` with no speed are malformed.
- The two marks are separate even for an answer that contradicts itself: `rises 0` earns a jammed machine's mark for speed.
