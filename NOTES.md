# Notes

## Open questions
- **May a tag overlap the edge of its own pulley?** A tag may cover teeth, a belt or the rope "and nothing else", but every tag sits on its own wheel's rim, and a pulley has no teeth. There it covers up to about 10 pixels of the pulley's blank edge. That's allowed for now, since moving those tags would change about 1 key in 4 that isn't crowded at all.

## Rules that must always hold
1. Gears that appear to touch count as meshed, and no others do.
2. Every speed is the exact fraction that the printed tooth counts and pulley sizes give.
3. A machine is called jammed only when a loop demands two different motions of one wheel, and a machine with such a loop is never said to turn.
4. The key answers the picture that I was given: if I read the picture correctly, I get the key's answer.
5. I can read the picture: teeth fall into gaps, and nothing hides a wheel, a number or the bucket.
6. A question or a paper gives no answer away, on its pages or in its source, beyond the hint in its number of axles. Outside its heading and its picture, every question sheet has the same words.
7. A number keeps its machine, its question's picture and its answer, at each level, and a paper keeps its marks.
8. Each page of a paper has the very question that its number and level make alone, and the key's list, the full key and the marking all give that question's answer.
9. A mark is given exactly when that part of my answer is right, with nothing rounded.
10. `--decimal` changes no question or paper, not even the options that its pages show, and no mark or score.
11. On every sheet, words keep clear of each other and stay on the page, in DejaVu Sans and in Liberation Sans.
12. No tag covers any part of an arrow. Apart from the rim that it sits on, a tag may cover some teeth, or a short piece of a belt or the rope, and nothing else.

## Other rules
- Axles are lettered from the motor, A, to the bucket, leaving out I and O.
- Every machine has a mesh, a belt and a shared axle, and no mesh or belt joins two wheels of one size.
- Two gears never share an axle. A shared axle carries a gear and a pulley, or two pulleys.
- In a machine that turns, every axle makes between 4 and 600 turns a minute.
- A speed's tag sits on its wheel's rim. Where that has no room, as on about 1 `hard` key in 2,000, it takes the nearest free place.
- A loop whose directions agree but whose speeds don't is jammed, since belts never slip. A jammed machine's speed is 0.
- `--out` and `--key` replace existing files, and may not name the same one. Without `--out`, `--key` may not name the place that standard output goes.
- The key is saved first, and it stays if the question or the paper then can't be written.
- Papers and their keys print upright. A full key that's too tall for its page is shrunk to fit.
- `--decimal` writes the worked-out speeds of a key or a marking with at most two places and no trailing zeros, wherever that's exact. A third stays an exact fraction, with no rounded figure beside it. Ratios of sizes stay as they are. It needs `--key` or `--mark`.
- The options on a paper's key are those on the paper, so they leave out `--decimal` too.
- In a file of answers, extra spaces and tabs may go around a line's parts, and not inside a fraction or a decimal, so `27 / 2` is malformed.
- In a file of answers, `40rpm`, leading zeros, `12 3/2` and a UTF-8 byte-order mark are accepted. `.5`, `5.`, `1,000`, `1.5/2` and `rpm` with no speed are malformed.
- The two marks are separate even for an answer that contradicts itself: `rises 0` earns a jammed machine's mark for speed.
