# Notes

## Rules that must always hold
1. Gears that appear to touch count as meshed, and no others do.
2. Every speed is the exact fraction that the printed tooth counts and pulley sizes give.
3. A machine is called jammed only when a loop demands two different motions of one wheel, and a machine with such a loop is never said to turn.
4. The key answers the picture that I was given: if I read the picture correctly, I get the key's answer.
5. I can read the picture: teeth fall into gaps, and nothing hides a wheel, a number or the bucket. On every sheet, words keep clear of each other and stay on the page, in DejaVu Sans and in Liberation Sans.
6. A question or a paper gives no answer away, on its pages or in its source, beyond the hint in its number of axles. Outside its heading and its picture, every question sheet has the same words.
7. A number keeps its machine, its question's picture and its answer, at each level, and a paper keeps its marks.
8. Each page of a paper has the very question that its number and level make alone, and the key's list, the full key and the marking all give that question's answer.
9. A mark is given exactly when that part of my answer is right, with nothing rounded. That holds even for an answer that contradicts itself: `rises 0` earns a jammed machine's mark for speed.
10. `--decimal` changes only how a key or a marking writes its worked-out speeds: with at most two places and no trailing zeros wherever that's exact, and otherwise as a fraction with no rounded figure beside it. It changes no question, paper, mark or score, and it's never among the options that a paper or its key shows.
11. A speed's tag sits on its wheel's rim, or takes the nearest free place if the rim has no room. It may cover some teeth, the blank edge of its own pulley, or a short piece of a belt or the rope. It covers nothing else, and so no part of an arrow.

## Other rules
- Axles are lettered from the motor, A, to the bucket, leaving out I and O.
- Every machine has a mesh, a belt and a shared axle, and no mesh or belt joins two wheels of one size.
- Two gears never share an axle. A shared axle carries a gear and a pulley, or two pulleys.
- A loop whose directions agree but whose speeds don't is jammed, since belts never slip.
- `--out` and `--key` replace existing files. Without `--out`, `--key` may not name the place that standard output goes.
- The key is saved first, and it stays if the question or the paper then can't be written.
- A full key that's too tall for its printed page is shrunk to fit.
- In a file of answers, extra spaces and tabs may go around a line's parts, and not inside a fraction or a decimal, so `27 / 2` is malformed.
- In a file of answers, `40rpm`, leading zeros, `12 3/2` and a UTF-8 byte-order mark are accepted. `.5`, `5.`, `1,000`, `1.5/2` and `rpm` with no speed are malformed.
