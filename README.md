# Which Way the Wheel Turns

Makes practice questions for a mechanical aptitude test, as SVG. A motor drives meshing gears, shared axles and open or crossed belts, and a bucket hangs from the last axle. Does the bucket rise, and how fast does its axle turn? About one machine in three is secretly jammed.

The key marks every wheel's direction and speed, or outlines the loop that jams, and shows the working step by step.

## Running it

    stet build -o tmp/wheel
    tmp/wheel --out question.svg --key key.svg
    tmp/wheel --level hard --seed 7 > question.svg

Open the files in a browser to read or print them. Each sheet shows its number and level. Give those as `--seed` and `--level` to make it again, or to get its key later.

| `--level` | The machine |
|-|-|
| `easy` | 4 to 6 axles, at most one loop, and whole speeds. A jam is always a clash of directions. |
| `medium`, the default | About 8 axles, one loop, and whole speeds. A jam may be a clash of speeds, and some gears may lead nowhere. |
| `hard` | About 13 axles and two loops. Speeds may be halves, thirds or quarters. |

It exits with 1 if it can't write a file, and with 2 for a wrong command line.

## How far to trust it

**Proved,** for every machine that gets an answer:
- Two gears count as meshed exactly when their teeth come within 14 pixels of each other, before the picture is scaled to the page. Their ratio is that of their tooth counts.
- If a machine is said to turn, its speeds suit the motor and every mesh and belt exactly, and no other speeds do.
- If it's called jammed, no speeds would suit them all.
- Given the way that the drum turns and the side that the rope hangs from, the bucket goes the way that side of the drum does.

**Checked on every run:**
- The loop that's blamed for a jam is made of the machine's own connections, and demands two motions of one axle.
- Meshed gears sit at the right distance with their teeth in step, and other wheels stand clearly apart. Belts, the rope and the bucket keep clear of each other and of other axles' wheels, and every size has room to be printed. A machine that fails is thrown away.

**Only tested:**
- That each belt gets the sizes and the crossing that are drawn, and that the sheets show what was worked out. A separate reader (src/apprentice.tests) answers each question from its SVG alone, and has to agree with the key's answer, arrows, speeds and outline.
- That the drawn teeth match their labels and don't overlap, and that the key's tags hide no number.
- That the three answers are about equally common, and that a question has none of the key's marks.
- That the search for a machine ends, and the command line and its files.

## The code

`levels` plans a machine, `stages` proposes its parts, and `builder` keeps those in which `flaws` finds nothing wrong. `machine` turns positions into connections, `train` carries motion through them, and `verdict` finds any jam. `sheet` and `key` make the two pages, with `drawing` and `working`.
