# Which Way the Wheel Turns

Makes practice questions for a mechanical aptitude test, as SVG. A motor drives meshing gears, shared axles and open or crossed belts, and a bucket hangs from the last axle. Does the bucket rise, and how fast does its axle turn? About one machine in three is secretly jammed.

The key marks every wheel's direction and speed, or outlines the loop that jams, and shows the working step by step. It also makes whole papers to print, and marks your answers to them.

## Running it

    stet build -o tmp/wheel
    tmp/wheel --out question.svg --key key.svg
    tmp/wheel --level hard --seed 7 > question.svg

Open the files in a browser to read or print them. Words keep clear of each other and stay on the page in Liberation Sans, and in DejaVu Sans, which a browser may use if it lacks the fonts that the sheets name. No other font has been tried.

Each sheet shows its number and level. Give those as `--seed` and `--level` to make it again, or to get its key later.

| `--level` | The machine |
|-|-|
| `easy` | 4 to 6 axles, at most one loop, and whole speeds. A jam is always a clash of directions. |
| `medium`, the default | About 8 axles, one loop, and whole speeds. A jam may be a clash of speeds, and some gears may lead nowhere. |
| `hard` | About 13 axles and two loops. Speeds may be halves, thirds or quarters. |

Those are the speeds on the key. Going round a jammed loop by another way than the key's can give finer fractions.

The number of axles in the picture hints at the answer. Every machine that was tried jammed if it had 5 axles on `easy`, 6 on `medium` or 10 on `hard`, and none did with 4 on `easy`. That stays, so that sheets that are already printed keep their keys.

It exits with 1 if it can't read or write a file, and with 2 for a wrong command line, such as one that sends both sheets to the same file.

## Sitting a paper

    tmp/wheel --paper 20 --level mixed --out paper.html --key key.html

A paper has 1 to 50 questions, whose numbers count up from `--seed`. Print it from a browser, on A4 or Letter. Each page has one question, and the options that make the paper again. The key lists all the answers on its first page, and then has a page for each question's full key.

Papers and their keys print upright, so the print can be small, above all at `medium` and `hard`. These are the sizes of the type for tooth counts and pulley sizes on A4, in points, over 100,000 numbers at each level. 5 points is 1.8 mm.

| Level | Usual, on a page or its key | Smallest found on a page | Smallest found on a key |
|-|-|-|-|
| `easy` | about 7 | 4.96 | 4.94 |
| `medium` | about 6 | 4.65 | 4.48 (number 507250) |
| `hard` | about 5 | 4.65 | 4.37 (number 562015) |

`--level mixed` is only for papers. It runs easy, medium and then hard, in equal shares, with any extras going to the easier levels.

To have a paper marked, write a line for each page that you answered, in any order. It has the page's number, then `rises`, `falls` or `jammed`, and then perhaps a speed such as `40`, `27/2`, `13 1/2` or `13.5`, with or without `rpm`.

    $ cat answers.txt
    1 rises 120
    2 rises 13 1/2
    3 falls 40
    $ tmp/wheel --paper 3 --seed 100 --level hard --mark answers.txt
    1: 2 of 2
    2: 1 of 2, answer: falls 27/2 rpm
    3: 0 of 2, answer: jammed
    Score: 3 of 6

`--mark` needs all three of the options that are printed on the paper's pages: `--paper`, `--seed` and `--level`, even if that's `medium`. Without one, it marks nothing and exits with 2.

One mark is for the word, and one for the exact speed, so no decimal is right for 125/3. `jammed` by itself means a speed of 0. If a line is malformed, divides by zero, repeats a page or names one outside the paper, the command names the first such line, marks nothing and exits with 1.

## Speeds as decimals

    tmp/wheel --level hard --seed 17 --decimal --out question.svg --key key.svg

With `--decimal`, a key, a paper's key and `--mark` write 27/2 as `13.5` and 45/4 as `11.25`, while 40 stays `40`. Thirds, such as `125/3`, stay fractions, since no decimal equals them and a rounded one would lose the mark. Ratios of sizes, such as `× 16/30`, stay as they are.

It changes no question, paper, mark or score, so without `--key` or `--mark` it's refused, and the command exits with 2.

## How far to trust it

**Proved,** for every machine that gets an answer:
- Two gears count as meshed exactly when their teeth come within 14 pixels of each other, before the picture is scaled to the page. They turn opposite ways, in the ratio of their tooth counts.
- A belt changes the speed in the ratio of its two pulleys' sizes, and reverses the direction exactly when it's crossed.
- If a machine is said to turn, its speeds suit the motor and every mesh and belt exactly, and no other speeds do.
- If it's called jammed, no speeds would suit them all.
- The answer gives the speed of the bucket's axle. The bucket rises if that axle winds the rope up, and falls if it lets it out.
- The question sheet is made from the machine, its level and its number alone, without the answer.

**Proved,** for every paper:
- Its questions are the ones that their numbers and levels make alone. The numbers count up by one, and the levels are as described above.
- It's made from its question sheets and the line of options at the top of each page alone. That this line gives no answer away is only tested.

**Proved,** for `--mark`:
- An answer earns one mark for the right word, and one for the exact speed, which is 0 in a jam. Nothing else earns a mark. A missing speed counts as 0 after `jammed`, and as wrong otherwise.
- Every digit of a speed counts, however many there are, and a division by zero is refused.

Those two start from a line that's already split into its word and its numbers. Splitting the lines, matching them to pages, and adding up and printing the marks are only tested.

**Proved,** for `--decimal`: turning a speed into a decimal rounds nothing, and works whenever two places are enough. That a key or a marking prints that decimal is only tested.

The proofs cover what's worked out, and not how it's shown. None says that a sheet's shapes and words show the machine and its answer truly, that the command follows your options and sends each sheet to the right place, or that making a question ends without a crash.

**Checked on every run.** It's proved that no question skips these checks:
- The loop that's blamed for a jam is made of the machine's own connections, is driven by the motor, and comes back to its first axle with a different motion. If this check fails, the command stops with no sheet.
- The speeds of a machine that turns, and those on the way round a jammed loop, are whole, or at `hard` no finer than quarters. In a machine that turns, they're between 4 and 600 rpm. A machine that fails is thrown away.
- Meshed gears sit at the right distance with their teeth in step, and other wheels stand clearly apart. The straight runs of belts, the rope and the bucket keep clear of each other and of other axles' wheels, and every size has room to be printed. A machine that fails is thrown away.

The first two checks are proved to mean what's said here. The geometry in the third is only tested.

Each place for a key's tag is checked too, against a list of shapes to keep off, and it's proved that the search never returns one that fails. So a wheel that's hemmed in may have its tag a little way off. That the list has every arrow, word and other tag, the bucket and the wheels' bodies, as they're drawn, is only tested.

**Only tested:**
- That the sheets show the machine and what was worked out. A separate reader (src/apprentice.tests) answers each question from its SVG alone. It has to agree with the key's answer, arrowheads, colors, speeds, outline and every line of its working, both in fractions and in decimals.
- That the drawn teeth match their labels and don't overlap, that nothing hides a wheel, a number or the bucket, that arrows keep clear of belts, the rope and tags, that the ink shows, and that everything fits the page. Words are measured by their letters' widths in Liberation Sans and DejaVu Sans, and the longest by Chromium too, if it's there.
- That a blamed loop never doubles back, so it takes in no wheel that only leads to the jam.
- That the three answers are about equally common, that a question has none of the key's marks, and that all questions have the same words outside their heading and picture.
- That each level has its axles, loops and kinds of jam, and that a number keeps making the same machine. 600 questions and their keys are pinned byte for byte, and so are two papers with their keys and marking.
- That a paper's pages hold the single sheets unchanged, under the right headings, and that the key's list and the marking agree with the separate reader.
- That a paper and its key print on the right number of pages, on A4 and Letter. Only Chromium is tried, and the test is skipped without it.
- That `--decimal` changes no question, paper or mark, and that the answers it prints earn full marks.
- That the searches for a machine and for a tag's place end, and that the command follows its options and saves the right files.

## The code

`levels` plans a machine, `stages` proposes its parts, and `builder` keeps those in which `flaws` finds nothing wrong. `machine` turns positions into connections, `train` carries motion through them, and `verdict` finds any jam. `sheet` and `key` make the two pages, with `drawing` and `working`. `fraction` keeps speeds exact, and writes them in either notation.

`paper` chooses a paper's questions, and `booklet` binds their sheets as HTML. `answers` reads an apprentice's file, and `marking` scores it.
