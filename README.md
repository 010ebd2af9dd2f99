# Which Way the Wheel Turns

This command makes practice questions for apprentices who are preparing for a mechanical aptitude test. Each question is a picture in which a motor drives meshing gears, shared axles and open or crossed belts, and a bucket hangs from the last axle. You're asked whether the bucket rises, and how fast its axle turns. About one machine in three is secretly jammed.

Each question has a key, which shows the working step by step. It marks every wheel's direction with an arrow and every axle's speed with a tag, or it outlines the loop that jams. The command can bind questions into a paper to print, and then mark your answers.

## Making a paper and marking it

From the project's folder, build the command, and make a paper of three hard questions with its key.

    stet build -o tmp/wheel
    tmp/wheel --paper 3 --seed 100 --level hard --out paper.html --key key.html

Open paper.html in a browser to read it, or to print it on A4 or Letter. Each page has one question. key.html lists all the answers on its first page, and then has a page for each question's full key.

Write your answers in a file, and give the same three options again with `--mark`.

    printf '1 rises 120\n2 rises 13 1/2\n3 falls 40\n' > tmp/answers.txt
    tmp/wheel --paper 3 --seed 100 --level hard --mark tmp/answers.txt

The command prints your marks, with the right answer wherever you lost one.

    1: 2 of 2
    2: 1 of 2, answer: falls 27/2 rpm
    3: 0 of 2, answer: jammed
    Score: 3 of 6

`--mark` needs all of `--paper`, `--seed` and `--level`, even if the level is `medium`. They're printed at the top of each page.

### Writing your answers

Write a line for each page that you answered, in any order. It has the page's number, then `rises`, `falls` or `jammed`, and then perhaps a speed such as `40`, `27/2`, `13 1/2` or `13.5`, with or without `rpm`.

One mark is for the word, and one is for the exact speed. A jammed machine's speed is 0, and `jammed` by itself says so. If a line is malformed, divides by zero, repeats a page or names one outside the paper, the command names the first such line and marks nothing.

### Choosing the questions

A paper has 1 to 50 questions, whose numbers count up from `--seed`. If you leave that out, the first number is random. A number always makes the same machine at the same level, so you can make a paper again, or get its key later.

| `--level` | What you get |
|-|-|
| `easy` | A machine has 4 to 6 axles, at most one loop, and whole speeds. A jam is always a clash of directions. |
| `medium`, the default | It has about 8 axles, one loop, and whole speeds. A jam may be a clash of speeds, and some gears may lead nowhere. |
| `hard` | It has about 13 axles and two loops. Speeds may be halves, thirds or quarters. |
| `mixed`, for papers only | The paper runs easy, medium and then hard, in equal shares, with any extras going to the easier levels. |

Without `--paper`, the command makes one question as an SVG sheet, which shows its number and level. Without `--out`, it prints the question or the paper to standard output.

    tmp/wheel --out question.svg --key key.svg
    tmp/wheel --level hard --seed 7 > question.svg

### Speeds as decimals

    tmp/wheel --level hard --seed 17 --decimal --out question.svg --key key.svg

With `--decimal`, a key or a marking writes 27/2 as `13.5` and 45/4 as `11.25`, while 40 stays `40`. Ratios of sizes, such as `× 16/30`, stay as they are. The option changes no question, paper, mark or score, so it's refused without `--key` or `--mark`.

### Exit codes

The command exits with 1 if it can't read or write a file, or refuses a line of your answers. It exits with 2 for a wrong command line, such as one that lacks an option that another needs, or sends the questions and their key to the same file.

## Known limits

- **The number of axles hints at the answer.** Every machine that was tried jammed if it had 5 axles on `easy`, 6 on `medium` or 10 on `hard`, and none did with 4 on `easy`. That stays, so that sheets that are already printed keep their keys.
- **Thirds have no decimal.** A speed such as `125/3` stays a fraction with `--decimal`, and no decimal that you write for it earns the mark.
- **A level limits only the speeds on the key.** Going round a jammed loop by another way than the key's can give finer fractions.
- **A tag may stand off its wheel.** That happens where the rim has no room, as on about 1 `hard` key in 2,000. The tag still has its axle's letter and color.
- **Only two fonts have been tried.** Words keep clear of each other and stay on the page in Liberation Sans, and in DejaVu Sans, which a browser may use if it lacks the fonts that the sheets name.
- **Only Chromium has been tried** for printing.
- **The print can be small,** above all at `medium` and `hard`, because papers and their keys print upright. The table gives the size of the type for tooth counts and pulley sizes on A4, in points, over 100,000 numbers at each level. Five points is 1.8 mm.

| Level | Usual, on a page or its key | Smallest found on a page | Smallest found on a key |
|-|-|-|-|
| `easy` | about 7 | 4.96 | 4.94 |
| `medium` | about 6 | 4.65 | 4.48 (number 507250) |
| `hard` | about 5 | 4.65 | 4.37 (number 562015) |

## How far to trust it

The proofs cover what's worked out, and hold for every input. How it's drawn and printed is only tested, on chosen and generated examples.

### What is proved

These hold for every machine that gets an answer:
- Two gears count as meshed exactly when their teeth come within 14 pixels of each other, before the picture is scaled to the page. They turn opposite ways, in the ratio of their tooth counts.
- A belt changes the speed in the ratio of its two pulleys' sizes, and reverses the direction exactly when it's crossed.
- If a machine is said to turn, its speeds suit the motor and every mesh and belt exactly, and no other speeds do.
- If it's called jammed, no speeds would suit them all.
- The answer gives the speed of the bucket's axle. The bucket rises if that axle winds the rope up, and falls if it lets it out.
- The question sheet is made from the machine, its level and its number alone, without the answer.

These hold for papers, marks and decimals:
- A paper's questions are the ones that their numbers and levels make alone. The numbers count up by one, and each page has the level that you asked for, or its share of `mixed`.
- A paper is made from its question sheets and the line of options at the top of each page alone.
- Once it has been read, an answer earns one mark for the right word, and one for the exact speed, which is 0 in a jam. Nothing else earns a mark. A missing speed counts as 0 after `jammed`, and as wrong otherwise.
- Once a speed has been split into its numbers, every digit counts, however many there are, and a division by zero is refused.
- Turning a speed into a decimal rounds nothing, and works whenever two places are enough.

### What is checked on every run

The program checks its own work in four ways. It's proved that no question skips the first three checks, that the first two mean what's said here, and that the search for a tag's place never returns one that fails the fourth.
1. The loop that's blamed for a jam is made of the machine's own connections, is driven by the motor, and comes back to its first axle with a different motion. If this check fails, the command stops with no sheet.
2. The speeds of a machine that turns, and those on the way round a jammed loop, are whole, or at `hard` no finer than quarters. In a machine that turns, they're between 4 and 600 rpm. A machine that fails is thrown away.
3. Meshed gears sit at the right distance with their teeth in step, and other wheels stand clearly apart. The straight runs of belts, the rope and the bucket keep clear of each other and of other axles' wheels, and every size has room to be printed. A machine that fails is thrown away.
4. A place for a key's tag overlaps no earlier tag, and nothing on a list of shapes to keep off, apart from its own pulley. A place that fails is passed over.

### What is only tested

- The sheets show the machine and what was worked out. A separate reader (src/apprentice.tests) answers each question from its SVG alone. It has to agree with the key's answer, arrowheads, colors, speeds, outline and every line of its working, both in fractions and in decimals.
- The geometry in the third and fourth checks is right. The fourth is given every arrow, word and earlier tag, the bucket and the wheels' bodies, as they're drawn. A tag touches its wheel wherever the rim has room for it with 3 pixels to spare.
- The drawn teeth match their labels and don't overlap. Nothing hides a wheel, a number or the bucket, arrows keep clear of belts and the rope, the ink shows, and everything fits the page. Words are measured by their letters' widths in both fonts, and the longest by Chromium too, if it's there.
- A blamed loop never doubles back, so it takes in no wheel that only leads to the jam.
- The three answers are about equally common. A question has none of the key's marks, and all questions have the same words outside their heading and picture. A paper's line of options gives no answer away.
- Each level has its axles, loops and kinds of jam, and a number keeps making the same machine. The tests pin 600 questions and their keys byte for byte, and two papers with their keys and marking.
- A paper's pages hold the single sheets unchanged, under the right headings. The key's list and the marking agree with the separate reader.
- A paper and its key print on the right number of pages, on A4 and Letter. This test is skipped without Chromium.
- The lines of your answers are split correctly and matched to their pages, and the marks are added up and printed correctly.
- With `--decimal`, a key or a marking prints the exact decimal, which earns full marks, and no question, paper or mark changes.
- The searches for a machine and for a tag's place end without a crash. The command follows its options, and sends each sheet to the right place.

## The code

The modules are in src/. `main` reads the options, and then makes a question, makes a paper or marks one.

`levels` plans a machine, `stages` proposes its parts, and `builder` keeps those in which `flaws` finds nothing wrong. `machine` turns positions into connections, `train` carries motion through them, and `verdict` finds any jam. `fraction` keeps speeds exact, and writes them in either notation.

`sheet` and `key` lay out the two pages, with `drawing` and `working`. `layout` gives each part's shape, and `placement` finds places for the key's arrows and tags. `paper` chooses a paper's questions, and `booklet` binds their sheets as HTML. `answers` reads an apprentice's file, and `marking` scores it.

The tests are in the .tests files, and the scripts in test/ try the built command. The readers in apprentice.tests and browser.tests share no code with the program, so that one slip can't change both. These two commands run all the proofs and tests.

    stet prove --thorough
    stet test --thorough --scripts
