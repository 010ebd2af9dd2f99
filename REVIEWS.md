# Reviews

## 2027-01-08, at 2f72b4b
No wrong answer, wrong mark, crash or lost data was found. There's one cosmetic bug.

### Bug
**On a rare key, a tag covers the tip of the motor's arrow.**
- **Input:** `--level hard --seed 509552 --out q.svg --key k.svg`, with or without `--decimal`.
- **Right answer:** a key whose arrows are all clear. README.md says that arrows keep clear of tags, and NOTES.md lets a tag cover only teeth, a belt or the rope.
- **What it did:** the tag `A: 150` hides the last 3 pixels of the green arrowhead. Its direction can still be read. `--level medium --seed 81659` overlaps by less than a pixel. Both fail `expect_clear_arrows` in src/legibility.tests, and they were the only two found in 360,000 keys.

Mending it changes those keys, which the tickets have so far kept byte for byte.

### For the owner to decide
1. **Should the marking say which paper it marked?** The lines `1 rises 120`, `2 falls 13.5` and `3 jammed` score 6 of 6 with `--paper 3 --seed 100 --level hard`. Forget `--level`, and they score 0 of 6, with the medium paper's answers as corrections. Nothing in the output shows the mistake.
2. **Should `--decimal` round thirds?** This is still open in NOTES.md. With `--paper 2 --seed 108 --level hard --decimal`, the line `2 falls 41.67` is corrected to `falls 125/3 rpm`, so someone with a calculator still has to convert.
3. **Is small print acceptable at `medium` too?** README.md warns only of `hard`. On A4, by the pictures' scale, medium's sizes are usually about 6 points, and on number 500155 they're 4.7. A paper's key goes down to 4.4 (hard 509399).

### What was tried
- **Answers.** A new reader solved 20,000 questions at each level from the SVG alone, including the largest numbers. It agreed with every key's answer, tags, arrowheads and working, and with the key's list, half of them in decimals. Wheels that don't mesh were always about 14 pixels apart or more.
- **Pictures.** Numbers 0 to 99,999 at each level made their keys without a crash, and were searched for tags on the motor's arrow or the bucket, and arrows on belts. Some of the tallest and most crowded were looked at in Chromium.
- **Papers.** Mixed papers of 1 to 50 pages held the single sheets and keys unchanged, and their printed options made them again. A hard paper of 50 and its decimal key printed as 50 and 51 pages on A4 and Letter. Of 1,200 timed papers of 50, the slowest took 0.8 s with its key.
- **Marking.** Those 1,200 papers were marked correctly, with shuffled lines, unreduced and mixed fractions, and speeds that were out by 10⁻³⁰. Also tried: a million digits, ten million blank lines, every byte as a separator, signs, byte-order marks and repeated pages. UTF-16, a no-break space between words and `13½` are refused, with the line's number.
- **Files.** Links, pipes, redirects, folders, a full device, two names for one file, and the marking piped into itself. An old paper is left beside a new key if the new paper can't be saved, as the owner has settled. Two runs at once into the same two files can also leave such a pair. Each sheet shows its own number.

## 2027-01-08, at da3803d
This review looked where the one above didn't, and found no new bug. That one's bug and its three questions are still open.

### For the owner to decide
1. **May the letter of the bucket's axle give a jam away?** On `easy`, a sheet that asks "How fast does the bucket’s axle, E, turn?" was jammed all 22,715 times in 150,000 questions, which is nearly half of that level's jams. Try `--level easy` with `--seed` 9, 11 or 30. Axle D was never jammed. F on `medium` (3% of questions) and K on `hard` (1%) were always jammed too. An apprentice who notices gets 2 of 2 on those pages without looking at the picture, which strains rule 6 in NOTES.md. It isn't listed as a bug, since the letter only counts the machine's own axles, and the answers are right. Changing it would change the machines that numbers make.
2. **Must a key read well without Helvetica, Arial or Liberation Sans?** README.md says that the width of words is only estimated. With DejaVu Sans as the only font, a long sum in a `hard` key's working runs into the words before it. On the key to hard 2050, the first digit of `320/3 × 30/24 =` is printed over the end of "reverses". There was about one such line for each `hard` key. Nothing overlapped on a question, or with Liberation Sans.

### What was tried
- **Overlaps.** The keys to numbers 100,000 to 249,999 at each level, half of them in decimals, were measured from their SVG. No teeth collided, no belt, rope or arrow touched a size, and no tag covered a size, a letter, an arrow, the drum or another tag. On hard 220411, a tag covers the place where a belt crosses. NOTES.md allows that, and the belt still reads as crossed.
- **Patterns.** No machine came twice in those 450,000, and each answer came a third of the time. The answer didn't follow from the number, the page before, the same number at another level, the motor's speed or direction, or the rope's side.
- **Fonts.** Chromium measured the words on 250 questions and their keys, in both fonts, including those with the longest numbers.
- **Printing a single SVG.** Upright, each sheet tried was one page on Letter and A4, including a key as tall as any found. A4 trims under 2 pixels from the end of the heading and the picture's frame. In landscape, those tried split over two pages.
- **The other way round a jam.** As README.md warns, it gives finer fractions than the level's: in 1 `medium` jam in 7 (ninths on number 57), and 1 `hard` jam in 18. The answer is the same.
- **The command line.** `-` and empty names, missing values, repeated and misspelled options, odd numbers, very long and non-UTF-8 file names, a terminal, closed streams, an empty environment, and 1,000 random numbers.
- **Saving.** Runs that were interrupted, killed or stopped by a limit on file size left the old files whole. A replaced file kept its permissions.
- **Answers.** Every Unicode space, control and format character, alone on a line and at either end of an answer, and near misses such as `1. rises 5` and `1 rises 13,5`. Each was read as white space, or refused with its line's number.
