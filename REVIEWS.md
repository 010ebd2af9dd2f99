# Reviews

## 2027-01-08, at 2f72b4b
No wrong answer, wrong mark, crash or lost data was found. There's one cosmetic bug.

### Bug
**On a rare key, a tag covers the tip of the motor's arrow.**
- **Input:** `--level hard --seed 509552 --out q.svg --key k.svg`, with or without `--decimal`.
- **Right answer:** a key whose arrows are all clear. README.md says that arrows keep clear of tags, and NOTES.md lets a tag cover only teeth, a belt or the rope.
- **What it did:** the tag `A: 150` hides the last 3 pixels of the green arrowhead. Its direction can still be read. `--level medium --seed 81659` overlaps by less than a pixel. Both fail `expect_clear_arrows` in src/legibility.tests, and they were the only two found in 360,000 keys.

Mending it changes those keys, which the tickets have so far kept byte for byte.

### For the owner to decide
1. **Should the marking say which paper it marked?** The lines `1 rises 120`, `2 falls 13.5` and `3 jammed` score 6 of 6 with `--paper 3 --seed 100 --level hard`. Forget `--level`, and they score 0 of 6, with the medium paper's answers as corrections. Nothing in the output shows the mistake.
2. **Should `--decimal` round thirds?** This is still open in NOTES.md. With `--paper 2 --seed 108 --level hard --decimal`, the line `2 falls 41.67` is corrected to `falls 125/3 rpm`, so someone with a calculator still has to convert.
3. **Is small print acceptable at `medium` too?** README.md warns only of `hard`. On A4, by the pictures' scale, medium's sizes are usually about 6 points, and on number 500155 they're 4.7. A paper's key goes down to 4.4 (hard 509399).

### What was tried
- **Answers.** A new reader solved 20,000 questions at each level from the SVG alone, including the largest numbers. It agreed with every key's answer, tags, arrowheads and working, and with the key's list, half of them in decimals. Wheels that don't mesh were always about 14 pixels apart or more.
- **Pictures.** Numbers 0 to 99,999 at each level made their keys without a crash, and were searched for tags on the motor's arrow or the bucket, and arrows on belts. Some of the tallest and most crowded were looked at in Chromium.
- **Papers.** Mixed papers of 1 to 50 pages held the single sheets and keys unchanged, and their printed options made them again. A hard paper of 50 and its decimal key printed as 50 and 51 pages on A4 and Letter. Of 1,200 timed papers of 50, the slowest took 0.8 s with its key.
- **Marking.** Those 1,200 papers were marked correctly, with shuffled lines, unreduced and mixed fractions, and speeds that were out by 10⁻³⁰. Also tried: a million digits, ten million blank lines, every byte as a separator, signs, byte-order marks and repeated pages. UTF-16, a no-break space between words and `13½` are refused, with the line's number.
- **Files.** Links, pipes, redirects, folders, a full device, two names for one file, and the marking piped into itself. An old paper is left beside a new key if the new paper can't be saved, as the owner has settled. Two runs at once into the same two files can also leave such a pair. Each sheet shows its own number.
