# Reviews

## 2027-01-07, a second look
**One bug, in README.md's steps for banning floats.** No call gave a wrong answer.

### Bug: the ban misses a program that has no `limits` block, if another has one
**Input.** A project has two programs. src/log/main.stet reads a file, so `stet needs --fix` gave it a block. src/trim/main.stet needs none, and is:

```stet
import lab/reading

fn main() {
  Console.print("{reading.to_float_lossy(reading.parse("1.00000000000000000001 V"))}")
}
```

The block for the whole project is refused there, and README.md says to add the line to each of the programs' own blocks instead. That gives:

```
limits src/log/main.stet
  nobody may use lab/reading.to_float_lossy
  may read data/last.txt
```

**Right answer.** Once README.md's steps are followed, src/trim doesn't build. It promises a ban in "any of its programs", and a ban that missed a second program has been treated as a bug before (c131753).

**What happened.** `stet check` passes with no warning, `stet release` passes, and out/trim prints `1`. The only sign is a line among the release's risks. A ban can still be had, so it's the steps that fall short.

### What was tried
The review below compared the arithmetic with a model, so this one looked at how the package is built into other programs.

- **The ban.** The conversion doesn't build in a constant, a `require`, a stored function or a type's `text`, even with no ban. The ban for the whole project stops it in a port's provider, an unused function, a loose script, a web page and a library for Python or JavaScript, and under `stet run`, `--dev` and `stet release`. A ban that names the package wrongly is an error.
- **Other targets.** 340,000 calls gave the same answers and messages when built for Python, JavaScript and Wasm. Many had mantissas next to a power of two or of ten, and some had exponents around 2^32, 2^53, 2^63 and 2^64. A tolerance of 80,000 terms took 0.2 s in JavaScript.
- **Answers fed back in.** Readings were rescaled and written three times over, differences were subtracted again, and limits and printed test sheets were judged by their own tolerance. All agreed, and values and floats matched exact fractions.
- **Text from logs and datasheets.** A byte order mark, a NUL, two readings on a line, `4k7`, `1.0D+3 V`, `5 ± 0.1 V`, `10 ppm/K`, `1 %FS` and their like are refused, and never read in part.
- **Misuse.** An importer can't change a reading's unit, change a tolerance through its limits, or use a private module.
- `stet release` passes on a fresh clone, and `stet prove deps` passes in an importer.

### For the owner to decide
The four questions in the review below are still open. These are smaller.

1. **A test sheet at a coarse resolution doesn't look like the display.** `1000 V ± 5 %` at `10 V` prints as `9.5E2 V` and `1.05E3 V`, and a limit of zero as `0E1 V`. That follows the rules, but a technician could misread it. `plain_number` gives `950`. Should README.md recommend that for a sheet?
2. **README.md warns of `25 C`, but not of other everyday symbols that are misread.** `77 F` (Fahrenheit) is farads, `7 pH` is picohenries, `45 RH` is ronnahenries and `5 G` (gauss) is grams.
3. **The ban doesn't cover tests, or a second copy of the package under another name.** README.md mentions neither. An expected value in a calibration project's tests can still come from a float.
4. **A refusal repeats the unknown symbol byte for byte,** with any newline or terminal escape, so line noise can garble a report. It can also puzzle: `1 K` with Unicode's kelvin sign (U+212A) gets `"K" isn't a known unit`, though the ohm sign is read.

## 2027-01-07, after symbols in capitals
**No bug found.**

### What was tried
All of it went through a program that imports the package.

- About 650,000 cases were compared with a separate model that uses exact fractions, and none differed. They covered parsing, writing, rounding, rescaling, comparing, subtracting, limits, verdicts and test sheets. Among them were ties, carries, signed zeros, 38 and 39 digits, both ends of the range, readings right on a limit, Unicode's spaces, and texts with a character or two changed.
- Those cases included every symbol of up to three letters, every known symbol in every mixture of cases (also inside a tolerance), and 60,000 values at or next to halfway between two floats.
- Time grew in step with the text. The slowest was a tolerance of 4 million terms in capitals, at 7 s. A number, an exponent or a symbol of 20 MB took about a second at most.
- README.md's two examples print what they say, and its ban on floats holds, in a closure too. `==` doesn't build on a tolerance, on its limits, or on a tuple that holds a reading.

### For the owner to decide
These follow from rules that README.md or NOTES.md gives, but could hurt a user. The worst is first.

1. **A tolerance in capitals can pass a bad part, with no warning.** `10 V +/- (35 PPM + 5 MV)` allows 5 megavolts, so `500 V` is within. `1 F` is within `100 NF ± 5 PF`, and `0 A` is within `1.000 A +/- 2 MA`. The first two were refused before capitals were read. Whoever writes `PPM` or `NF` almost surely means milli and pico, and since the rest of their text is now read, nothing prompts them to patch it. Should such a tolerance be refused, or should a caller be able to say that a text has only capitals? This is open question 2 in NOTES.md.
2. **Capitals for a unit that isn't listed may be read as one that is.** `5 NM` (newton meters) is 5 nm, `5 GM` (grams) is 5 gigameters, `5 FT` is 5 fT, `5 AC` is 5 aC, and `4.7M` (megohms) is 4.7 m. A verdict or a comparison refuses them if the other side has the intended unit, but a report or a plot shows the wrong one. Should unlikely pairs such as these be refused in capitals?
3. **Some everyday capitals still can't be used.** `1 MOHM`, `1 MHZ`, `5 US` and `5 AH` are refused, with a clear message. `101 PA` is petaamperes and `10 S` is siemens, with none. These are open questions 1 and 2 in NOTES.md.
4. **Asking for no digits panics.** `format(0)` stops the program, as README.md allows. A tool that takes the count from its user has to check it first.

Two gaps that the owner has already settled are as README.md says: `25 C` is coulombs, and the overload code `9.9E37 OHM` is judged as a number, so it's too high for `1 KOHM ± 1 %`.
