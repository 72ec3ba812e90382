# Reviews

## 2027-01-07, after symbols in capitals
**No bug found.**

### What was tried
All of it went through a program that imports the package.

- About 650,000 cases were compared with a separate model that uses exact fractions, and none differed. They covered parsing, writing, rounding, rescaling, comparing, subtracting, limits, verdicts and test sheets. Among them were ties, carries, signed zeros, 38 and 39 digits, both ends of the range, readings right on a limit, Unicode's spaces, and texts with a character or two changed.
- Those cases included every symbol of up to three letters, every known symbol in every mixture of cases (also inside a tolerance), and 60,000 values at or next to halfway between two floats.
- Time grew in step with the text. The slowest was a tolerance of 4 million terms in capitals, at 7 s. A number, an exponent or a symbol of 20 MB took about a second at most.
- README.md's two examples print what they say, and its ban on floats holds, in a closure too. `==` doesn't build on a tolerance, on its limits, or on a tuple that holds a reading.

### For the owner to decide
These follow from rules that README.md or NOTES.md gives, but could hurt a user. The worst is first.

1. **A tolerance in capitals can pass a bad part, with no warning.** `10 V +/- (35 PPM + 5 MV)` allows 5 megavolts, so `500 V` is within. `1 F` is within `100 NF ± 5 PF`, and `0 A` is within `1.000 A +/- 2 MA`. The first two were refused before capitals were read. Whoever writes `PPM` or `NF` almost surely means milli and pico, and since the rest of their text is now read, nothing prompts them to patch it. Should such a tolerance be refused, or should a caller be able to say that a text has only capitals? This is open question 2 in NOTES.md.
2. **Capitals for a unit that isn't listed may be read as one that is.** `5 NM` (newton meters) is 5 nm, `5 GM` (grams) is 5 gigameters, `5 FT` is 5 fT, `5 AC` is 5 aC, and `4.7M` (megohms) is 4.7 m. A verdict or a comparison refuses them if the other side has the intended unit, but a report or a plot shows the wrong one. Should unlikely pairs such as these be refused in capitals?
3. **Some everyday capitals still can't be used.** `1 MOHM`, `1 MHZ`, `5 US` and `5 AH` are refused, with a clear message. `101 PA` is petaamperes and `10 S` is siemens, with none. These are open questions 1 and 2 in NOTES.md.
4. **Asking for no digits panics.** `format(0)` stops the program, as README.md allows. A tool that takes the count from its user has to check it first.

Two gaps that the owner has already settled are as README.md says: `25 C` is coulombs, and the overload code `9.9E37 OHM` is judged as a number, so it's too high for `1 KOHM ± 1 %`.
