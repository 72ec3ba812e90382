# Notes

## Open questions about the spec
None.

## Rules that must always hold
1. A reading that I write at its own precision has the digits that I read, under a normalized prefix, and reads back the same. A tolerance that I write reads back the same too.
2. Rescaling to another prefix never changes my value.
3. Rounding to n digits gives me at most n, is off by at most half a unit in the last place, and sends a tie to the even digit.
4. A unit or a prefix that isn't known is refused, and never guessed.
5. Readings compare by their exact values, however they're written. Units are never converted, so volts never compare with amperes, nor joules with watt-hours.
6. My value never becomes a binary float unless I call the one marked function. Once I've followed README.md's steps to ban that, none of my programs can call it.
7. My reading is within a tolerance just when its exact value lies from the nominal less the lower allowance to the nominal plus the upper one.
8. A reading that's a whole number of steps of the resolution lies within my test sheet's limits just when its verdict is within.
9. A difference, added to what I subtracted, gives back exactly the first value.
10. A reading that's read from capitals is the very one that I'd get by typing the SI's symbols, with the same sign and digits. It's written, compared, subtracted and judged just as that one is.
11. No tolerance that's accepted has a term like "5 MV" that's greater than its nominal's size.
12. A refusal's message is one short line with no control characters, whatever the text was.

## Other rules that a user would notice
- Only a point marks the decimals, digits can't be grouped, and only the ASCII hyphen is a minus, in a tolerance too. So "1,5 V", "4 700 Ω" and "−1.25 mA" with U+2212 are refused.
- An E is an exponent only if digits follow it, so "2EV" is 2 exavolts. A "+" straight after an E belongs to the exponent, so "(1E+3 ppm+1 V)" has two terms.
- A letter that stands alone is a unit and not a prefix. So "4.7m" is meters, "4.7K" is kelvins, and "4.7k" is refused.
- Both of Unicode's characters for Ω, and both for µ, are read, and U+03A9 and U+00B5 are the ones written. µ is a small letter, so "µOHM" is refused, and Greek's capital mu doesn't stand for it.
- A zero has one significant digit, and keeps its sign and its places, so "-0.000 V" is written just so at any precision. All zeros of a unit compare as equal. A zero keeps its prefix if that's an engineering one, and otherwise gets one by its last place, so "0.00 cm" is "0.0 mm". That place has to be within the range of sizes, in a limit or a difference too, so "1.0E-32000 V" less itself is refused. As a float, a zero keeps its sign, and so does a reading such as -1E-400 V, which is too small for one and becomes -0.0.
- `text` uses an exponent if the significant digits stop short of the ones place, or start more than 30 places after the point.
- Beyond the prefixes, `format` writes an exponent and the unit alone, as in "1.000E33 g". So does 1E31 g, since "10 Qg" would add a zero. But 5E-31 g is "0.5 qg", by the rule that gives "0.47 MΩ".
- In a tolerance, "+/-" is one mark, with no space inside it. The upper allowance comes first, so "5 V -1 % / +2 %" is refused.
- A tolerance's numbers are written as `text` writes a reading's, so "+5 V ± 5e-1%" is written as "5 V ± 0.5 %". Two equal allowances stay two.
- Only a tolerance's limits have to fit in a reading, and not its allowances. So "1 V ± 0E-32000 V" is read, and so is a sum of terms that has more than 38 digits, if the limits have no more.
- A resolution counts by its value alone, so "1000 µV" and "0.0010 V" are both 1 mV.
