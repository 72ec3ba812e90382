# Notes

## Open questions about the spec
- **How should 470 kΩ be written when only two of its digits are known?** "470 kΩ" would read back as three digits, which breaks "the same digits" and "at most n significant digits". So it's written with the next prefix up, as "0.47 MΩ", although the number is then below 1. Rounding does that to everyday values too: 230 V at two digits is "0.23 kV", and 47 V at one is "0.05 kV". The alternative is "230 V" and "50 V", whose zeros would read back as measured.
- **Should asking for more digits than a reading has add zeros?** The spec says "at most n", and zeros would claim a precision that nobody measured. So none are added.
- **Which units are known?** The spec names only Ω, A, V and F. README.md lists the ones chosen, which all take SI prefixes. °C, % and dB don't suit prefixes, and are refused.
- **How large may a reading be?** The spec gives no limits. A 128-bit mantissa holds any 38 digits, and the range of 1E-32000 to 1E32000 is borrowed from the exponent limit in IEEE 488.2, the standard for talking to instruments. Anything beyond those is refused, and never rounded to fit.
- **Do any of the instruments write units in capitals?** In IEEE 488.2, "5 MV" and "5 MA" are millivolts and milliamperes. Symbols are read as the SI's, so those are mega, a billion times too large, with no warning. Likewise "25 C" is coulombs, "72 F" is farads, "7.0 pH" is picohenries and "45 RH" is ronnahenries. The alternative is to refuse such symbols, along with the real readings that use them.
- **Should an instrument's overload be refused?** SCPI instruments send 9.9E37 for an overload and 9.91E37 for no reading. The spec doesn't mention them, so "+9.9E37 V" is read as that many volts.
- **Should a typeset minus be read?** "−1.25 mA" with U+2212, as pasted from a report, is refused. Only the ASCII hyphen is a minus.
- **Should a zero be shortened?** It has one significant digit, so rounding leaves its places alone, and "+0.00000000E+00 V" at three digits is "0.00000000 V". The alternative is "0.00 V".
- **Should a reading that's too small for a float be refused?** One that's too large is, but 1E-400 V converts to 0, since that's the nearest float.

## Rules that must always hold
1. A reading that I write at its own precision has the digits that I read, under a normalized prefix, and reads back the same.
2. Rescaling to another prefix never changes my value.
3. Rounding to n digits gives me at most n, is off by at most half a unit in the last place, and sends a tie to the even digit.
4. A unit or a prefix that isn't known is refused, and never guessed.
5. Readings compare by their exact values, however they're written, and volts never compare with amperes.
6. My value never becomes a binary float unless I call the one marked function, and I can ban that.

## Other rules that a user would notice
- A zero has one significant digit, and keeps its sign and its places, so "-0.000 V" is written just so at any precision. It keeps its prefix too, if that's an engineering one, and otherwise gets one by its last place, so "0.00 cm" is "0.0 mm". Its last place has to be within the range of sizes. All zeros of a unit compare as equal.
- A letter that stands alone is a unit and not a prefix. So "4.7m" is meters, "4.7K" is kelvins, and "4.7k" is refused.
- An E is an exponent only if digits follow it, so "2EV" is 2 exavolts.
- Only a point marks the decimals, and digits can't be grouped. "1,5 V" and "4 700 Ω" are refused.
- Both of Unicode's characters for Ω, and both for µ, are read. U+03A9 and U+00B5 are the ones written, and a space goes between the number and its symbol.
- c, d, da and h are read, and can be rescaled to, but `format` never chooses them.
- Beyond the prefixes, `format` writes an exponent and the unit alone, as in "1.000E33 g". So does 1E31 g, since "10 Qg" would add a zero. But 5E-31 g is "0.5 qg", by the rule that gives "0.47 MΩ".
- `text` uses an exponent if the significant digits stop short of the ones place, or start more than 30 places after the point.
- Units are never converted, so joules don't compare with watt-hours.
- A reading that's too small for a float keeps its sign, as a zero does, so "-0.0 V" becomes -0.0.
