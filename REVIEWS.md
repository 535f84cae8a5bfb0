# Reviews

## 2027-01-06, at 275a484
One small bug, which is a refusal. I saw no wrong answer and no panic.

### Bug: a bare JSON integer is refused in an untagged variant
```stet
type Charge = one(BigInt) | many(List<BigInt>)
Charge is Json { tag = :untagged }
```
- **Input:** `json.decode<Charge>("12")`, where the JSON is the bare number 12. That's what the same type writes with `Int` in place of `BigInt`.
- **Right answer:** `:one(BigInt(12))`. README.md says that "both `"12"` and `12` are 12", and NOTES.md that JSON's reader takes a number without quotes. That was asked for so that a ledger could read its saved files after changing from `Int`. No other case here could be a number.
- **What it did:** it failed with "must be a string or a list", and `try_decode` gave none. The JSON texts `"12"` and `[12]` are read. Stet's own `i128` is refused in the same way.

### For the owner to decide
- **Should a Map that was saved with `Int` keys be readable with `BigInt` keys?** `Map<Int, Int>` writes `[[12,5]]`, and `Map<BigInt, Int>` refuses that with "must be an object". No document promises it, but a ledger that widens its ids can't read its old files.
- **Should `shl` and `pow` have a default limit?** With none, `BigInt(1).shl(1 << 50)` stops the program for lack of memory. So does a count of 2^54, whose result no BigInt could hold. README.md warns of this.
- **Should text and JSON have a limit on their length?** Ten million digits took 6 s to read, and 158 s to print back. So one 10 MB message could keep a program busy for minutes. SPEC.md allows quadratic printing, and README.md leaves the limit to the caller.

### What I tried
- About 656,000 calls through a built caller, compared with Python's integers and fractions. All matched:
  - Arithmetic, the six divisions, bit operations, Set keys, machine integers and every radix. The operands had limbs such as 0, 2^63 and 2^64 - 1, sizes around Karatsuba's threshold, and remainders at and beside a tie.
  - Roots at and just below known powers, limits within one bit of the result, and counts, exponents and degrees of 2^63 - 1.
  - Floats both ways: at and beside ties, subnormal, largest, zero of either sign and not finite, with scales up to 10,000.
  - As an amount in each style, every text of up to seven of the characters `01,.-`, with the error's offset. Also long amounts with a stray character, such as a no-break space or a Unicode minus.
  - Splits with many ties, zero weights and negative totals.
- Bare, quoted, escaped, fractional and 400-digit JSON numbers, in records, optionals, lists, tagged and untagged variants, `Flat`, `Tree` and `RawJson`. None was rounded. Two spellings of one key are refused. A record also came back from bytes, and was read from CSV.
- Times on a million digits. Roots of 16 degrees, from 2 to over 3 million, took about 1 s at most. Splits among a million holders took under 2 s, with equal weights, random ones or one huge one.
- The sign of `pow_mod`'s base. With a million-digit modulus, 3 to the power 15 takes 0.01 s, and -3 takes 22 s. I don't count that as a bug, since division may be quadratic, and a modulus that long is rare.
- README.md's three programs, in a new project after `stet add`. Each printed what it says.

## 2027-01-06, at 8ef1430
A second look at the same code, mostly at how it behaves inside other programs. I found no new bug, and saw no wrong answer and no panic.

The bug above is still open, and can't be avoided by adding a case for `Int`. With an untagged `small(Int) | exact(BigInt)`, the bare JSON `9223372036854775808` fails with "is out of range".

### For the owner to decide
- **Should README.md say how to widen a saved `Int` to a `BigInt`?** Bare JSON integers were added for that, but there are two cases that they don't cover:
  - Once a JSON type with `is_saved = true` has been recorded by `stet accept`, changing its field from `Int` to `BigInt` fails the build with `old-bytes`, though the old files would read. A new `version` with an `upgrade` works.
  - In Stet's binary format, a balance of 12 that was saved as an `Int` or an `i128` can't be read as a `BigInt`, and `bytes.try_decode` gives none. An `Int` can be read as an `i128`. `stet check` catches this if the old type was recorded.
- **Should saving a number as bytes take quadratic time?** It's saved as its decimal text, so `bytes.encode` took 1.2 s for a million digits. For ten million it took 128 s, where `to_radix(16)` took 0.1 s. README.md says that printing is quadratic, but not that this prints.
- **Should a caller be able to say `must not panic`?** A module that says so, and calls `parse_amount`, `mul` and `format_amount`, can't be released, because the depth of their recursion isn't proved. README.md names that gap, but not this effect.
- **Are the two slow cases that README.md warns of acceptable?** Reading every bit of -2^3,321,928, which has a million digits, by `has_bit` took 34 s, and 0.01 s without the minus. `BigInt(2).pow(136_279_841)` took 21 s, and the same shift under 1 ms.

### What I tried
- The same 52,000 calls in a native, a JavaScript and a WebAssembly build, compared with Python. All matched. They covered arithmetic, floored and half-even division, powers, limits, roots, bits, Set keys, machine integers, radixes, floats, amounts, splits and JSON, with limbs and counts around 2^32, 2^53 and 2^63.
- Bare JSON integers from 2^53 + 1 up, in a page's test tab and in a request to a simulated server. None was rounded, and `12.0` and `1e2` were refused. The server's stored rows, one with 400 digits, came back after a crash.
- A BigInt as a constant, a field's default, a refined type, a command-line argument and an optional CSV cell, and one that 64 tasks read at once. A spreadsheet's `1.23457E+19` is refused.
- A caller's own claims, on a transfer and on a split's total. Both were proved. `stet release` of the package passes.
- Sets of a million keys that differ only in their high bits, which took 0.3 s at most.
- On a million digits: roots at and just below exact powers, with degrees from 52,380 to 1,650,000, a modular power's exponent, odd radixes, and a split's total and weights. Each took under 5 s. The costliest refusal of `pow`, with a limit of ten million bits, was quicker than a result of twice that length.
- I didn't try SQL columns, TOML, YAML, CBOR or a real browser.
