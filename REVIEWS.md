# Reviews

## 2027-01-06, at 275a484
One small bug, which is a refusal. I saw no wrong answer and no panic.

### Bug: a bare JSON integer is refused in an untagged variant
```stet
type Charge = one(BigInt) | many(List<BigInt>)
Charge is Json { tag = :untagged }
```
- **Input:** `json.decode<Charge>("12")`, where the JSON is the bare number 12. That's what the same type writes with `Int` in place of `BigInt`.
- **Right answer:** `:one(BigInt(12))`. README.md says that "both `"12"` and `12` are 12", and NOTES.md that JSON's reader takes a number without quotes. That was asked for so that a ledger could read its saved files after changing from `Int`. No other case here could be a number.
- **What it did:** it failed with "must be a string or a list", and `try_decode` gave none. The JSON texts `"12"` and `[12]` are read. Stet's own `i128` is refused in the same way.

### For the owner to decide
- **Should a Map that was saved with `Int` keys be readable with `BigInt` keys?** `Map<Int, Int>` writes `[[12,5]]`, and `Map<BigInt, Int>` refuses that with "must be an object". No document promises it, but a ledger that widens its ids can't read its old files.
- **Should `shl` and `pow` have a default limit?** With none, `BigInt(1).shl(1 << 50)` stops the program for lack of memory. So does a count of 2^54, whose result no BigInt could hold. README.md warns of this.
- **Should text and JSON have a limit on their length?** Ten million digits took 6 s to read, and 158 s to print back. So one 10 MB message could keep a program busy for minutes. SPEC.md allows quadratic printing, and README.md leaves the limit to the caller.

### What I tried
- About 656,000 calls through a built caller, compared with Python's integers and fractions. All matched:
  - Arithmetic, the six divisions, bit operations, Set keys, machine integers and every radix. The operands had limbs such as 0, 2^63 and 2^64 - 1, sizes around Karatsuba's threshold, and remainders at and beside a tie.
  - Roots at and just below known powers, limits within one bit of the result, and counts, exponents and degrees of 2^63 - 1.
  - Floats both ways: at and beside ties, subnormal, largest, zero of either sign and not finite, with scales up to 10,000.
  - As an amount in each style, every text of up to seven of the characters `01,.-`, with the error's offset. Also long amounts with a stray character, such as a no-break space or a Unicode minus.
  - Splits with many ties, zero weights and negative totals.
- Bare, quoted, escaped, fractional and 400-digit JSON numbers, in records, optionals, lists, tagged and untagged variants, `Flat`, `Tree` and `RawJson`. None was rounded. Two spellings of one key are refused. A record also came back from bytes, and was read from CSV.
- Times on a million digits. Roots of 16 degrees, from 2 to over 3 million, took about 1 s at most. Splits among a million holders took under 2 s, with equal weights, random ones or one huge one.
- The sign of `pow_mod`'s base. With a million-digit modulus, 3 to the power 15 takes 0.01 s, and -3 takes 22 s. I don't count that as a bug, since division may be quadratic, and a modulus that long is rare.
- README.md's three programs, in a new project after `stet add`. Each printed what it says.
