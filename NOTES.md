# Notes

## Open questions about the spec
- A modular power with a negative exponent has a meaning when the base has an inverse. SPEC.md doesn't mention inverses, so every negative exponent is an error.
- SPEC.md doesn't give the sign of a modular power. It's the Euclidean remainder, which is never negative, even for a negative modulus.
- SPEC.md doesn't mention JSON. A BigInt is only read from a string, so `"12"` is accepted and `12` is refused. Stet's own i128 and big.Integer accept both. Should this?
- Should a power or a shift that's far beyond any real memory return an error? Only those past the limit for `:too_large` below do. `BigInt(1).shl(1 << 54)` stops the program for lack of memory, and `BigInt(3).pow(1 << 54)` computes for as long as it's let, though neither result could be held. A limit that the caller passes would cover them.

## Rules that must always hold
1. A sum, a difference, a product or a power is exact at every size, so the ring laws hold, and Karatsuba's method gives the schoolbook answer.
2. Quotient times divisor plus remainder is the dividend. The remainder is smaller than the divisor, and has the sign that its kind of division promises.
3. A root is the true root rounded toward zero.
4. Shifts and bit operations treat a negative number as two's complement with endless ones in front.
5. A number comes back unchanged from text or a machine integer, and one that doesn't fit is never cut down to fit.
6. An undefined operation returns an error, and never a crash or a made-up answer.
7. Equal numbers are equal however they were reached, and comparison follows the number line.
8. A number can grow as far as memory allows. No result that a BigInt could hold is refused as too large.
9. Long operands are multiplied by Karatsuba's method, and not in quadratic time.
10. A number prints in just one way: in lower case, with no "+", no leading zeros and no "-0".
11. A number holds memory in proportion to its own size, however long the operands that it came from.

## Other rules
- 0 to the power 0 is 1, and any modular power with a modulus of 1 or -1 is 0.
- A modular power with both a zero modulus and a negative exponent fails with `:division_by_zero`.
- A root's degree has to be at least 1.
- A negative shift is an error, and not a shift the other way.
- `parse` takes letters in either case, leading zeros and "-0". It refuses spaces, separators and prefixes such as 0x.
- `:too_large` is returned when `shl` of a number other than 0 has a count above 2^54, or when `(bit_length - 1) * exponent` is above 2^54 in `pow`. A List can't hold more bits than that.
