# Notes

## Open questions about the spec
There are none.

## Rules that must always hold
1. A sum, a difference, a product or a power is exact at every size, so the ring laws hold, and Karatsuba's method gives the schoolbook answer.
2. Quotient times divisor plus remainder is the dividend. The remainder is smaller than the divisor, and has any sign that its kind of division promises. No integer is closer to the true quotient than a nearest one.
3. A root is the true root rounded toward zero.
4. Shifts and bit operations treat a negative number as two's complement with endless ones in front.
5. A number comes back unchanged from text or a machine integer, and one that doesn't fit is never cut down to fit.
6. An undefined operation returns an error, and never a crash or a made-up answer.
7. Equal numbers are equal however they were reached, and comparison follows the number line.
8. A number can grow as far as memory allows. No result that a BigInt could hold is refused as too large, unless it's over a limit that the caller passed.
9. Long operands are multiplied by Karatsuba's method, and not in quadratic time.
10. A number prints in just one way: in lower case, with no "+", no leading zeros and no "-0". So does an amount with given places and style, whose whole part is "0" if it's less than 1.
11. A number holds memory in proportion to its own size, however long the operands that it came from.
12. A number that's read from JSON, or from an old file that's upgraded in README.md's way, is exactly the integer that was written there, and is never rounded.
13. A limit on `pow` or `shl` never changes an answer, never lets a longer one through, and is never the reason for refusing one that fits.
14. An amount is read exactly or refused, and is never rounded. What's printed reads back as the same number, with the same places and style.
15. A split never makes or loses a unit: the shares add up to the total, and each is less than one unit from its exact share.
16. With a scale of 1,074, a finite float comes in exactly, and goes back out equal to the float that it was. So an orientation that's worked out from such coordinates has the true sign.
17. A conversion from or to a float rounds just once: no integer on the way in, and no float on the way out, is closer to the true value than the one that's returned.
18. No call can crash its caller, even by running out of stack, as long as memory lasts. A module that says `must not panic` can be released, whichever calls it makes.
19. What's written in JSON or the binary format doesn't change.

## Other rules
- 0 to the power 0 is 1, and any modular power with a modulus of 1 or -1 is 0.
- A modular power is never negative, even for a negative modulus.
- A modular power of a negative base takes about as long as that of its absolute value, plus time in proportion to the modulus's length.
- A modular power with a negative exponent is an error, even if the base has an inverse.
- A modular power with both a zero modulus and a negative exponent fails with `:division_by_zero`.
- A root's degree has to be at least 1.
- A negative shift is an error, and not a shift the other way.
- `parse` takes letters in either case, leading zeros and "-0". It refuses spaces, separators and prefixes such as 0x.
- JSON's reader takes a number without quotes, at any length, if it's only an optional `-` and digits. `-0` is 0. One with a fraction or an exponent is refused, even if it's whole. A number is always written in quotes. A case of an untagged variant that holds a BigInt directly is only read in quotes, so README.md has to show a way round that.
- Shifts and powers have no default limit, and text and JSON have no limit on their length.
- A limit on `pow` or `shl` is the most bits that the result may have, as `bit_length` counts them. A longer result fails with `:too_large`, even for an exponent or a count of 0 or 1. No result is within a negative limit, not even 0.
- A refusal takes no more time or memory than a result of about twice the limit's length would.
- A negative exponent or count gives its own error, whatever the limit.
- With any limit or none, `:too_large` is returned when `shl` of a number other than 0 has a count above 2^54, or when `(bit_length - 1) * exponent` is above 2^54 in `pow`. A List can't hold more bits than that.
- An amount's whole part is one or more digits. In a grouped style it may instead be grouped in full: one to three digits that don't begin with 0, and then groups of exactly three. So "007" is read in every style, and "0,125" and "1234,567" aren't comma-grouped amounts.
- An amount's decimal mark needs a digit on each side. Spaces, currency signs and exponents are malformed.
- Places out of range are reported first, then the text's form, and then inexactness. So "12.505x" with 2 places is malformed.
- A malformed amount's offset counts bytes from the start of the text, with its sign.
- A negative weight is reported ahead of a zero sum of weights, and even for a total of 0.
- A payout to a million holders takes seconds at most.
- `to_float` fails with `:out_of_range` just where IEEE 754 would round to an infinity. That's from 2^1024 - 2^970 in size, after scaling. A number between that and the largest float rounds to the largest float.
- `from_float` fails with `:not_finite` for a NaN or an infinity.
- A scale out of range is reported ahead of a float that isn't finite, or a number that's too large for one.
- -0.0 comes in as 0, so it goes back out as 0.0, which is `==` to it.
- The time that `to_float` takes grows no faster than the number's length.
