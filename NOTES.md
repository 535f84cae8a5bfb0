# Notes

## Open questions about the spec
There are none.

## Rules that must always hold
1. A sum, a difference, a product or a power is exact at every size, so the ring laws hold.
2. Long operands are multiplied by Karatsuba's method, which gives the schoolbook answer in less than quadratic time.
3. Quotient times divisor plus remainder is the dividend. The remainder is smaller than the divisor, and has any sign that its kind of division promises. No integer is closer to the true quotient than a nearest one.
4. A root is the true root rounded toward zero.
5. Shifts and bit operations treat a negative number as two's complement with endless ones in front.
6. Equal numbers are equal however they were reached, and comparison follows the number line.
7. A number comes back unchanged from text or a machine integer, and one that doesn't fit is never cut down to fit.
8. A number prints in just one way: in lower case, with no "+", no leading zeros and no "-0". So does an amount with given places and style, whose whole part is "0" if it's less than 1.
9. An amount is read exactly or refused, and is never rounded. What's printed reads back as the same number, with the same places and style.
10. A split never makes or loses a unit: the shares add up to the total, and each is less than one unit from its exact share.
11. A conversion from or to a float rounds just once: no integer on the way in, and no float on the way out, is closer to the true value. So with a scale of 1,074, a finite float comes in exactly and goes back out equal to what it was, and an orientation that's worked out from such coordinates has the true sign.
12. What's written in JSON or the binary format never changes.
13. A number that's read from JSON, or from an old file that's upgraded in README.md's way, is exactly the integer that was written there, and is never rounded.
14. An undefined operation returns an error, and never a made-up answer. No call can crash its caller, even by running out of stack, as long as memory lasts. A module that says `must not panic` can be released, whichever calls it makes.
15. A number can grow as far as memory allows. No result that a BigInt could hold is refused as too large, unless it's over a limit that the caller passed to `pow` or `shl`. Such a limit never changes an answer, and never lets a longer one through.
16. A number holds memory in proportion to its own size, however long the operands that it came from.

## Other rules
- 0 to the power 0 is 1. So it is in a modular power, except that every power is 0 modulo 1 or -1.
- A modular power with a negative exponent is an error, even if the base has an inverse.
- A root's degree has to be at least 1.
- A limit on `pow` or `shl` applies even to an exponent or a count of 0 or 1. No result is within a negative limit, not even 0.
- With any limit or none, `:too_large` is returned when `shl` of a number other than 0 has a count above 2^54, or when `(bit_length - 1) * exponent` is above 2^54 in `pow`. A List can't hold more bits than that.
- `parse` takes letters in either case, leading zeros and "-0". It refuses spaces, separators and prefixes such as 0x. In JSON, a bare `-0` is 0 too.
- An amount's whole part is one or more digits. One that's grouped has one to three digits, and then groups of exactly three. So "007" is read in every style, and ".5" and "1234,567" aren't comma-grouped amounts.
- A malformed amount's offset counts bytes from the start of the text, with its sign.
- The time that `to_float` takes grows no faster than the number's length.
- If more than one thing is wrong with a call:
  - A zero modulus is reported ahead of a negative exponent.
  - A negative exponent or count is reported whatever the limit.
  - A negative weight is reported ahead of a zero sum of weights, and even for a total of 0.
  - A scale out of range is reported ahead of a float that isn't finite, or a number that's too large for one.
