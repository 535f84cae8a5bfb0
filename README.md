# bigint
This package gives Stet programs signed integers of any size. Use it where an answer has to be exact, as in a ledger's totals or a geometry engine's orientation tests. It has arithmetic, six kinds of division, powers, roots and bit operations, and it converts to and from text, decimal amounts, machine integers and floats. Nothing overflows, and an operation that has no answer fails with an error.

Its answers are proved right for numbers of every size, while its speed and its use of memory are mostly just tested. See [What's proved](#whats-proved) and [What's only tested](#whats-only-tested).

**Don't use it for secrets.** The time that a call takes depends on the values.

## Getting started
In your project, add the package with `stet add PATH/TO/THIS/FOLDER local/bigint`. Then save this as src/main.stet, and run it with `stet run src/main.stet`. The comments show what it prints.

```stet
import local/bigint { BigInt }

fn main() {
  total = BigInt.parse("18446744073709551615").add(BigInt(1))
  Console.print("{total.mul(total)}")  // 340282366920938463463374607431768211456

  division = BigInt(-7).div_rem_floored(BigInt(2))
  Console.print("{division.quotient} {division.remainder}")  // -4 1

  small = total.to_int() catch e {
    Console.print("{e}")  // the number doesn't fit in the type that was asked for
    return
  }

  Console.print("{small}")
}
```

## Amounts
An amount is an ordinary BigInt that counts the smallest unit, such as cents. This reads an invoice, adds a tax of 5%, and splits the total among three payers:

```stet
import local/bigint { BigInt }

fn main() {
  net = BigInt.parse_amount("1,234.50", 2, :comma_grouped)          // 123450
  tax = net.mul(BigInt(5)).div_rem_half_even(BigInt(100)).quotient  // 6172
  total = net.add(tax)
  Console.print(total.format_amount(2, :comma_grouped))  // 1,296.22

  for share in total.split([BigInt(3), BigInt(2), BigInt(2)]) {
    Console.print(share.format_amount(2, :comma_grouped))  // 555.52, 370.35 and 370.35
  }
}
```

The places are from 0 to 1,000. A `bigint.Style` is `:plain` (1234.50), `:comma_grouped` (1,234.50) or `:point_grouped` (1.234,50).

**Reading** takes an optional `+` or `-`, a whole part, and optionally the decimal mark and at least one digit. In a grouped style, the whole part may be just digits, or grouped in full with no 0 in front. Nothing is rounded, so with 2 places "12.500" is 1250, and "12.505" fails with `:inexact`. An empty text or a lone sign fails with `:no_digits`. Any other bad text is `:malformed`, with the offset of the first byte that can't follow what's before it, or the text's size if it only ends too soon.

**Splitting** first gives each weight its exact share, rounded down. The units that are left go, one each, to those that lost the largest fraction, and to the earlier in a tie. A weight of 0 gets 0. A negative total gives the shares of its absolute value, negated, so a refund undoes its charge. With no weights, or only zeros, it fails with `:division_by_zero`.

## Floats
A scale is a count of binary places, from 0 to 10,000. A small one snaps a coordinate to a grid, and one of 1,074 loses nothing. This finds the exact orientation of three points that floats would put in line:

```stet
import local/bigint { BigInt }

data Point { x: F64, y: F64 }

fn span(from: F64, to: F64) -> BigInt {
  BigInt.from_float(to, 1074).sub(BigInt.from_float(from, 1074))
}

// Twice the triangle's area: positive for a left turn, negative for a right one, and 0 in line.
// A product's scale is the sum of its factors' scales, so this has a scale of 2,148.
fn cross(a: Point, b: Point, c: Point) -> BigInt {
  span(a.x, b.x).mul(span(a.y, c.y)).sub(span(a.y, b.y).mul(span(a.x, c.x)))
}

fn main() {
  a = Point { x: 0.5, y: 0.5000000000000001 }  // That's 0.5 + 2^-53.
  turn = cross(a, Point { x: 12.0, y: 12.0 }, Point { x: 24.0, y: 24.0 })
  Console.print("{turn.sign()}")          // 1, which is a left turn
  Console.print("{turn.to_float(2148)}")  // 1.3322676295501878e-15
}
```

**Coming in,** a tie goes to the even integer, and -0.0 is 0. A NaN or an infinity fails with `:not_finite`.

**Going out,** a tie goes to the float whose last bit is 0. Subnormal floats count, and so does zero. A negative number that rounds to zero gives -0.0, and any other zero is 0.0. The result is never an infinity: a quotient whose size is 2^1024 - 2^970 or more, which IEEE 754 would round to one, fails with `:out_of_range`.

## Calls
| Call | What it does | Fails with |
|-|-|-|
| `BigInt(n)` | Converts any machine integer | |
| `to_int()`, `to_u64()`, `to_i128()` | Convert back | `:out_of_range` |
| `BigInt.from_float(x, scale = 0)` | Returns the integer that's nearest to an F64 times 2^scale | `:invalid_scale`, `:not_finite` |
| `to_float(scale = 0)` | Returns the F64 that's nearest to the number divided by 2^scale | `:invalid_scale`, `:out_of_range` |
| `BigInt.parse(text, radix = 10)` | Reads an optional `+` or `-`, and digits in a radix from 2 to 36 | `:invalid_radix`, `:no_digits`, `:invalid_digit(offset)` |
| `"{n}"`, `to_radix(radix)` | Print in decimal, or in any of those radixes | `:invalid_radix` |
| `==`, `is_less(b)`, `compare(b)`, `sign()`, `is_zero()` | Compare. `compare` and `sign` return -1, 0 or 1 | |
| `add(b)`, `sub(b)`, `mul(b)`, `neg()`, `abs()` | Exact arithmetic | |
| `div_rem_truncated(b)` | Returns a `quotient`, and a `remainder` with the dividend's sign | `:division_by_zero` |
| `div_rem_floored(b)` | The same, with the divisor's sign | `:division_by_zero` |
| `div_rem_euclidean(b)` | The same, with a remainder that's never negative | `:division_by_zero` |
| `div_rem_ceiling(b)` | Rounds the quotient up, so the remainder has the opposite sign to the divisor | `:division_by_zero` |
| `div_rem_half_even(b)`, `div_rem_half_away(b)` | Round the quotient to the nearest. A tie goes to the even one, or away from zero | `:division_by_zero` |
| `pow(n, limit = none)` | Raises to the power of an Int | `:negative_exponent`, `:too_large` |
| `pow_mod(exponent, modulus)` | The Euclidean remainder of a power. Both are BigInts | `:division_by_zero`, `:negative_exponent` |
| `sqrt()`, `root(degree)` | Roots, rounded toward zero | `:invalid_degree`, `:even_root_of_negative` |
| `shl(n, limit = none)`, `shr(n)` | Multiply or divide by 2^n. `shr` rounds down | `:negative_shift`, and for `shl`, `:too_large` |
| `bit_and(b)`, `bit_or(b)`, `bit_xor(b)`, `bit_not()` | Treat a negative number as two's complement, with endless ones in front | |
| `has_bit(n)` | Tests one bit of that form | `:negative_shift` |
| `bit_length()` | Counts the bits of the absolute value | |
| `BigInt.parse_amount(text, places, style = :plain)` | Reads a decimal as a count of its smallest unit | `:invalid_places`, `:no_digits`, `:malformed(offset)`, `:inexact` |
| `format_amount(places, style = :plain)` | Prints such a count with exactly that many places | `:invalid_places` |
| `split(weights)` | Returns a share for each weight, and they add up to the number | `:negative_weight`, `:division_by_zero` |

Each failure is a case of `bigint.Error`. A BigInt can be the key of a Map or a Set. In your own claims, `n.value()` is the integer that it stands for. A module that says `must not panic` can make any of these calls, and still be released.

## Limits on size
Running out of memory stops the program, and a huge power in effect never ends. So if an exponent or a shift's count could be mistyped, or comes from a stranger, pass a `limit`. It's the most bits that the result may have, as `bit_length` counts them, and a longer result fails with `:too_large`.

```stet
BigInt(3).pow(40, limit: 64)              // 12157665459056928801, which has just 64 bits
BigInt(3).pow(41, limit: 64)              // fails with :too_large
BigInt(1).shl(1 << 50, limit: 1_000_000)  // fails with :too_large, at once
```

A refusal takes no more time or memory than a result of twice the limit's length would. With no limit, `:too_large` is just for a result that no machine could hold, and doesn't catch all of those. Text and JSON are read at any length, so if they come from a stranger, limit their size yourself.

## Speed
A number is a sign and a list of 64-bit limbs, and one below 2^128 isn't kept on the heap. Karatsuba's method is used from 24 limbs, which is about 460 digits. Division and printing take quadratic time, except for printing in a radix that's a power of two. These times are from one core of an x86-64 server, and bench/main.stet measures sizes up to 19,000 digits. It also times short divisions in bulk, as bench/short_division.stet does by itself.

| Digits | Multiply | Divide a number twice as long | Parse | Print |
|-:|-:|-:|-:|-:|
| 19 | 12 ns | 19 ns | 53 ns | 110 ns |
| 600 | 0.8 µs | 1.6 µs | 1.9 µs | 3.5 µs |
| 19,000 | 0.2 ms | 0.9 ms | 0.3 ms | 0.6 ms |
| 1,000,000 | 0.1 s | 2.5 s | 0.1 s | 1.3 s |

An amount takes about as long to read or print as an integer with as many digits. A split makes a product and a division for each weight, and one sort. Among a million holders, that takes about 0.6 s, or 1.4 s with weights of 280 bits.

A float comes in in about 0.1 µs. Going out takes about 0.5 µs with a scale of 2,148, and under 2 µs for the longest number that has a float. A longer one is refused at once.

A modular power of a negative base takes about as long as that of its absolute value, plus time in proportion to the modulus's length.

For a power of two, use `shl`, which takes linear time where `pow` multiplies. `has_bit` of a negative number scans the zeros at its low end on each call.

## JSON and saved files
In JSON, a BigInt is always written as its decimal text, in quotes. It's read from that, or exactly from a bare integer of any length, so both `"12"` and `12` are 12. A fraction or an exponent is refused, even in `12.0` or `1e2`.

Both formats save a BigInt as its decimal text. So **saving a number prints it, and takes quadratic time:** about 1.3 s for a million digits, and two minutes for ten million.

`stet accept` also records this package's code for reading and printing. So after you update the package, a recorded type that already holds a BigInt may fail with `old-bytes`, saying that "`BigInt` may not read old data as it did". Neither format has changed, so that needs no upgrade. Run `stet accept` once, with all the `:same` words that the errors give.

### Old files
When you change a saved field from a machine integer to a BigInt, its record needs an upgrade if any of these is true:
- Its type has been recorded by `stet accept`, in either format. The build then fails with `old-bytes`.
- It was saved in the binary format, where a machine integer can't be read as a BigInt.
- It's a Map's key. With Int keys, JSON has `[[12,5]]`, and with BigInt keys it has to be `{"12":5}`.
- It's an item of a `List<u8>`, which JSON saves as base64.

Other JSON is read as it is. To upgrade, keep the old declaration, give the new one a version and an `upgrade`, and run `stet accept`. Old files are then converted as they're read. JSON only has versions if the outermost type says `is_saved = true`, so add that if it's missing.

```stet
import bytes { Bytes }
import json { Json }
import local/bigint { BigInt }

data Ledger { balance: BigInt, holdings: Map<BigInt, Int> }

Ledger is Json, Bytes {
  is_saved = true
  version = 2

  fn upgrade(take old: LedgerV1) -> Ledger {
    holdings = Map.of_pairs(old.holdings.map((id, count) => (BigInt(id), count)))
    Ledger { balance: BigInt(old.balance), holdings }
  }
}

// This is Ledger as it was saved before.
data LedgerV1 { balance: Int, holdings: Map<Int, Int> }
LedgerV1 is Json, Bytes
```

### Untagged variants
There's one place where a bare integer isn't read. If a case of a variant with `tag = :untagged` holds a BigInt directly, a bare `12` is refused, because Stet only picks that case for a string, and a package can't change that. Adding a case for an Int fails from 2^63 up. So leave out the `tag`, and give the variant a stand-in. It writes the same JSON, and reads bare integers exactly, at any length:

```stet
import json { Json }
import local/bigint { BigInt }

type Charge = one(BigInt) | many(List<BigInt>)
Charge is Json

Charge is StandIn {
  rejection = "must be an integer or a list of integers"

  fn stand_in(self) -> json.RawJson {
    match self {
      :one(n) => json.encode_raw(n)
      :many(numbers) => json.encode_raw(numbers)
    }
  }

  fn from_stand_in(take raw: json.RawJson) -> Charge? {
    if json.try_decode<BigInt>(raw.text()) is some(n) { return :one(n) }
    :many(try json.try_decode<List<BigInt>>(raw.text()))
  }
}
```

Other formats use a stand-in too, so the binary format saves such a Charge as the text of its JSON.

## What's proved
These hold for numbers of every size, as long as memory lasts.

### Arithmetic
- Sums, differences, products, powers, modular powers and comparisons give the mathematical answer. Karatsuba's method and the schoolbook's both give the exact product, so they agree.
- Two BigInts are `==` just when they're the same integer, and the ring laws hold (proved.stet).
- Under each kind of division, quotient times divisor plus remainder is the dividend. The remainder is smaller in size than the divisor, and is 0 or has the sign in the table, where that gives one.
- `div_rem_half_even` and `div_rem_half_away` give the integer that's nearest to the true quotient, and a tie goes the way that the call's name says.
- A root is the true root rounded toward zero.
- Shifts multiply or divide by a power of two, and every bit of an AND, OR, XOR or NOT is what two's complement gives. `has_bit(n)` is true just when `shr(n)` is odd.

### Errors and crashes
- A call fails just in the cases that the table names, such as a zero divisor, and otherwise succeeds. `shl` and `pow` only fail with `:too_large` if the result is over the caller's limit, or no BigInt could hold it.
- No call overflows, indexes out of range or panics, and each recursion has a fixed limit on its depth, however long the numbers are. If your module says `must not panic`, its release checks that the deepest calls fit on the stack.
- No call loops forever. That's proved for the calls that proved.stet lists, which are all of those above.
- A `limit` on `shl` or `pow` never changes an answer, never lets a longer one through, and is never the reason for refusing one that fits.

### Text and machine integers
- `parse` accepts just a sign and digits as above, and returns the number that they spell. With a valid radix, it fails with `:no_digits` if nothing follows the optional sign, and otherwise gives the offset of the first bad byte. `BigInt.read`, which JSON hands a number's text to, accepts just what `parse` does in decimal, and gives the same number.
- What's printed is the number's one plain spelling: a `-` just if it's negative, and then lower-case digits with no needless zeros. It reads back as the same number, and so does its JSON.
- A conversion to a machine integer gives the same number if it fits, and otherwise fails.

### Amounts and splits
- `parse_amount` accepts just the texts above, and returns exactly the amount that they spell. If more than one thing is wrong, `:invalid_places` comes first, then `:no_digits` or `:malformed`, and then `:inexact`. A malformed text's offset is the one described under Amounts.
- A printed amount has exactly its places, no needless zeros, a `-` just if it's negative, and groups just when its style and length call for them. It reads back as the same number, with the same places and style.
- A split's shares add up to the total, and each is less than one unit from its exact share. The spare units go to the shares that lost the largest fractions, and to the earlier in a tie.

### Conversions of floats
- `from_float` returns the integer that's nearest to the float's exact value times 2^scale, and the even one in a tie.
- No finite float is closer to the true value than the one that `to_float` returns, and in a tie its last bit is 0. It has a minus sign just if the number is negative, even when it's a zero. With a valid scale, the call fails just when the true value's size is 2^1024 - 2^970 or more.
- With a scale of 1,074, a finite float comes in exactly, and goes back out `==` to what it was. An orientation that's worked out as above has the true sign, for all finite coordinates (proved.stet).

### How much work a call does
- `shl` refuses before it shifts anything. `pow` may have to work out a power before it refuses, since it checks the result's length on every call that has a limit. But it never works out one of more than twice the limit's bits.
- `mul` never uses the schoolbook method on two operands of 24 limbs or more, even inside its recursion. If neither has more than 16 × 2^k limbs, it multiplies at most 256 × 3^k pairs of limbs, where the schoolbook method could need 256 × 4^k.
- Long division guesses each limb of the quotient, and corrects that guess at most three times, whatever the operands. At most one of those corrections goes over the whole divisor.

## What's only tested

### Answers
- Which two marks each style uses is only tested, since the claims on amounts read them from the same table as the code.
- The claims on floats take a float's exact value from `float_steps`, which spells out IEEE 754's layout. It's proved to order floats as `<` and `==` do. That it agrees with float arithmetic is only tested, by comparing both conversions with `frexp` and Stet's own `big`.
- Reading JSON numbers without quotes, and refusing those with a fraction or an exponent, is only tested. So is the stand-in for an untagged variant (tests/charges.tests).
- The upgrade under Old files is only tested. test/upgrade.sh takes a project through it, and test/callers/new_ledger.tests tries it on generated ledgers.
- Tests cover the words of all sixteen errors, and a number's use as a key.

### Time and memory
- The only limit that's proved on a whole call's work is `mul`'s. It goes by the longer operand, and counts the products of two limbs, but not the sums and copies around them.
- On one size each, tests/work.tests limits all the work of a long product, a product with one short operand, division, powers, roots, parsing, printing, splits, sums, shifts, AND, OR, XOR and NOT. Nothing checks the times under Speed.
- The time and memory that a limit's refusal takes are only tested, on a few cases in tests/work.tests.
- The time that `to_float` takes is only tested, on the longest number that has a float and on one that's far longer.
- The time of a modular power with a negative base is only tested, in tests/work.tests and with a million-digit modulus in test/large.stet.
- No limit on memory is proved. tests/memory.tests checks that each operation's result holds memory in proportion to its own size, and not to its operands'.

### Checks beside the proofs
- Tests compare the operations with machine integers, with a plain schoolbook product and with Stet's own `big`. Reading amounts and splitting are compared with slow, plain models.
- test/large.stet runs most operations on up to a million digits, a shift on a billion bits, and splits among a million holders.
- test/release.sh adds the package to a project that says `must not panic` and makes every call. It releases that natively, for JavaScript and for WebAssembly, and runs the native build.
