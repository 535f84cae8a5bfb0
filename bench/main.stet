// Times short divisions in bulk, and then each operation at several sizes, beside Stet's own
// big.Integer.
import big
import bigint { BigInt }
import random
import extra/timing
import ./short_division

fn hex_text(limbs: Size, seed: Int) -> Text {
  var rng = random.new(seed), text = "9"
  for _ in 2..16 * limbs { text.add(rng.below(16).to_radix(16)) }
  text + "1"
}

fn theirs(text: Str) -> big.Integer {
  big.Integer.parse_radix(text, 16, text.size) else panic("the text is hexadecimal")
}

fn time_size(limbs: Size) {
  texts = [hex_text(limbs, 1), hex_text(limbs, 2), hex_text(2 * limbs, 3)]
  ours = timing.inputs([texts.map(text => BigInt.parse(text, 16))])
  others = timing.inputs([texts.map(text => theirs(text))])
  decimal = timing.inputs(["{BigInt.parse(texts[0], 16)}"])
  report = timing.run((edit bench) => {
    bench.time("add", ours, n => n[0].add(n[1]))
    bench.time("  big add", others, n => n[0].add(n[1]))
    bench.time("mul", ours, n => n[0].mul(n[1]))
    bench.time("  big mul", others, n => n[0].mul(n[1]))
    bench.time("divide", ours, n => n[2].div_rem_floored(n[0]))
    bench.time("  big divide", others, n => n[2].div_rem_floor(n[0]))
    bench.time("sqrt", ours, n => n[2].sqrt())
    bench.time("  big sqrt", others, n => n[2].magnitude.sqrt())
    bench.time("xor", ours, n => n[0].bit_xor(n[1]))
    bench.time("  big xor", others, n => n[0].bit_xor(n[1]))
    bench.time("print", ours, n => "{n[0]}")
    bench.time("  big print", others, n => n[0].decimal())
    bench.time("parse", decimal, text => BigInt.parse(text))
    bench.time("  big parse", decimal, text => big.Integer.parse_decimal(text, text.size))
    if limbs <= 32 {
      bench.time("pow_mod", ours, n => n[2].pow_mod(n[1], n[0]))
      bench.time(
        "  big pow_mod",
        others,
        n => big.pow_mod(n[2].magnitude, n[1].magnitude, n[0].magnitude),
      )
    }
  })

  Console.print("{64 * limbs} bits\n{report.text()}")
}

fn main() {
  short_division.time_all()
  for limbs in [1, 4, 32, 1000] { time_size(limbs) }
}
