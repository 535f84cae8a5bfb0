// The ledger of old_ledger.stet, widened to BigInts. It prints what it reads from the old files.
import bigint { BigInt }
import bytes { Bytes }
import io
import json { Json }

data Ledger { balance: BigInt, holdings: Map<BigInt, Int> }
Ledger is Json, Bytes { is_saved = true }

data Unreadable {}

fn main() {
  for name in ["small", "lowest"] {
    from_json = json.decode_saved<Ledger>(io.read("./{name}.json"))
    from_bytes = bytes.try_decode<Ledger>(io.read("./{name}.bin")) else fail Unreadable {}
    for ledger in [from_json, from_bytes] {
      Console.print("{ledger.balance} {json.encode(ledger.holdings)}")
    }
  }
}
