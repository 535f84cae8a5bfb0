// The ledger of old_ledger.stet, widened in README.md's way. It prints what the old files hold.
import bigint { BigInt }
import bytes { Bytes }
import io
import json { Json }

data Ledger { balance: BigInt, holdings: Map<BigInt, Int> }

Ledger is Json, Bytes {
  is_saved = true
  version = 2

  fn upgrade(take old: LedgerV1) -> Ledger {
    holdings = Map.of_pairs(old.holdings.map((id, count) => (BigInt(id), count)))
    Ledger { balance: BigInt(old.balance), holdings }
  }
}

// This is Ledger as it was saved before.
data LedgerV1 { balance: Int, holdings: Map<Int, Int> }
LedgerV1 is Json, Bytes

data Unreadable {}

fn main() {
  for name in ["small", "lowest"] {
    from_json = json.decode_saved<Ledger>(io.read("./{name}.json"))
    from_bytes = bytes.try_decode<Ledger>(io.read("./{name}.bin")) else fail Unreadable {}
    for ledger in [from_json, from_bytes] {
      Console.print("{ledger.balance} {json.encode(ledger.holdings)}")
    }
  }
}
