// A ledger as it was with machine integers. test/upgrade.sh records its type, and has it save the
// files that new_ledger.stet reads.
import bytes { Bytes }
import io
import json { Json }

data Ledger { balance: Int, holdings: Map<Int, Int> }
Ledger is Json, Bytes { is_saved = true }

fn main() {
  for (name, balance) in [("small", 12), ("lowest", Int.min_value())] {
    ledger = Ledger { balance, holdings: Map.of_pairs([(12, 5)]) }
    io.save("./{name}.json", json.encode(ledger))
    io.save("./{name}.bin", bytes.encode(ledger))
  }
}
