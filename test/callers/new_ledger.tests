data RecordedLedger { balance: Int, holdings: Map<Int, Int> }
RecordedLedger is Json, Bytes { is_saved = true }

// This goes by the printed digits, and so shares no conversion with what it checks.
fn has_same_numbers(ledger: Ledger, balance: Int, holdings: Map<Int, Int>) -> Bool {
  "{ledger.balance}" == "{balance}"
    and ledger.holdings.map((id, count) => "{id} {count}")
      == holdings.map((id, count) => "{id} {count}")
}

test "an old file in JSON is read as the numbers that were saved" (saved: RecordedLedger) {
  ledger = json.decode_saved<Ledger>(json.encode(saved))
  expect has_same_numbers(ledger, saved.balance, saved.holdings)
}

test "an old file in bytes is read as the numbers that were saved" (saved: RecordedLedger) {
  expect bytes.try_decode<Ledger>(bytes.encode(saved)) is some(ledger)
    and has_same_numbers(ledger, saved.balance, saved.holdings)
}

data UnrecordedLedger is Json { balance: Int, holdings: Map<Int, Int> }

test "so is the JSON of a type that didn't say is_saved" (saved: UnrecordedLedger) {
  expect has_same_numbers(json.decode<Ledger>(json.encode(saved)), saved.balance, saved.holdings)
}

test "a map that was saved as pairs keeps its keys" {
  expect json.decode<Ledger>(`{"balance":12,"holdings":[[12,5]]}`)
    == Ledger { balance: BigInt(12), holdings: Map.of_pairs([(BigInt(12), 5)]) }
}

test "a new file reads back, in either format" (ledger: Ledger) {
  expect json.decode_saved<Ledger>(json.encode(ledger)) == ledger
  expect bytes.try_decode<Ledger>(bytes.encode(ledger)) == ledger
}
