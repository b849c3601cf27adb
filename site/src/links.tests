import ./sample
import ./sheet { Repayment }

expect unpack(pack(sample.party)) == sample.party
expect unpack(pack(Sheet { title: "Zoë's 🎈" }))?.title == "Zoë's 🎈"

test "a link that was cut short opens nothing" {
  packed = pack(sample.party)
  for size in 0..packed.size { expect unpack(packed.first_bytes(size)) is none }
}

test "a short link that holds more repayments than a page can draw opens nothing" {
  flood = List.filled(60_000, Repayment { from: 1, to: 2, amount: 1 })
  expect unpack(pack(Sheet { ..sample.party, repaid: flood })) is none
}
