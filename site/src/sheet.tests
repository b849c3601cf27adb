import ./sample

fn reads_back(saved: Sheet) -> Bool { read(json.encode(saved)) is not none }

test "a sheet that the page couldn't have written isn't read" {
  party = sample.party
  expect reads_back(party)
  expect not reads_back(Sheet { ..party, families: party.families + party.families })
  expect not reads_back(Sheet { ..party, next_id: 11 })
  expect not reads_back(Sheet { ..party, repaid: [Repayment { from: 1, to: 77, amount: 5 }] })
  expect not reads_back(Sheet {
    ..party,
    repaid: [Repayment { from: 1, to: 2, amount: money.max_owed }],
  })

  expect read(json.encode(party).replace("24000", "-1")) is none
}
