import ./sample

expect unpack(pack(sample.party)) == sample.party
expect unpack(pack(Sheet { title: "Zoë's 🎈" }))?.title == "Zoë's 🎈"

test "a link that was cut short opens nothing" {
  packed = pack(sample.party)
  for size in 0..packed.size { expect unpack(packed.first_bytes(size)) is none }
}
