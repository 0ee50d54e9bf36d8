fn problem_with(members: Str) -> Text {
  _ = json.decode_strict<Description>("\{{members}}") catch e { return "{e}" }
  "none"
}

const shape = `"rate": 250, "cylinders": 43, "sides": 2, "sector_size": 512`

test "a description is read, with its damage" {
  damage = `[{"fault": "bad_data", "cylinders": [3, 5], "side": 1, "unless_moving": "outward"}]`
  read = json.decode_strict<Description>("\{{shape}, \"sectors\": 9, \"damage\": {damage}}")
  expect read.data_rate() == :k250 and read.size_code() == 2 and read.capacity() == 43 * 18 * 512
  expect read.damage
    == [Damage { fault: :bad_data, cylinders: (3, 5), side: 1, unless_moving: :outward }]
}

test "a disk that couldn't exist is refused" {
  expect problem_with("{shape}, \"sectors\": 11") == "none"
  expect problem_with("{shape}, \"sectors\": 12").contains("don't fit on a track")
  expect problem_with("{shape}, \"sectors\": 9, \"spacing\": 2").contains("last position")
  expect problem_with("{shape}, \"sectors\": 9, \"first_sector\": 247") == "none"
  expect problem_with("{shape}, \"sectors\": 9, \"first_sector\": 248").contains("past 255")
}

test "damage covers the sectors that match all that it names" {
  damage = Damage { fault: :erased, cylinders: (3, 5), side: 1 }
  address = fields.Address { cylinder: each(2, 3, 5, 6), side: each(0, 1), number: 7, size_code: 2 }
  expect damage.covers(address) == (address.cylinder is 3 | 5 and address.side == 1)
  expect Damage { fault: :erased, sectors: (7, 7) }.covers(address)
  expect not Damage { fault: :erased, sectors: (8, 9) }.covers(address)
}
