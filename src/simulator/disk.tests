import ./description { Damage }

const plain = Description {
  rate: 250,
  cylinders: 40,
  spacing: 2,
  sides: 1,
  sectors: 5,
  sector_size: 128,
}

const head = Head { track: Track { position: 6, side: 0 }, arrived: :inward, rate: :k250 }

fn disk_of(described: Description) -> Disk {
  Disk.new(described, labeled_contents(described, "Ann"))
}

fn damaged(damage: Damage) -> Disk { disk_of(Description { ..plain, damage: [damage] }) }

// The fields that pass in some revolutions.
fn Disk.fields(self, mark: Mark, under: Head, revolutions: Int = 1) -> List<List<u8>> {
  var found = List<List<u8>>(), from = 0
  while @next_field(mark, under, from, revolutions * revolution_time) is some(field) {
    found.push(field.bytes)
    from = field.at + 1
  }

  found
}

fn Disk.intact_count(self, mark: Mark, under: Head, revolutions: Int = 1) -> Int {
  @fields(mark, under, revolutions).count(field => fields.is_intact(mark, field))
}

test "sectors pass in their interleaved and skewed order" {
  expect disk_of(plain).fields(:header, head).map(field => field[2]) == [1, 2, 3, 4, 5]
  turned = disk_of(Description { ..plain, interleave: 2, skew: 1 })
  expect turned.fields(:header, head).map(field => field[2]) == [2, 5, 3, 1, 4]
}

test "a track has its cylinder's headers and bytes" {
  expect disk_of(plain).fields(:header, head)[1][..4] == [3, 0, 2, 0]
  expect disk_of(plain).fields(:payload, head)[1].starts_with("Ann, cylinder 3, side 0, sector 2 ")
  expect Disk.new(plain, []).fields(:payload, head)[1][..128].all(byte => byte == 0xe5)
}

test "nothing is heard at another rate, or where the disk isn't formatted" {
  elsewhere = each(
    Head { ..head, rate: :k300 },
    Head { ..head, track: Track { position: 7, side: 0 } },
    Head { ..head, track: Track { position: 6, side: 1 } },
    Head { ..head, track: Track { position: 80, side: 0 } },
  )

  expect disk_of(plain).fields(:header, elsewhere).is_empty()
}

test "each fault spoils its own part of a sector" {
  (fault, headers, good_headers, data_fields, good_data) = each(
    (Fault.bad_data, 5, 5, 5, 4),
    (:bad_header, 5, 4, 5, 5),
    (:no_data_mark, 5, 5, 4, 4),
    (:wrong_cylinder, 5, 5, 5, 5),
    (:erased, 4, 4, 4, 4),
  )

  disk = damaged(Damage { fault, sectors: (2, 2) })
  expect disk.fields(:header, head).size == headers
    and disk.intact_count(:header, head) == good_headers
  expect disk.fields(:payload, head).size == data_fields
    and disk.intact_count(:payload, head) == good_data
}

test "a weak sector reads sometimes, or from one direction" {
  expect 30
    < damaged(Damage { fault: :bad_data, percent: 75 }).intact_count(:payload, head, 40)
    < 70
  one_way = damaged(Damage { fault: :bad_data, unless_moving: :outward })
  expect one_way.intact_count(:payload, head) == 0
  expect one_way.intact_count(:payload, Head { ..head, arrived: :outward }) == 5
}
