// The shape of a disk: its tracks and addresses, and where each belongs in the image.
import ./fields { Address, SizeCode }
import ./mechanism { Position, Rate, Spacing, Track, position_count }

pub data Layout {
  rate: Rate,
  spacing: Spacing,
  is_spacing_clear: Bool,  // If not, it's a guess.
  cylinders: Int,
  sides: Int,
  first_sector: u8,
  last_sector: u8,
  size_code: SizeCode,
} where 1 <= cylinders <= position_count / spacing, 1 <= sides <= 2, first_sector <= last_sector

pub fn Layout.sectors_per_track(self) -> Int { Int(@last_sector) - @first_sector + 1 }

// Whether the disk has a sector with this address.
pub spec fn Layout.has(self, address: Address) -> Bool {
  address.cylinder < @cylinders
    and address.side < @sides
    and @first_sector <= address.number <= @last_sector
    and address.size_code == @size_code
}

pub spec fn Layout.sector_count(self) -> Int {
  @cylinders * @sides * (Int(@last_sector) - @first_sector + 1)
}

pub spec fn Layout.sector_size(self) -> Int { [128, 256, 512, 1024][@size_code] }

// How many sectors come before this one, in order of cylinder, side and number.
pub spec fn Layout.place_of(self, address: Address) -> Int {
  tracks_before = Int(address.cylinder) * @sides + address.side
  tracks_before * (Int(@last_sector) - @first_sector + 1) + address.number - @first_sector
}

// Returns the sector's place in the image, or none if the disk has no such sector.
pub fn Layout.find(self, address: Address) -> Int? {
  claim (result is not none) == @has(address)
  claim if result is some(place) { place == @place_of(address) and 0 <= place < @sector_count() }

  if address.cylinder >= @cylinders or address.side >= @sides { return none }
  if address.size_code != @size_code or not @first_sector <= address.number <= @last_sector {
    return none
  }

  index = Int(address.cylinder) * @sides + address.side
  index * @sectors_per_track() + address.number - @first_sector
}

// Returns the track's place among `tracks`, or none if it's outside the layout.
pub fn Layout.find_track(self, track: Track) -> Int? {
  cylinder = track.position / @spacing
  if track.position % @spacing != 0 or cylinder >= @cylinders or track.side >= @sides {
    return none
  }

  cylinder * @sides + track.side
}

// Every address on the disk, in the order of its image.
pub fn Layout.addresses(self) -> List<Address> {
  claim result.size == @sector_count()
  claim every place, address in result { @has(address) and @place_of(address) == place }
  claim every address: Address {
    if @has(address) { result.get(@place_of(address)) == address }
  }

  var addresses = List<Address>()
  for done, track in @tracks() {
    invariant addresses.size == done * @sectors_per_track()
    invariant every place, address in addresses { @has(address) and @place_of(address) == place }

    addresses.append(@addresses_on(track))
  }

  prove every address: Address {
    if @has(address) { addresses.get(@place_of(address)) == address }
  } by {
    own_place(self, address, addresses[@place_of(address)])
  }

  addresses
}

// Each sector has a place in the image, which no other shares.
proof fn own_place(layout: Layout, one: Address, other: Address) {
  require layout.has(one), layout.has(other)
  claim 0 <= layout.place_of(one) < layout.sector_count()
  claim if layout.place_of(one) == layout.place_of(other) { one == other }
}

pub fn Layout.track_of(self, address: Address) -> Track {
  require address.cylinder < @cylinders, address.side < @sides
  claim result.position == address.cylinder * @spacing and result.side == address.side

  Track { position: Int(address.cylinder) * @spacing, side: address.side }
}

// The disk's tracks, in the order of its image.
pub fn Layout.tracks(self) -> List<Track> {
  claim result.size == @cylinders * @sides
  claim every i, track in result {
    track.position / @spacing < @cylinders
      and track.side < @sides
      and track.position / @spacing * @sides + track.side == i
  }

  List.filled_by(@cylinders * @sides, i => Track {
    position: i / @sides * @spacing,
    side: i % @sides,
  })
}

// Where one more cylinder would be, if the head can go that far.
pub fn Layout.tracks_past_the_end(self) -> List<Track> {
  position = Position.of(@cylinders * @spacing) else return []
  List.filled_by(@sides, side => Track { position, side })
}

// The addresses that belong on a track, in the order of the image.
pub fn Layout.addresses_on(self, track: Track) -> List<Address> {
  List.filled_by(@sectors_per_track(), i => Address {
    cylinder: u8(track.position / @spacing),
    side: u8(track.side),
    number: u8(i + @first_sector),
    size_code: @size_code,
  })
}
