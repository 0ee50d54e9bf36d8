// An earlier rescue, as its map and its image tell it.
import ./fields { Address }
import ./layout { Layout }
import ./mechanism { Track }
import ./summary { Outcome, Summary }
import ./turn { PassLimit }

pub type Earlier {
  pub readonly summary: Summary,
  pub readonly image: Frozen<List<u8>>,
  pub readonly twins: Set<Address>,  // the recovered sectors whose bytes another has too
}
  claim @summary.layout.is_spacing_clear and @summary.is_complete()
  claim @image.value.size == @summary.layout.sector_count() * @summary.layout.sector_size()
  claim every address: Address {
    if @has_recovered(address) { @twins.has(address) == @has_twin(address) }
  }

pub fn Earlier.new(take summary: Summary, take image: List<u8>) -> Earlier {
  proved require summary.layout.is_spacing_clear and summary.is_complete()
  proved require image.size == summary.layout.sector_count() * summary.layout.sector_size()
  claim identical(result.summary, old summary) and result.image.value == old image

  size = fields.sector_size(summary.layout.size_code)
  var recovered = Map<Address, [u8]>()
  for place, address in summary.layout.addresses() {
    invariant every one: Address {
      at = summary.layout.place_of(one)
      if summary.layout.has(one) and at < place and not summary.outcomes[at].is_lost {
        recovered.get(one) == image[at * size..(at + 1) * size]
      } else {
        not recovered.has(one)
      }
    }

    if not summary.outcomes[place].is_lost {
      recovered[address] = image[place * size..(place + 1) * size]
    }
  }

  twins = twins_among(recovered)

  // That's just the bytes that `image_at` gives, for the sectors that `has_recovered` names.
  prove every one, bytes in recovered {
    at = summary.layout.place_of(one)
    summary.layout.has(one)
      and summary.outcomes.get(at) is some(:recovered | :retried)
      and (image.slice(at * summary.layout.sector_size(), (at + 1) * summary.layout.sector_size())
          else [])
        == bytes
  }

  Earlier { summary, image: Frozen.of(image), twins }
}

// The sectors whose bytes another one has too.
fn twins_among(sectors: Map<Address, [u8]>) -> Set<Address> {
  claim every address, bytes in sectors {
    result.has(address) == any other, same in sectors { other != address and same == bytes }
  }

  var first_with = Map<List<u8>, Address>(), twins = Set<Address>()
  for address, bytes in sectors {
    invariant every seen, first in first_with {
      not _rest.has(first) and sectors.get(first) == seen
    }

    invariant every done, seen in sectors {
      _rest.has(done)
        or (first_with.get(seen) is some(first)
          and (first == done or (twins.has(first) and twins.has(done))))
    }

    invariant every twin, seen in sectors {
      if twins.has(twin) {
        any other, same in sectors { other != twin and same == seen }
      }
    }

    if first_with.get(bytes) is some(first) {
      twins.add(first)
      twins.add(address)
    } else {
      first_with[bytes] = address
    }
  }

  twins
}

pub fn Earlier.layout(self) -> Layout { @summary.layout }

// Whether the map calls this sector recovered.
pub spec fn Earlier.has_recovered(self, address: Address) -> Bool {
  layout = @summary.layout
  layout.has(address)
    and @summary.outcomes.get(layout.place_of(address)) is some(:recovered | :retried)
}

// What the image has in this sector's place.
pub spec fn Earlier.image_at(self, address: Address) -> [u8] {
  (place, size) = (@summary.layout.place_of(address), @summary.layout.sector_size())
  @image.value.slice(place * size, (place + 1) * size) else []
}

// Whether another sector that was recovered has the same bytes as this one.
pub spec fn Earlier.has_twin(self, address: Address) -> Bool {
  any other: Address {
    other != address and @has_recovered(other) and @image_at(other) == @image_at(address)
  }
}

// Whether a layout has a place for every sector that was recovered, on the same track.
pub spec fn Earlier.fits_in(self, later: Layout) -> Bool {
  later.spacing == @summary.layout.spacing and every address: Address {
    if @has_recovered(address) { later.has(address) }
  }
}

// What the map shows for this address on this track, or none if it doesn't belong there.
pub fn Earlier.outcome_at(self, track: Track, address: Address) -> Outcome? {
  place = try @layout().find(address)
  if @layout().track_of(address) == track { @summary.outcomes[place] } else { none }
}

// Returns none unless this address was recovered from this track.
pub fn Earlier.bytes_at(self, track: Track, address: Address) -> [u8]? {
  claim (result is not none) == (@has_recovered(address) and @layout().track_of(address) == track)
  claim if result is some(bytes) {
    bytes == @image_at(address) and bytes.size == @layout().sector_size()
  }

  if (try @outcome_at(track, address)).is_lost { return none }
  (place, size) = (try @layout().find(address), fields.sector_size(address.size_code))
  @image.value[place * size..(place + 1) * size]
}

// The addresses whose numbers, by the map, were in a good header.
pub fn Earlier.heard_addresses(self) -> List<Address> {
  claim every address: Address {
    if @has_recovered(address) { result.has(address) }
  }

  var heard = List<Address>()
  for place, address in @layout().addresses() {
    if @summary.outcomes[place] is not (:no_header | :unread) { heard.push(address) }
  }

  heard
}

// A map has no count for a track outside its layout, so it's 1 if that track is known to have had a
// first pass. They go in order, and only a disk change stops them without the map saying where.
pub fn Earlier.pass_count(self, track: Track) -> Size {
  if @layout().find_track(track) is some(place) { return @summary.passes[place] }
  if @summary.ending is :disk_changed or track.position % @layout().spacing != 0 { return 0 }
  first = @summary.first_unread else return 1
  Int(track.index() < first.index())
}

pub fn Earlier.is_unread(self, track: Track) -> Bool {
  track.position % @layout().spacing == 0 and @pass_count(track) == 0
}

pub fn Earlier.losses_on(self, track: Track) -> Int {
  @layout().addresses_on(track).count(address => @bytes_at(track, address) is none)
}

pub fn Earlier.tracks_with_a_pass_left(self, pass_limit: PassLimit) -> List<Track> {
  @layout().tracks().filter(track => @pass_count(track) < pass_limit)
}
