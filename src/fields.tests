// The first header of every PC floppy, with the checksum that a real controller writes.
const first_header: [u8] = [0, 0, 1, 2, 0xca, 0x6f]

// The checksum, one bit at a time.
fn plain_checksum(bytes: [u8]) -> u16 {
  var register = u16(0xffff)
  for byte in bytes {
    register ^= u16(byte) << 8
    for _ in 0..8 {
      register = (register <<% 1) ^ (if register >= 0x8000 { 0x1021 } else { 0 })
    }
  }

  register
}

fn sealed_field(mark: Mark, bytes: [u8]) -> List<u8> {
  concat([bytes, checksum(mark, bytes).be_bytes()])
}

fn with_bit_flipped(bytes: [u8], bit: Size) -> List<u8> {
  var flipped = copy bytes
  flipped[bit / 8] ^= u8(1) << (bit % 8)
  flipped
}

fn header_for(size_code: SizeCode) -> Header {
  Header.parse(sealed_field(:header, [7, 1, 3, size_code])) else panic("the header is intact")
}

test "the checksum matches a plain version" (mark: Mark, bytes: List<u8>) {
  expect checksum(mark, bytes) == plain_checksum(concat([[0xa1, 0xa1, 0xa1, mark.byte], bytes]))
}

test "a real header is read" {
  expect Header.parse(first_header)?.address
    == Address { cylinder: 0, side: 0, number: 1, size_code: 2 }
}

test "a header with a wrong bit, length or size code is refused" {
  for bit in 0..48 {
    expect Header.parse(with_bit_flipped(first_header, bit)) is none
  }

  for size in 0..6 { expect Header.parse(first_header[..size]) is none }
  expect Header.parse(sealed_field(:header, [0, 0, 1, 4])) is none
}

test "a sector gives back its bytes, and is refused if any bit is wrong" {
  bytes = List.filled_by(128, i => u8(i))
  field = sealed_field(:payload, bytes)
  sector = Sector.verify(header_for(0), field) else panic("the field is intact")
  expect sector.bytes() == bytes and sector.header.address == header_for(0).address
  for bit in 0..field.size * 8 {
    expect Sector.verify(header_for(0), with_bit_flipped(field, bit)) is none
  }
}

test "intact data of another size or kind is refused" {
  bytes = List.filled(128, u8(0xe5))
  expect Sector.verify(header_for(1), sealed_field(:payload, bytes)) is none
  expect Sector.verify(header_for(0), sealed_field(:header, bytes)) is none
}
