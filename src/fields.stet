// The two fields that make up a sector on the disk. Each follows a mark that says which kind it is.
//
//   header   cylinder, side, sector number, size code, checksum (2 bytes, high byte first)
//   data     128 << size code bytes, checksum
//
// The checksum is CRC-16/CCITT, over the mark and the field, as on IBM's disks.
import crc

must not panic

pub const mark_size = 4
pub const checksum_size = 2
pub const header_size = 4 + checksum_size

pub type SizeCode = u8 where it <= 3
pub const size_codes: [SizeCode] = [0, 1, 2, 3]

pub data Address { cylinder: u8, side: u8, number: u8, size_code: SizeCode }

pub table Mark | byte: u8 {
  header       | 0xfe
  payload      | 0xfb
}

const ccitt = crc.HighCrc.of(0x1021, 16)

pub fn sector_size(code: SizeCode) -> Size { 128 << Int(code) }

pub fn checksum(mark: Mark, bytes: [u8]) -> u16 {
  after_mark = ccitt.update_raw(0xffff, [0xa1, 0xa1, 0xa1, mark.byte])
  u16.wrap(ccitt.update_raw(after_mark, bytes))
}

// Whether a field ends with the checksum of its other bytes.
pub fn is_intact(mark: Mark, field: [u8]) -> Bool {
  claim result == ends_with_checksum(mark, field)

  if field.size < checksum_size { return false }
  end = field.size - checksum_size
  field.be16(end) == checksum(mark, field[..end])
}

spec fn ends_with_checksum(mark: Mark, field: [u8]) -> Bool {
  end = field.size - 2
  end >= 0 and 256 * Int(field[end]) + field[end + 1] == checksum(mark, field[..end])
}

// Whether these bytes are a good header for this address.
pub spec fn is_header_for(address: Address, field: [u8]) -> Bool {
  field.size == 6
    and field[..4] == [address.cylinder, address.side, address.number, address.size_code]
    and ends_with_checksum(:header, field)
}

pub type Header { pub readonly address: Address, field: ProofOnly<List<u8>> }
  claim is_header_for(@address, @field)

pub fn Header.parse(field: [u8]) -> Header? {
  claim (result is not none)
    == (field.size == 6 and field[3] <= 3 and ends_with_checksum(:header, field))
  claim if result is some(header) { is_header_for(header.address, field) }

  if field.size != header_size or not is_intact(:header, field) { return none }
  size_code = try SizeCode.of(field[3])
  address = Address { cylinder: field[0], side: field[1], number: field[2], size_code }
  Header { address, field: proof_only(copy field) }
}

// The size of the data field that follows this header.
pub fn Header.field_size(self) -> Size { sector_size(@address.size_code) + checksum_size }

// A sector that was recovered. There's no way to make one from a bad header or bad data.
pub type Sector { pub readonly header: Header, field: List<u8> }
  claim @field.size == sector_size(@header.address.size_code) + 2
  claim ends_with_checksum(:payload, @field)

pub fn Sector.verify(header: Header, take field: List<u8>) -> Sector? {
  claim (result is not none)
    == ((old field).size == sector_size(header.address.size_code) + 2
      and ends_with_checksum(:payload, old field))
  claim if result is some(sector) {
    sector.header.address == header.address and sector.field == old field
  }

  if field.size != header.field_size() or not is_intact(:payload, field) { return none }
  Sector { header, field }
}

pub fn Sector.bytes(self) -> [u8] {
  claim result == @field[..@field.size - 2]

  @field[..sector_size(@header.address.size_code)]
}
