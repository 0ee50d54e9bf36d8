// The two fields that make up a sector on the disk. Each follows a mark that says which kind it is.
//
//   header   cylinder, side, sector number, size code, checksum (2 bytes, high byte first)
//   data     128 << size code bytes, checksum
//
// The checksum is CRC-16/CCITT, over the mark and the field, as on IBM's disks.
import crc

pub const mark_size = 4
pub const checksum_size = 2
pub const header_size = 4 + checksum_size

pub type SizeCode = u8 where it <= 3
pub data Address { cylinder: u8, side: u8, number: u8, size_code: SizeCode }

pub table Mark | byte: u8 {
  header       | 0xfe
  payload      | 0xfb
}

const ccitt = crc.HighCrc.of(0x1021, 16)

pub fn sector_size(code: SizeCode) -> Size { 128 << Int(code) }

pub fn checksum(mark: Mark, bytes: [u8]) -> u16 {
  after_mark = ccitt.update_raw(0xffff, [0xa1, 0xa1, 0xa1, mark.byte])
  u16.wrap(ccitt.update_raw(after_mark, bytes))
}

// Whether a field ends with the checksum of its other bytes.
pub fn is_intact(mark: Mark, field: [u8]) -> Bool {
  if field.size < checksum_size { return false }
  end = field.size - checksum_size
  field.be16(end) == checksum(mark, field[..end])
}

// A header whose checksum is right.
pub type Header { pub readonly address: Address }

pub fn Header.parse(field: [u8]) -> Header? {
  if field.size != header_size or not is_intact(:header, field) { return none }
  size_code = try SizeCode.of(field[3])
  Header { address: Address { cylinder: field[0], side: field[1], number: field[2], size_code } }
}

// A sector whose header and data both have the right checksum.
pub type Sector { pub readonly address: Address, field: List<u8> }

// The size of the data field that follows this header.
pub fn Header.field_size(self) -> Size { sector_size(@address.size_code) + checksum_size }

pub fn Sector.verify(header: Header, take field: List<u8>) -> Sector? {
  if field.size != header.field_size() or not is_intact(:payload, field) { return none }
  Sector { address: header.address, field }
}

pub fn Sector.bytes(self) -> [u8] { @field[..sector_size(@address.size_code)] }
