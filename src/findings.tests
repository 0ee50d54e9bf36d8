// Findings for other modules' tests, made without a drive.

// A header that was heard at a position, on the side that it names.
pub data Heard {
  position: mechanism.Position,
  cylinder: u8,
  side: u8 = 0,
  number: u8 = 1,
  size_code: u8 = 2,
}

pub fn findings_of(headers: [Heard], earlier: Earlier? = none) -> Findings {
  var found = Findings.new(earlier)
  found.rate = :k250
  for heard in headers {
    bytes = [heard.cylinder, heard.side, heard.number, heard.size_code]
    field = concat([bytes, fields.checksum(:header, bytes).be_bytes()])
    edit log = found.on(Track { position: heard.position, side: heard.side })
    log.note_mark(0)
    log.note_header(Header.parse(field) else panic("the header is intact"), 0)
  }

  found
}
