// Why the checks in `decode` pass for exactly the bytes that `layout` gives.
part of header

// Whether `bytes` begins with this body, between the right prefix and the right checksum.
spec fn is_framed(bytes: [u8], body: [u8]) -> Bool {
  end = 16 + body.size
  end + 4 <= bytes.size
    and bytes.starts_with(magic)
    and bytes.load_le64(8) == end + 4
    and bytes[16..end] == body
    and bytes.load_le32(end) == crc.crc32_of(0, bytes[..end])
}

proof fn layout_is_framed(bytes: [u8], header: Header) {
  require bytes.size <= 1 << 56
  claim bytes.starts_with(layout(header.restart, header.topology))
    == is_framed(bytes, body_bytes(header.restart, header.topology))

  body = body_bytes(header.restart, header.topology)
  if is_framed(bytes, body) { prove bytes[8..16] == bytes.load_le64(8).le_bytes() }
}
