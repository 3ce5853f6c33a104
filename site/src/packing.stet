// Writes a value as text that can go in a link or the browser's storage. The text ends in a
// checksum, so that damage to it is noticed.
import bytes { Anywhere, Bytes }
import codec
import crc

const checksum_size = 8

pub fn pack<T: Bytes<Anywhere>>(value: T) -> Text {
  sealed(codec.base64_with(bytes.encode(value), codec.base64_url_safe))
}

// There's none if the text is damaged, or isn't of a T.
pub fn unpack<T: Bytes<Anywhere> + Owned>(text: [u8]) -> T? {
  bytes.try_decode<T>(try codec.from_base64_exact(try unsealed(text), codec.base64_url_safe))
}

fn sealed(body: Str) -> Text { body + checksum(body) }

fn unsealed(text: [u8]) -> [u8]? {
  if text.size < checksum_size { return none }
  body = text[..text.size - checksum_size]
  if text[body.size..] == checksum(body).bytes { body } else { none }
}

fn checksum(body: [u8]) -> Text {
  claim result.size == checksum_size
  claim codec.from_hex(result) is some(sum) and sum.be32(0) == crc.crc32(0, body)

  var sum = List<u8>()
  sum.put_be32(crc.crc32(0, body))
  codec.hex(sum)
}

// Of two texts that differ in just one character, at most one has a good checksum.
pub proof fn seal_shows_change(text: [u8], at: Int, other: u8) {
  require 0 <= at < text.size and other != text[at]
  claim unsealed(text) is none or unsealed(text.with_item_at(at, other)) is none

  end = text.size - checksum_size
  if at < end { crc.crc32_shows_change(0, text[..end], at, other) }
}
