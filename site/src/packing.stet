// Writes a value as text that can go in a link or the browser's storage. The text ends in a
// checksum, so that damage to it is noticed.
import bytes { Anywhere, Bytes }
import codec
import crc

const checksum_size = 8

pub fn pack<T: Bytes<Anywhere>>(value: T) -> Text {
  sealed(codec.base64_with(bytes.encode(value), codec.base64_url_safe))
}

// There's none if the text is damaged, or isn't of a T.
pub fn unpack<T: Bytes<Anywhere> + Owned>(text: [u8]) -> T? {
  bytes.try_decode<T>(try codec.from_base64_exact(try unsealed(text), codec.base64_url_safe))
}

fn sealed(body: Str) -> Text { body + checksum(body) }

fn unsealed(text: [u8]) -> [u8]? {
  if text.size < checksum_size { return none }
  body = text[..text.size - checksum_size]
  if text[body.size..] == checksum(body).bytes { body } else { none }
}

fn checksum(body: [u8]) -> Text {
  var sum = List<u8>()
  sum.put_be32(crc.crc32(0, body))
  codec.hex(sum)
}
