// Turns either kind of cursor's bytes into text that can go in a URL, and back again.
//
// The text is base64 of a checksum and then the bytes. The checksum is seeded with the search's
// fingerprint, so another search refuses the text just as if it were damaged.

import codec
import xxh
import ./fingerprint { Fingerprint }

pub fn seal(body: [u8], search: Fingerprint) -> Text {
  claim sealed_in(result, search) is some(found) and found == body

  bytes = concat([xxh.xxh64(body, search.value).le_bytes(), body])
  proof codec.base64_round_trip(bytes, codec.base64_url_safe)
  codec.base64_url(bytes)
}

// Returns none if the text is damaged, or was sealed for another search.
pub fn unseal(text: Str, search: Fingerprint) -> List<u8>? {
  claim if sealed_in(text, search) is some(body) { result is some(found) and found == body }

  bytes = try codec.from_base64_exact(text, codec.base64_url_safe)
  checksum = try bytes.le64(0)
  body = bytes[8..]
  if checksum != xxh.xxh64(body, search.value) { return none }
  body
}

// The bytes after a text's checksum, if that's right for a search.
pub spec fn sealed_in(text: Str, search: Fingerprint) -> List<u8>? {
  bytes = try codec.base64_decoded_strict(text, codec.base64_url_safe)
  if bytes.size < 8 or bytes.load_le64(0) != xxh.xxh64_spec(bytes[8..], search.value) {
    return none
  }

  bytes[8..]
}
