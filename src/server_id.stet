// The ID that tells a caller which copy of the server answered, as the EDNS option NSID (RFC 5001).
import ./reply { Status }

pub type ServerId = List<u8> where 1 <= it.size <= 255 and it.all(byte => byte is ' '..='~')

pub const option_code: u16 = 3
const option_head_size = 4  // an option's code and length

// Returns the ID if the reply is to have it. `room` is what's left once the rest of the reply is
// settled, so that asking for the ID can't change the answer.
pub fn to_send(id: ServerId?, is_asked: Bool, status: Status, room: Int) -> read ServerId? {
  if not is_asked or status is :format_error | :bad_version { return none }
  text = try id
  if option_size(text) <= room { text } else { none }
}

pub fn option_size(id: ServerId) -> Int { option_head_size + id.size }

pub fn put_option(edit bytes: List<u8>, id: ServerId) {
  bytes.put_be16(option_code)
  bytes.put_be16(u16(id.size))
  bytes.extend(id)
}
