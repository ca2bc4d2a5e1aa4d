// What the server calls itself, to a caller who asks (RFC 5001).
pub type ServerId = List<u8> where 1 <= it.size <= 255 and it.all(byte => byte is ' '..='~')
