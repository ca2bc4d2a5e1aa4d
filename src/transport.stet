// How a query and its reply travel, and the most bytes that either can have.
pub table Transport | max_size: u16 {
  udp               | 4096
  tcp               | 65_535
}
