// What a reply says, before it's cut to size and written as a message.
import ./record { NamedSet }

pub table Status  | code: u16 {
  no_error        | 0
  format_error    | 1
  server_failure  | 2
  no_such_name    | 3
  not_implemented | 4
  refused         | 5
  bad_version     | 16
}

pub data Reply {
  status: Status,
  is_authoritative: Bool = false,
  answers: List<NamedSet> = [],
  authority: List<NamedSet> = [],
  glue: List<NamedSet> = [],    // addresses that a referral is useless without
  extras: List<NamedSet> = [],  // addresses that are only sent if there's room
}
