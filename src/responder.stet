// Turns a datagram into its reply.
import ./query { Query }
import ./reply { Reply }

// Returns none if the datagram gets no reply.
pub fn respond(datagram: [u8]) -> List<u8>? {
  request = try query.parse(datagram)
  reply.encode(request, reply_to(request))
}

fn reply_to(request: Query) -> Reply {
  if not request.header.is_standard_query() { return Reply { status: :not_implemented } }
  if request.question is none { return Reply { status: :format_error } }
  Reply { status: :refused }
}
