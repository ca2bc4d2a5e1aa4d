// Writes the part of a reply that follows its header, within a limit on the reply's size.
import ./name { Label }
import ./query { Question, header_size }
import ./record { RecordSet, Value, internet_class }

// The limit is never less than a header and the longest question.
pub type Limit = Int where 271 <= it <= 0x4000

// A set, with the name that it's sent under.
pub data NamedSet { owner: [Label], set: read RecordSet }

pub type Writer {
  pub readonly limit: Limit,
  pub readonly body: List<u8> = [],
  pub readonly is_truncated: Bool = false,
}

pub fn Writer.new(limit: Limit, question: Question?) -> Writer {
  var writer = Writer { limit }
  if question is some(asked) { writer.body.extend(asked.bytes) }
  writer
}

// Adds sets in order, and returns how many records they have. Once one doesn't fit, the reply is
// truncated, and nothing more is added to it.
pub fn Writer.add_required(edit self, sets: [NamedSet]) -> Int {
  var count = 0
  for named in sets {
    if @is_truncated or not @try_set(named) {
      @is_truncated = true
      break
    }

    count += named.set.values.size
  }

  count
}

// Adds the whole set, or else adds nothing and returns false.
fn Writer.try_set(edit self, named: NamedSet) -> Bool {
  start = @body.size
  for value in named.set.values {
    if not @try_record(named, value) {
      @body.truncate(start)
      return false
    }
  }

  true
}

// Returns false if the record goes past the limit, and leaves it to the caller to remove it.
fn Writer.try_record(edit self, named: NamedSet, value: Value) -> Bool {
  @put_name(named.owner)
  @body.put_be16(named.set.kind.code)
  @body.put_be16(internet_class)
  @body.put_be32(named.set.ttl)
  @body.put_be16(0)  // the value's length, which is set below
  start = @body.size
  @put_value(value)
  if header_size + @body.size > @limit { return false }

  length = u16(@body.size - start)
  @body[start - 2..start].copy_from(length.be_bytes())
  true
}

fn Writer.put_value(edit self, value: Value) {
  match value {
    :a(bits) => @body.put_be32(bits)
    :aaaa(high, low) => {
      @body.put_be64(high)
      @body.put_be64(low)
    }
    :ns(name) | :cname(name) | :ptr(name) => @put_name(name)
    :mx(preference, host) => {
      @body.put_be16(preference)
      @put_name(host)
    }
    :srv(priority, weight, port, host) => {
      for number in [priority, weight, port] { @body.put_be16(number) }
      @put_name(host)
    }
    :txt(strings) => for string in strings { @put_string(string) }
    :soa(soa) => {
      @put_name(soa.primary)
      @put_name(soa.mailbox)
      @body.put_be32(soa.serial)
      for time in [soa.refresh, soa.retry, soa.expire, soa.negative_ttl] { @body.put_be32(time) }
    }
  }
}

fn Writer.put_name(edit self, name: [Label]) {
  for label in name { @put_string(label) }
  @body.push(0)
}

fn Writer.put_string(edit self, bytes: [u8]) {
  require bytes.size <= 255

  @body.push(u8(bytes.size))
  @body.extend(bytes)
}
