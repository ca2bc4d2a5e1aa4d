// Writes the part of a reply that follows its header, within a limit on the reply's size.
// The claims here are steps toward the promises in responder.stet.
import ./lemmas
import ./name { Label, Name }
import ./query { Question, header_size }
import ./record { NamedSet, RecordSet, Strings, Value, internet_class, record_count }
import ./terms/wire {
  counted_size, first_sets_end, full_name_end, full_size, has_labels, has_some_sets, labels_size,
  name_end, record_end, records_end, set_end, strings_bytes, value_end,
}

// There's room for a header and the longest question.
pub type Limit = Int where 271 <= it <= 0xffff

pub const min_record_size = 12  // the root's name, ten bytes of fields and one of value

const pointer_tag: u16 = 0xc000
const pointer_reach = 0x4000  // A pointer has 14 bits.

pub type Writer {
  pub readonly limit: Limit,
  pub readonly body: List<u8> = [],
  pub readonly is_truncated: Bool = false,
  offsets: Map<Name, u16> = Map(),  // where each name that can be pointed to is in the reply
}
  claim every _, offset in @offsets {
    header_size <= offset < min(pointer_reach, header_size + @body.size)
  }

// The claims about bytes hold of every message that the body could become part of. That way, they
// aren't disturbed by what's written later, such as the header or a record's length.

// Whether the message has what's in the body, from position `start` of the body on.
pub spec fn Writer.is_in(self, message: [u8], start: Int) -> Bool {
  header_size + @body.size <= message.size
    and every i in max(start, 0)..@body.size { message[header_size + i] == @body[i] }
}

pub spec fn Writer.end(self) -> Int { header_size + @body.size }

// Whether a pointer to any name that's remembered would lead to that name in the message.
pub spec fn Writer.points_right(self, message: [u8]) -> Bool {
  every name, offset in @offsets { name_end(message, offset, name) is not none }
}

// Whether the message has all that was written since `before`, whose pointers were right.
pub spec fn Writer.continues(self, before: Writer, message: [u8]) -> Bool {
  @is_in(message, before.body.size) and before.points_right(message)
}

// Whether cutting the body back would leave only names that `before` had.
spec fn Writer.extends(self, before: Writer) -> Bool {
  @body.starts_with(before.body) and every name, offset in @offsets {
    offset >= before.end() or before.offsets.get(name) == offset
  }
}

pub spec fn Writer.fits(self) -> Bool { header_size + @body.size <= @limit }

// Whether the name would take two bytes at most.
pub spec fn Writer.knows(self, name: [Label]) -> Bool { name.is_empty() or @offsets.has(name) }

spec fn Writer.knows_all_of(self, before: Writer) -> Bool {
  every name, _ in before.offsets { @offsets.has(name) }
}

// Whether the set is sure to fit, going by the size that it's counted as.
pub spec fn Writer.has_room_for(self, named: NamedSet) -> Bool {
  @knows(named.owner) and @end() + named.set.size <= @limit
}

pub fn Writer.new(limit: Limit, question: Question?) -> Writer {
  claim result.fits() and result.limit == limit and not result.is_truncated
  claim result.body == (question?.bytes else [])
  claim if question is some(asked) { result.knows(asked.name) }
  claim every message: List<u8> { not result.is_in(message, 0) or result.points_right(message) }

  asked = question else return Writer { limit }
  var writer = Writer { limit, body: asked.bytes }
  writer.remember_endings(asked.name, header_size)
  writer
}

// Adds sets in order, and returns how many records they have. Once one doesn't fit, the reply is
// truncated, and nothing more is added to it.
pub fn Writer.add_required(edit self, sets: [NamedSet]) -> Int {
  proved require @fits()
  claim @fits() and @body.starts_with(old @body)
  claim 0 <= result * min_record_size <= @body.size - old @body.size
  claim @is_truncated or (result == record_count(sets) and not old @is_truncated)
  claim if old @is_truncated { result == 0 } else { @is_truncated == (result < record_count(sets)) }
  claim result <= record_count(sets)
  claim if sets is [only] and (old self).has_room_for(only) { @is_truncated == old @is_truncated }
  claim every message: List<u8> {
    if @continues(old self, message) {
      @points_right(message) and first_sets_end(message, (old self).end(), result, sets) == @end()
    }
  }

  var count = 0
  for at, named in sets {
    invariant @body.starts_with(old @body)
      and 0 <= count * min_record_size <= @body.size - old @body.size
    invariant at > 0 or identical(self, old self)
    invariant every message: List<u8> {
      if @continues(old self, message) {
        @points_right(message) and every total: Int {
          total < count
            or first_sets_end(message, (old self).end(), total, sets)
              == first_sets_end(message, @end(), total - count, sets[at..])
        }
      }
    }

    if @is_truncated or not @try_set(named) {
      @is_truncated = true
      break
    }

    count += named.set.values.size
  }

  count
}

// Adds each set that fits, and returns how many records those have.
pub fn Writer.add_optional(edit self, sets: [NamedSet]) -> Int {
  proved require @fits()
  claim @fits() and @body.starts_with(old @body)
  claim 0 <= result <= @body.size - old @body.size
  claim if @is_truncated { result == 0 }
  claim every message: List<u8> {
    if @continues(old self, message) {
      has_some_sets(message, (old self).end(), @end(), result, sets)
    }
  }

  if @is_truncated { return 0 }

  var count = 0
  for at, named in sets {
    invariant every message: List<u8> {
      if @continues(old self, message) {
        @points_right(message)
          and has_some_sets(message, (old self).end(), @end(), count, sets[..at])
      }
    }

    if @try_set(named) { count += named.set.values.size }
  }

  count
}

// Adds the whole set, or else adds nothing and returns false.
fn Writer.try_set(edit self, named: NamedSet) -> Bool {
  proved require @fits()
  claim @fits() and @body.starts_with(old @body)
  claim if result {
    @body.size >= old @body.size + named.set.values.size * min_record_size
  } else {
    @body == old @body and not (old self).has_room_for(named)
  }

  claim every message: List<u8> {
    if @continues(old self, message) {
      @points_right(message) and (not result or set_end(message, (old self).end(), named) == @end())
    }
  }

  start = @body.size
  for at, value in named.set.values {
    invariant @extends(old self) and @body.size >= start + at * min_record_size
    invariant if (old self).knows(named.owner) {
      @knows(named.owner)
        and @body.size <= start + named.set.values[..at].sum(done => counted_size(done))
    }

    // The set's records so far read back, one after another.
    invariant every message: List<u8> {
      if @continues(old self, message) {
        @points_right(message) and records_end(message, (old self).end(), named, at) == @end()
      }
    }

    if not @try_record(named, value) {
      @body.truncate(start)
      @offsets.retain((_, offset) => offset < header_size + start)
      return false
    }
  }

  true
}

// Returns false if the record goes past the limit, and leaves it to the caller to remove it.
fn Writer.try_record(edit self, named: NamedSet, value: Value) -> Bool {
  proved require value.kind() == named.set.kind
  claim result == @fits() and @knows_all_of(old self)
  claim if (old self).knows(named.owner) { @body.size <= old @body.size + counted_size(value) }
  claim @extends(old self) and @body.size >= old @body.size + min_record_size
  claim every message: List<u8> {
    if result and @continues(old self, message) {
      @points_right(message)
        and record_end(message, (old self).end(), named.owner, named.set.ttl, value) == @end()
    }
  }

  @put_name(named.owner)
  @body.put_be16(named.set.kind.code)
  @body.put_be16(internet_class)
  @body.put_be32(named.set.ttl)
  @body.put_be16(0)  // the value's length, which is set below
  start = @body.size
  @put_value(value)
  if header_size + @body.size > @limit { return false }

  length = u16(@body.size - start)
  @body[start - 2..start].copy_from(length.be_bytes())
  true
}

fn Writer.put_value(edit self, value: Value) {
  claim @extends(old self) and @body.size > old @body.size
  claim @knows_all_of(old self) and @body.size <= old @body.size + full_size(value)
  claim every message: List<u8> {
    if @continues(old self, message) {
      @points_right(message) and value_end(message, (old self).end(), value) == @end()
    }
  }

  match value {
    :a(bits) => @body.put_be32(bits)
    :aaaa(high, low) => {
      @body.put_be64(high)
      @body.put_be64(low)
    }
    :ns(name) | :cname(name) | :ptr(name) => @put_name(name)
    :mx(preference, host) => {
      @body.put_be16(preference)
      @put_name(host)
    }
    :srv(priority, weight, port, host) => {
      @body.put_be16(priority)
      @body.put_be16(weight)
      @body.put_be16(port)

      // This name mustn't be compressed (RFC 2782), but later ones can point to it.
      offset = header_size + @body.size
      @put_full_name(host)
      @remember_endings(host, offset)
    }
    :txt(strings) => @put_strings(strings)
    :soa(soa) => {
      @put_name(soa.primary)
      @put_name(soa.mailbox)
      @body.put_be32(soa.serial)
      @body.put_be32(soa.refresh)
      @body.put_be32(soa.retry)
      @body.put_be32(soa.expire)
      @body.put_be32(soa.negative_ttl)
    }
  }
}

fn Writer.put_full_name(edit self, name: [Label]) {
  claim @body.starts_with(old @body) and @body.size == old @body.size + labels_size(name) + 1
  claim every message: List<u8> {
    if @is_in(message, old @body.size) { full_name_end(message, (old self).end(), name) == @end() }
  }

  for at, label in name {
    invariant @body.starts_with(old @body)
      and @body.size == old @body.size + labels_size(name[..at])
    invariant every message: List<u8> {
      if @is_in(message, old @body.size) { has_labels(message, (old self).end(), name[..at]) }
    }

    @put_string(label)
  }

  @body.push(0)
}

fn Writer.put_strings(edit self, strings: Strings) {
  claim @body == old @body + strings_bytes(strings) and @body.size > old @body.size
  claim @body.size == old @body.size + strings.sum(string => 1 + string.size)

  for string in strings { @put_string(string) }
}

// Writes labels until the rest of the name is already in the reply, and then points to that.
fn Writer.put_name(edit self, name: [Label]) {
  claim @extends(old self) and @body.size > old @body.size
  claim @knows_all_of(old self) and @body.size <= old @body.size + labels_size(name) + 1
  claim if (old self).knows(name) { @body.size <= old @body.size + 2 }
  claim every message: List<u8> {
    if @continues(old self, message) {
      @points_right(message) and name_end(message, (old self).end(), name) == @end()
    }
  }

  for start, label in name {
    invariant @knows_all_of(old self) and @body.size == old @body.size + labels_size(name[..start])
    invariant start == 0 or not (old self).knows(name)
    invariant every ending, offset in @offsets {
      ending.size > name.size - start or (old @offsets).get(ending) == offset
    }

    // If the rest of the name comes next, then all of it is there.
    invariant every message: List<u8> {
      if @continues(old self, message) and name_end(message, @end(), name[start..]) is some(end) {
        @points_right(message) and name_end(message, (old self).end(), name) == end
      }
    }

    if @offsets.get(name[start..]) is some(offset) { return @body.put_be16(pointer_tag | offset) }
    offset = header_size + @body.size
    @put_string(label)
    @remember(name[start..], offset)
  }

  @body.push(0)
}

// Lets later names point into one that's written in full at `at`.
fn Writer.remember_endings(edit self, name: [Label], at: Size) {
  proved require header_size <= at and at + labels_size(name) < @end()
  claim @knows_all_of(old self) and (at >= pointer_reach or @knows(name))
  claim every ending, offset in @offsets { offset >= at or (old @offsets).get(ending) == offset }
  claim every message: List<u8> {
    if (old self).points_right(message) and full_name_end(message, at, name) is not none {
      @points_right(message)
    }
  }

  var offset = at
  for start, label in name {
    invariant offset == at + labels_size(name[..start])
    invariant start == 0 or at >= pointer_reach or @knows(name)

    prove every message: List<u8> {
      if full_name_end(message, at, name) is not none {
        name_end(message, offset, name[start..]) is not none
      }
    } by {
      lemmas.full_name_has_endings(message, at, name, start)
    }

    @remember(name[start..], offset)
    offset += 1 + label.size
  }
}

// A name's first copy is kept, so that the caller's own name stays in the case that it chose.
fn Writer.remember(edit self, name: [Label], offset: Size) {
  proved require header_size <= offset < @end()

  if offset < pointer_reach { _ = @offsets.get_or_insert(name, u16(offset)) }
}

fn Writer.put_string(edit self, bytes: [u8]) {
  require bytes.size <= 255

  @body.push(u8(bytes.size))
  @body.extend(bytes)
}
