// How a caller reads a message (RFC 1035, section 4.1), for the claims. Each function is told what
// to expect at a position. One whose name has `end` returns where that ends, or none if something
// else is there.
import ./name { Label }

pub spec fn labels_size(labels: [Label]) -> Int {
  claim result >= 0

  labels.sum(label => 1 + label.size)
}

// Names match in either case.
pub spec fn has_label(message: [u8], at: Int, label: Label) -> Bool {
  0 <= at
    and at + label.size < message.size
    and message[at] == label.size
    and every i, byte in label { message[at + 1 + i].lower_ascii() == byte.lower_ascii() }
}

pub spec fn has_labels(message: [u8], at: Int, labels: [Label]) -> Bool {
  every i, label in labels { has_label(message, at + labels_size(labels[..i]), label) }
}

// A name that's written in full.
pub spec fn full_name_end(message: [u8], at: Int, name: [Label]) -> Int? {
  root = at + labels_size(name)
  if has_labels(message, at, name) and appears_at(message, [0], root) { root + 1 } else { none }
}

// A name that may end in a pointer. That has to lead backward, and not into the header.
pub spec fn name_end(message: [u8], at: Int, name: [Label]) -> Int? {
  decreases (name.size, max(at, 0))

  if at < 0 or at >= message.size { return none }
  label = name.first() else return if message[at] == 0 { at + 1 } else { none }
  if has_label(message, at, label) { return name_end(message, at + 1 + label.size, name[1..]) }

  target = (try message.be16(at)) - 0xc000
  if 12 <= target < at and name_end(message, target, name) is not none { at + 2 } else { none }
}

// A name that's written in full is also there for a caller who follows pointers, as is each ending.
pub proof fn full_name_has_endings(message: [u8], at: Int, name: [Label], start: Int) {
  require full_name_end(message, at, name) is not none, 0 <= start <= name.size
  decreases name.size - start
  claim name_end(message, at + labels_size(name[..start]), name[start..])
    == full_name_end(message, at, name)

  if start < name.size { full_name_has_endings(message, at, name, start + 1) }
}
