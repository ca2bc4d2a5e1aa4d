// How a caller reads a message (RFC 1035, section 4.1), for the claims. Each function is told what
// to expect at a position. One whose name has `end` returns where that ends, or none if something
// else is there.
import ./name { Label }

pub spec fn labels_size(labels: [Label]) -> Int {
  claim result >= 0

  labels.sum(label => 1 + label.size)
}

// Names match in either case.
pub spec fn has_label(message: [u8], at: Int, label: Label) -> Bool {
  0 <= at
    and at + label.size < message.size
    and message[at] == label.size
    and every i, byte in label { message[at + 1 + i].lower_ascii() == byte.lower_ascii() }
}

pub spec fn has_labels(message: [u8], at: Int, labels: [Label]) -> Bool {
  every i, label in labels { has_label(message, at + labels_size(labels[..i]), label) }
}

// A name that's written in full.
pub spec fn full_name_end(message: [u8], at: Int, name: [Label]) -> Int? {
  root = at + labels_size(name)
  if has_labels(message, at, name) and appears_at(message, [0], root) { root + 1 } else { none }
}
