// Domain names. A name is its labels in the order that they're written, so its ancestors are its
// suffixes, and the root has no labels. Labels are put in lower case as they're read, which lets
// `==` compare names as DNS does.

pub const max_label_size = 63
pub const max_name_size = 255  // in bytes, as it's sent without compression

pub type Label = List<u8> where 1 <= it.size <= max_label_size
pub type Name = List<Label>

pub fn wire_size(name: [Label]) -> Int { name.sum(label => label.size + 1) + 1 }

// Whether `name` is `domain` or is below it.
pub fn is_within(name: [Label], domain: [Label]) -> Bool { name.ends_with(domain) }
