// All the zones that the server answers for.
import ./name { Label, Name, is_within }
import ./zone { Zone }

pub type Catalog { zones: Map<Name, Zone> }

pub fn Catalog.new() -> Catalog { Catalog { zones: Map() } }

// Returns false if there's already a zone for that domain.
pub fn Catalog.add(edit self, take zone: Zone) -> Bool {
  if @zones.has(zone.apex) { return false }

  // The names that lead down to an inner zone exist, even if the outer one's file doesn't have
  // them.
  for _, edit other in @zones {
    if is_within(zone.apex, other.apex) { other.add_name(zone.apex) }
    if is_within(other.apex, zone.apex) { zone.add_name(other.apex) }
  }

  @zones.put(copy zone.apex, zone)
  true
}

// Of the zones that the name is within, returns the one that's closest to it.
pub fn Catalog.zone_for(self, name: [Label]) -> read Zone? {
  from self

  for start in 0..name.size + 1 {
    if @zones.get(name[start..]) is some(zone) { return zone }
  }

  none
}
