// All the zones that the server answers for.
import ./name { Label, Name, is_within }
import ./zone { Zone }

pub type Catalog { zones: Map<Name, Zone> }
  claim every apex, zone in @zones { zone.apex == apex }

// Whether the name exists in the zone that answers for it.
pub spec fn Catalog.has(self, name: [Label]) -> Bool {
  @zone_for(name) is some(zone) and zone.has(name)
}

pub fn Catalog.new() -> Catalog { Catalog { zones: Map() } }

// Returns false if there's already a zone for that domain.
pub fn Catalog.add(edit self, take zone: Zone) -> Bool {
  // No zone loses a name, and the new one keeps all of its own.
  claim every apex, before in old @zones {
    every name: Name {
      if before.has(name) { @zones.get(apex) is some(after) and after.has(name) }
    }
  }

  claim every name: Name {
    if result and (old zone).has(name) {
      @zones.get((old zone).apex) is some(added) and added.has(name)
    }
  }

  if @zones.has(zone.apex) { return false }

  // The names that lead down to an inner zone exist, even if the outer one's file lacks them.
  for _, edit other in @zones {
    invariant every apex, before in old @zones {
      every name: Name {
        if before.has(name) { @zones.get(apex) is some(after) and after.has(name) }
      }
    }

    if is_within(zone.apex, other.apex) { other.add_name(zone.apex) }
    if is_within(other.apex, zone.apex) { zone.add_name(other.apex) }
  }

  @zones.put(copy zone.apex, zone)
  true
}

// Of the zones that the name is within, returns the one that's closest to it.
pub fn Catalog.zone_for(self, name: [Label]) -> read Zone? {
  from self
  claim if result is some(zone) {
    any start in 0..=name.size {
      @zones.get(name[start..]) is some(closest)
        and identical(closest, zone)
        and every closer in 0..start { not @zones.has(name[closer..]) }
    }
  } else {
    every start in 0..=name.size { not @zones.has(name[start..]) }
  }

  for start in 0..name.size + 1 {
    if @zones.get(name[start..]) is some(zone) { return zone }
  }

  none
}
