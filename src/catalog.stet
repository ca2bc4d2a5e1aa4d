// All the zones that the server answers for.
import ./name { Label, Name }
import ./zone { Zone }

pub type Catalog { zones: Map<Name, Zone> }

pub fn Catalog.new() -> Catalog { Catalog { zones: Map() } }

// Returns false if there's already a zone for that domain.
pub fn Catalog.add(edit self, take zone: Zone) -> Bool {
  if @zones.has(zone.apex) { return false }
  @zones.put(copy zone.apex, zone)
  true
}

// Of the zones that the name is within, returns the one that's closest to it.
pub fn Catalog.zone_for(self, name: [Label]) -> read Zone? {
  from self

  for start in 0..name.size + 1 {
    if @zones.get(name[start..]) is some(zone) { return zone }
  }

  none
}
