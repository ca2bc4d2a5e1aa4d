// All the zones that the server answers for.
import ./name { Label, Name, is_within }
import ./zone { Zone }

pub type Catalog { zones: Map<Name, Zone> }
  claim every apex, zone in @zones { zone.apex == apex }

  // Promise: a zone's apex exists in every zone that it's inside, and so do the names between.
  claim every inner, _ in @zones {
    every _, outer in @zones { not is_within(inner, outer.apex) or outer.has(inner) }
  }

// Whether the name exists in the zone that answers for it.
pub spec fn Catalog.has(self, name: [Label]) -> Bool {
  @zone_for(name) is some(zone) and zone.has(name)
}

pub fn Catalog.new() -> Catalog { Catalog { zones: Map() } }

// Whether `after` has the records of `before`, and all of its names. Any other name that it has is
// on the way to one of these apexes.
spec fn keeps(before: Zone, after: Zone, apexes: [Name]) -> Bool {
  after.apex == before.apex and every name: Name {
    after.own_sets(name) == before.own_sets(name)
      and (after.has(name) or not before.has(name))
      and (before.has(name) or not after.has(name) or any apex in apexes { is_within(apex, name) })
  }
}

// Returns false if there's already a zone for that domain.
pub fn Catalog.add(edit self, take zone: Zone) -> Bool {
  // Promise: the zone is added unless there's one for its domain, and no other comes or goes.
  claim result == not (old @zones).has((old zone).apex)
  claim every apex: Name {
    @zones.has(apex) == ((old @zones).has(apex) or apex == (old zone).apex)
  }

  // Promise: no zone loses a name or a record, and the new one keeps all of its own.
  claim every apex, before in old @zones {
    @zones.get(apex) is some(after) and keeps(before, after, [(old zone).apex])
  }

  claim if result {
    @zones.get((old zone).apex) is some(added) and keeps(old zone, added, (old @zones).keys())
  }

  if @zones.has(zone.apex) { return false }

  // The names that lead down to an inner zone exist, even if the outer one's file lacks them.
  for _, edit other in @zones {
    invariant every apex, before in old @zones {
      @zones.get(apex) is some(after) and keeps(before, after, [zone.apex])
    }

    invariant keeps(old zone, zone, (old @zones).keys())
    invariant every apex, seen in @zones {
      _rest.has(apex)
        or ((not is_within(zone.apex, apex) or seen.has(zone.apex))
          and (not is_within(apex, zone.apex) or zone.has(apex)))
    }

    if is_within(zone.apex, other.apex) { other.add_name(zone.apex) }
    if is_within(other.apex, zone.apex) { zone.add_name(other.apex) }
  }

  @zones.put(copy zone.apex, zone)
  true
}

pub proof fn Catalog.same_zone_as_parent(self, name: [Label]) {
  claim if @zone_for(name) is some(zone) and name.size > zone.apex.size {
    identical(@zone_for(name[1..]), @zone_for(name))
  }
}

// Of the zones that the name is within, returns the one that's closest to it.
pub fn Catalog.zone_for(self, name: [Label]) -> read Zone? {
  from self

  // Promise: only the closest zone answers for a name. The terms rely on this function for that.
  claim if result is some(zone) {
    any start in 0..=name.size {
      @zones.get(name[start..]) is some(closest)
        and identical(closest, zone)
        and every closer in 0..start { not @zones.has(name[closer..]) }
    }
  } else {
    every start in 0..=name.size { not @zones.has(name[start..]) }
  }

  for start in 0..name.size + 1 {
    if @zones.get(name[start..]) is some(zone) { return zone }
  }

  none
}
