// Finds the records that answer a question (RFC 1034, section 4.3.2).
import ./catalog { Catalog }
import ./name { Label }
import ./record { RecordSet }
import ./reply { Reply }
import ./writer { NamedSet }
import ./zone { Zone }

const any_type: u16 = 255

pub fn answer(catalog: Catalog, name: [Label], type_code: u16) -> Reply {
  zone = catalog.zone_for(name) else return Reply { status: :refused }
  var reply = Reply { status: :no_error, is_authoritative: true }
  match zone.search(name) {
    :exact(sets) | :wildcard(sets) => {
      reply.answers = sets_of_type(name, sets, type_code)
      if reply.answers.is_empty() { reply.authority.push(negative_soa(zone)) }
    }
    :missing => {
      reply.status = :no_such_name
      reply.authority.push(negative_soa(zone))
    }
  }

  reply
}

fn sets_of_type(owner: [Label], sets: [RecordSet], type_code: u16) -> List<NamedSet> {
  var wanted = List<NamedSet>()
  for set in sets {
    if type_code == any_type or type_code == set.kind.code { wanted.push(NamedSet { owner, set }) }
  }

  wanted
}

fn negative_soa(zone: Zone) -> NamedSet { NamedSet { owner: zone.apex, set: zone.negative_soa } }
