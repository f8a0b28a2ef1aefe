// Looks up the acts that depend directly on an amendment.
import ./acts { ActId }
import ./findings { Findings }

pub type Dependents { by_amendment: Map<ActId, Set<ActId>> = Map() }

pub fn Dependents.new(findings: Findings) -> Dependents {
  claim every id: ActId {
    every amendment: ActId { result.has(id, amendment) == findings.needs(id, amendment) }
  }

  var dependents = Dependents {}
  ids = findings.sources.keys()
  for at, id in ids {
    invariant every a: ActId {
      every b: ActId {
        dependents.has(a, b) == (ids[..at].has(a) and findings.needs(a, b))
      }
    }

    dependents.add(id, findings.prerequisites(id))
  }

  dependents
}

pub spec fn Dependents.has(self, id: ActId, amendment: ActId) -> Bool {
  @by_amendment.get(amendment) is some(ids) and ids.has(id)
}

pub fn Dependents.on(self, amendment: ActId) -> List<ActId> {
  claim every id: ActId { result.has(id) == @has(id, amendment) }

  @by_amendment.get(amendment)?.keys() else []
}

fn Dependents.add(edit self, id: ActId, amendments: [ActId]) {
  claim every a: ActId {
    every b: ActId {
      @has(a, b) == ((old self).has(a, b) or (a == id and amendments.has(b)))
    }
  }

  for at, amendment in amendments {
    invariant every a: ActId {
      every b: ActId {
        @has(a, b) == ((old self).has(a, b) or (a == id and amendments[..at].has(b)))
      }
    }

    @by_amendment.get_or_insert(amendment, Set()).add(id)
  }
}
