// Looks up the acts that depend directly on an amendment.
import ./acts { ActId }

pub type Dependents { by_amendment: Map<ActId, Set<ActId>> }

pub fn Dependents.new() -> Dependents { Dependents { by_amendment: Map() } }

pub spec fn Dependents.has(self, id: ActId, amendment: ActId) -> Bool {
  @by_amendment.get(amendment) is some(ids) and ids.has(id)
}

pub fn Dependents.on(self, amendment: ActId) -> List<ActId> {
  claim every id: ActId { result.has(id) == @has(id, amendment) }

  @by_amendment.get(amendment)?.keys() else []
}

pub fn Dependents.add(edit self, id: ActId, amendments: [ActId]) {
  claim every a: ActId {
    every b: ActId {
      @has(a, b) == ((old self).has(a, b) or (a == id and amendments.has(b)))
    }
  }

  for at, amendment in amendments {
    invariant every a: ActId {
      every b: ActId {
        @has(a, b) == ((old self).has(a, b) or (a == id and amendments[..at].has(b)))
      }
    }

    @by_amendment.get_or_insert(amendment, Set()).add(id)
  }
}

// Forgets the amendment, and returns the acts that depended on it.
pub fn Dependents.remove(edit self, amendment: ActId) -> List<ActId> {
  claim every id: ActId { result.has(id) == (old self).has(id, amendment) }
  claim every a: ActId {
    every b: ActId { @has(a, b) == ((old self).has(a, b) and b != amendment) }
  }

  @by_amendment.swap_remove(amendment)?.keys() else []
}
