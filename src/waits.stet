// Keeps track of which acts are waiting for which amendments.
import ./acts { ActId }
import ./dependents { Dependents }

// The same pairs, by act and by amendment.
pub type Waits { by_act: Map<ActId, Set<ActId>> = Map(), waiters: Dependents = Dependents() }
  claim every id: ActId {
    every amendment: ActId { holds(@by_act, id, amendment) == @waiters.has(id, amendment) }
  }

pub fn Waits.new() -> Waits {
  claim every id: ActId { result.is_free(id) }

  Waits {}
}

pub spec fn Waits.has(self, id: ActId, amendment: ActId) -> Bool { @waiters.has(id, amendment) }

pub spec fn Waits.is_free(self, id: ActId) -> Bool {
  every amendment: ActId { not @has(id, amendment) }
}

pub fn Waits.add(edit self, id: ActId, amendments: [ActId]) {
  @waiters.add(id, amendments)
  if not amendments.is_empty() { @by_act.get_or_insert(id, Set()).extend(amendments) }
}

// Ends every wait for the amendment, and returns the acts for which that was the last.
pub fn Waits.end(edit self, amendment: ActId) -> List<ActId> {
  claim every a: ActId {
    every b: ActId { @has(a, b) == ((old self).has(a, b) and b != amendment) }
  }

  claim every id: ActId {
    result.has(id) == ((old self).has(id, amendment) and @is_free(id))
  }

  released = @waiters.remove(amendment)
  for at, id in released {
    invariant every a: ActId {
      every b: ActId {
        holds(@by_act, a, b)
          == ((old self).has(a, b) and not (b == amendment and released[..at].has(a)))
      }
    }

    @by_act[id].swap_remove(amendment)
  }

  // An act that's left with any amendment has a first one, so it isn't free.
  prove every id in released { @by_act[id].is_empty() or @has(id, @by_act[id].keys()[0]) }

  released.filter(id => @by_act[id].is_empty())
}

spec fn holds(by_act: Map<ActId, Set<ActId>>, id: ActId, amendment: ActId) -> Bool {
  by_act.get(id) is some(amendments) and amendments.has(amendment)
}
