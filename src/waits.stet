// Keeps track of which acts are waiting for which amendments.
import ./acts { ActId }

// The same pairs, by act and by amendment.
pub type Waits { by_act: Pairs = Map(), by_amendment: Pairs = Map() }
  claim every id: ActId {
    every amendment: ActId {
      holds(@by_act, id, amendment) == holds(@by_amendment, amendment, id)
    }
  }

type Pairs = Map<ActId, Set<ActId>>

pub fn Waits.new() -> Waits {
  claim every id: ActId { result.is_free(id) }

  Waits {}
}

pub spec fn Waits.has(self, id: ActId, amendment: ActId) -> Bool { holds(@by_act, id, amendment) }

pub spec fn Waits.is_free(self, id: ActId) -> Bool {
  every amendment: ActId { not @has(id, amendment) }
}

pub fn Waits.add(edit self, id: ActId, amendments: [ActId]) {
  claim every a: ActId {
    every b: ActId {
      @has(a, b) == ((old self).has(a, b) or (a == id and amendments.has(b)))
    }
  }

  for amendment in amendments { @add_one(id, amendment) }
}

fn Waits.add_one(edit self, id: ActId, amendment: ActId) {
  claim every a: ActId {
    every b: ActId {
      @has(a, b) == ((old self).has(a, b) or (a == id and b == amendment))
    }
  }

  @by_act.get_or_insert(id, Set()).add(amendment)
  @by_amendment.get_or_insert(amendment, Set()).add(id)
}

// Ends every wait for the amendment, and returns the acts for which that was the last.
pub fn Waits.end(edit self, amendment: ActId) -> List<ActId> {
  claim every a: ActId {
    every b: ActId { @has(a, b) == ((old self).has(a, b) and b != amendment) }
  }

  claim every id: ActId {
    result.has(id) == ((old self).has(id, amendment) and @is_free(id))
  }

  waiters = @by_amendment.swap_remove(amendment)?.keys() else []
  for at, id in waiters {
    invariant every a: ActId {
      every b: ActId {
        holds(@by_act, a, b)
          == ((old self).has(a, b) and not (b == amendment and waiters[..at].has(a)))
      }
    }

    @by_act[id].swap_remove(amendment)
  }

  waiters.filter(id => @by_act[id].is_empty())
}

spec fn holds(pairs: Pairs, key: ActId, member: ActId) -> Bool {
  pairs.get(key) is some(members) and members.has(member)
}
