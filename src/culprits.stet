// Names the acts at fault behind each law that's withheld. A search from each law, or from each act
// at fault, would cross the same amendments again and again, so one pass carries 64 of them as
// bits.
import graph
import ./acts { ActId }
import ./faults { Faults }
import ./findings { Findings }

// For each spoiled law, the acts at fault among it and all that it depends on, in order of id.
// `spoiled` has the acts at fault, and all that depend on them.
pub fn by_law(
  laws: [ActId],
  spoiled: Set<ActId>,
  at_fault: Faults,
  findings: Findings,
) -> Map<ActId, List<ActId>> {
  needs = graph.Graph.of_lists(
    spoiled.map(
      id => findings.prerequisites(id).filter_map(amendment => spoiled.position(amendment))
    )
  )
  components = needs.strongly_connected_components()
  law_nodes = laws.filter_map(law => spoiled.position(law))

  var named = List.filled(spoiled.size, List<ActId>())
  for batch in at_fault.keys().sorted().chunks(64) {
    var own = List.filled(spoiled.size, u64(0))
    for bit, id in batch {
      own[spoiled.position(id) else panic("an act at fault is spoiled")] = u64(1) << bit
    }

    reached = needs.gather_bits(components, own)
    for node in law_nodes {
      var bits = reached[node]
      while bits != 0 {
        named[node].push(batch[bits.trailing_zeros()])
        bits &= bits - 1
      }
    }
  }

  ids = spoiled.keys()
  Map.of(law_nodes, node => (ids[node], named[node]))
}
