// Fetches an act from the mirror when the repository is down for it.
import system
import ./acts { ActId, Source }
import ./repository { Outage, Repository }

// Asks the repository for an act, and then any mirror if the repository is down.
pub fn fetch(primary: Repository, mirror: Repository?, id: ActId) -> Source {
  primary.fetch(id) catch outage {
    if not outage.is_down { fail outage }
    fallback = mirror else fail outage
    source = fetch_copy(fallback, id) catch second {
      fail Outage { ..outage, reason: "{outage.reason}; from the mirror: {second.reason}" }
    }

    Log.line("statutes: {system.unquoted_line(id)} came from the mirror")
    source
  }
}

// The mirror has only some of the acts, so an act that it lacks needn't be missing.
fn fetch_copy(mirror: Repository, id: ActId) -> Source {
  source = mirror.fetch(id)
  if source is :missing { fail Outage { id, reason: "it has no copy" } }
  source
}
