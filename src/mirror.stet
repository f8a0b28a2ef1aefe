// Fetches an act from the mirror when the repository is down for it.
import system
import ./acts { ActId, Source }
import ./servers { Outage, Server }

// Asks the repository for an act, and then any mirror if the repository is down.
pub fn fetch(primary: Server, mirror: Server?, id: ActId) -> Source {
  // Only this act is asked for, and of no other server until the repository has been down for it.
  claim before Server.fetch(server, asked) {
    asked == id
      and (identical(server, primary) or (identical(mirror, some(server)) and was_down(primary)))
  }

  claim never uses network except [Server.fetch]

  // If the repository is down, a mirror is always tried.
  claim mirror is none or not was_down(primary) or fetch_copy called

  // Whichever server gave the act, it's handed on as it was read.
  claim if succeeds {
    any Server.fetch(_, _) returned source { identical(source, result) }
  }

  // An act that either server gave is never dropped.
  claim if fails {
    every Server.fetch(_, _) returned source { source is :missing }
  }

  // No law is withheld because the mirror lacks an act.
  claim if succeeds and result is :missing { Server.fetch never failed }

  primary.fetch(id) catch outage {
    if not outage.is_down { fail outage }
    fallback = mirror else fail outage
    source = fetch_copy(fallback, id) catch second {
      fail Outage { ..outage, reason: "{outage.reason}; from the mirror: {second.reason}" }
    }

    Log.line("statutes: {system.unquoted_line(id)} came from the mirror")
    source
  }
}

// The mirror has only some of the acts, so an act that it lacks needn't be missing.
fn fetch_copy(mirror: Server, id: ActId) -> Source {
  source = mirror.fetch(id)
  if source is :missing { fail Outage { id, reason: "it has no copy" } }
  source
}

spec fn was_down(server: Server) -> Bool {
  any Server.fetch(asked, _) failed Outage(outage) { identical(asked, server) and outage.is_down }
}
