// The `verify` command, which says whether the original can be deleted.
import io
import ../advice
import ../audit
import ../verdict { Verdict }
import ./reporting { left_behind, not_switched, print_escaped }
import ./status

pub fn run(destination: Path) -> u8 {
  claim never uses files except [files.read]
  claim never uses ProcessControl
  claim never uses programs

  // The original is only cleared if its last scan has no gaps, and each file there has its bytes in
  // the new tree or is listed as edited.
  claim if succeeds and result == 0 {
    any audit.run(moved) returned found {
      found.original.scan.disturbed_at is none and every finding in found.findings {
        not finding.is_busy
          and (finding.counterparts.any(counterpart => counterpart.has_bytes)
            or finding.verdict(moved.frozen_at) == :edited)
      }
    }
  }

  moved = status.switched_move(destination) else return not_switched
  found = audit.run(moved)
  advice.print(moved.stray_links(found.copied.scan))
  if found.original.scan.nodes.any((_, node) => node.has_changed_since(moved.frozen_at)) {
    advice.print(["the original has been written to since the switch. Check that this has stopped"])
  }

  verdicts = found.findings.map(finding => finding.verdict(moved.frozen_at))
  for at, verdict in verdicts {
    if verdict != :safe { print_escaped("{verdict.name}: {found.findings[at].path}") }
  }

  Console.print(
    Verdict.all.map(kind => "{verdicts.count(one => one == kind)} {kind.name}").join(", ")
  )
  if verdicts.any(verdict => verdict.needs_original()) {
    return io.report(
      left_behind,
      "relocate: keep the original. Run relocate rescue, which copies what only it has, and then verify again",
    )
  }

  if found.original.scan.disturbed_at is not none {
    return io.report(
      left_behind,
      "relocate: keep the original, whose folders keep changing, so a file may have been missed. Stop whatever writes there, and then verify or rescue again",
    )
  }

  Console.print("The original can be deleted.")
  0
}
