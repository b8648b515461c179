// What `--exclude` keeps out of the report.
import /src/report/report { Finding }
import ./scripts { Parts, parts_of }

// `below` has the names that lead from one of the user's paths to a script, a link or a folder.
pub fn is_excluded(below: Parts, names: [Text]) -> Bool { below.any(name => names.has(name)) }

pub fn remaining(findings: [Finding], excluded: Set<Parts>) -> List<Finding> {
  // No finding is listed for an excluded script, and no other is lost.
  claim every finding in result { not excluded.has(parts_of(finding.path)) }
  claim every finding in findings { excluded.has(parts_of(finding.path)) or result.has(finding) }
  claim if excluded.is_empty() { result == findings }

  findings.filter(finding => not excluded.has(parts_of(finding.path)))
}
