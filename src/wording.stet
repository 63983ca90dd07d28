// The phrases that both forms of the report use.
import ./assessment { Concern }
import ./manifest { Names }
import ./passage { Passage }
import ./shipment { AssessedLot }

// Life is rounded down, so that a report never promises more than there is.
pub fn add_whole_days(edit out: List<u8>, days: F64) {
  claim (old out).is_prefix_of(out)
  claim never panics

  if days.floor().to_int() is some(whole) and -(1 << 53) < whole < 1 << 53 {
    out.extend_number(whole, 10)
  } else {
    out.extend(days.floor().to_fixed(0))
  }
}

// Legs are numbered, since a journey may have two with one name.
pub fn leg_titles(passages: [Passage], names: Names) -> List<Text> {
  List.filled_by(passages.size, i => "leg {i + 1} ({names.legs.key_at(passages[i].leg.name)})")
}

// Adds one sentence for each of the lot's concerns, in the order of `Concern.all`.
pub fn add_reasons(edit out: List<u8>, lot: AssessedLot, leg_titles: [Text], between: Str) {
  claim (old out).is_prefix_of(out)

  // Bit n is set if the lot has the nth concern. This runs for every lot, and most have few or
  // none, so walking the bits saves searching the findings for each concern, or making a sorted
  // list.
  var raised = 0
  for finding in lot.assessment.findings { raised |= 1 << Int(finding.concern) }
  while raised != 0 {
    concern = Concern.all[raised.trailing_zeros()]
    out.extend(concern.message)
    var separator: Str = " "
    for finding in lot.assessment.findings {
      if finding.concern != concern { continue }
      subject = match concern.scope {
        :leg => leg_titles[finding.subject][..]
        :quality => lot.product.qualities[finding.subject].name[..]
        :lot => continue
      }

      out.extend(separator)
      out.extend(subject)
      separator = ", "
    }

    raised &= raised - 1  // This clears the lowest bit.
    if raised != 0 { out.extend(between) }
  }
}
