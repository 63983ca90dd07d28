part of report

proof fn lists_join(a: [Outcome], b: [Outcome], verdict: Verdict) {
  claim listed(a + b, verdict) == joined(listed(a, verdict), listed(b, verdict))

  if b.size > 0 { lists_join(a, b[..b.size - 1], verdict) }
}

// Whether each batch starts where the one before it ends, from 0 up to `end`.
spec fn run_up_to(found: [Batch], end: Int) -> Bool {
  decreases found.size

  last = found.last() else return end == 0
  last.first <= last.end == end and run_up_to(found[..found.size - 1], last.first)
}

proof fn outcomes_join(measured: Shipment, middle: Int, end: Int, policy: Policy) {
  require 0 <= middle <= end
  claim identical(
    outcomes_between(measured, 0, end, policy),
    outcomes_between(measured, 0, middle, policy) + outcomes_between(measured, middle, end, policy),
  )

  if end > middle { outcomes_join(measured, middle, end - 1, policy) }
}

proof fn batches_join(found: [Batch], measured: Shipment, policy: Policy, end: Int) {
  require run_up_to(found, end)
  claim identical(
    found.flat_map(batch => batch.outcomes(measured, policy)),
    outcomes_between(measured, 0, end, policy),
  )

  if found.last() is some(last) {
    batches_join(found[..found.size - 1], measured, policy, last.first)
    outcomes_join(measured, last.first, end, policy)
  }
}

proof fn names_are_in_order(measured: Shipment, end: Int, policy: Policy) {
  spec lots = measured.manifest

  require 0 <= end <= lots.consignments.size

  spec outcomes = outcomes_between(measured, 0, end, policy)
  claim outcomes.size == manifest.count_lots(lots.consignments[..end])
  claim every i, outcome in outcomes { outcome.lot == lots.name_at(i) }

  stays_within_lots(lots, end)
  if end > 0 { names_are_in_order(measured, end - 1, policy) }
}

proof fn stays_within_lots(lots: manifest.Manifest, end: Int) {
  require lots.is_complete(), 0 <= end <= lots.consignments.size
  claim manifest.count_lots(lots.consignments[..end]) <= lots.lots.size
  decreases lots.consignments.size - end

  if end < lots.consignments.size { stays_within_lots(lots, end + 1) }
}
