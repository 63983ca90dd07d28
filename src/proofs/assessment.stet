part of assessment

// Rounding keeps two lives in order, through each step that a verdict takes.
proof fn rounding_keeps_order(shorter: F64, longer: F64, age_days: F64, used: F64, percent: F64) {
  require shorter <= longer, longer.is_finite(), 0.0 <= percent <= 100.0

  claim not (shorter - age_days - used > longer - age_days - used)
  claim if shorter - age_days - used >= 1.0 {
    shorter - age_days - used <= longer - age_days - used
      and shorter * percent / 100.0 <= longer * percent / 100.0
  }
}

// Whether the first life has no more left, and is the first to fall foul of any threshold.
spec fn is_no_better(shorter: Life, longer: Life, policy: Policy) -> Bool {
  not (shorter.left > longer.left)
    and if shorter.left >= 1.0 {
      shorter.left <= longer.left
        and identical(shorter.used, longer.used)
        and shorter.total * policy.max_percent_used / 100.0
          <= longer.total * policy.max_percent_used / 100.0
    }
}
