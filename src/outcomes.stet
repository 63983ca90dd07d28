// Assesses each lot of a consignment from its voyage, and says what its outcome has to be.
part of shipment

// The lot's qualities have the columns of its `voyage` from `first_column` on.
pub data AssessedLot {
  name: Str,
  product: read Product,
  product_index: u32,
  age_days: F64,
  voyage: read Voyage,
  first_column: Size,
  assessment: Assessment,
}

pub fn AssessedLot.costliest_leg(self, quality: Int) -> Int {
  @voyage.costliest_legs[@first_column + quality]
}

// Whether each quality's costliest leg is the one that cost that quality the most on these trips.
pub spec fn AssessedLot.has_costliest_legs(self, trips: [Trip]) -> Bool {
  every quality, column in voyage.columns_of(@product) {
    @voyage.costliest_legs.get(@first_column + quality) is some(leg)
      and voyage.is_costliest(column.due_costs(trips), leg)
  }
}

pub inline fn AssessedLot.leg_days(self, leg: Int, quality: Int) -> F64 {
  @voyage.leg_days(leg, @first_column + quality)
}

// What a report has to say of a lot.
pub spec data Outcome {
  lot: [u8],
  product: [u8],
  lives: [Life],
  label_left: F64?,
  verdict: Verdict,
}

pub spec fn AssessedLot.outcome(self) -> Outcome {
  Outcome {
    lot: @name.bytes,
    product: @product.name.bytes,
    lives: @assessment.lives,
    label_left: @assessment.label_left,
    verdict: @assessment.verdict(),
  }
}

// A lot's outcome depends on its product, its age and its trips, and on no other lot.
pub spec fn due_outcome(
  name: [u8],
  product: Product,
  age_days: F64,
  trips: [Trip],
  policy: Policy,
) -> Outcome {
  days_used = voyage.due_days_used(voyage.columns_of(product), trips)
  lives = assessment.due_lives(product, age_days, days_used)
  passages = voyage.due_passages(trips)
  label_left = assessment.due_label_left(product, age_days, passages)
  verdict = assessment.due_verdict(product, passages, lives, label_left, policy)
  Outcome { lot: name, product: product.name.bytes, lives, label_left, verdict }
}

// The harm: a frost or a melt in the log of any leg's logger holds every lot that it would spoil,
// whatever the other legs, the other loggers and the other lots were.
pub proof fn a_spoiled_lot_is_held(
  shipment: Shipment,
  index: Int,
  position: Int,
  leg: Leg,
  log: Readings,
  reading: Int,
  policy: Policy,
) {
  spec lots = lots_in(shipment.manifest, index)

  require 0 <= position < lots.size, lots[position].product < shipment.products.size
  require legs_in(shipment.manifest, index).has(leg), passage.bears_on(leg, log, reading)
  require leg.logger is some(logger) and shipment.log_of(logger.name) == log

  spec product = shipment.products.value_at(lots[position].product)
  claim if not (product.freezes_at < log.recorded[reading] < product.melts_at) {
    shipment.due_outcomes(index, policy).get(position)?.verdict == :hold
  }
}

// A product that isn't in the catalog would be a panic in `assess_lots`.
spec fn Shipment.outcome_at(self, index: Int, position: Int, policy: Policy) -> Outcome {
  require 0 <= position < lots_in(@manifest, index).size

  lot = lots_in(@manifest, index)[position]
  name = @manifest.name_at(@manifest.consignments[index].first_lot + position)
  if lot.product >= @products.size {
    return Outcome { lot: name, product: [], lives: [], label_left: none, verdict: :hold }
  }

  due_outcome(name, @products.value_at(lot.product), lot.age_days, @trips(index), policy)
}

// The outcomes of the lots of the consignment at `index`.
pub spec fn Shipment.due_outcomes(self, index: Int, policy: Policy) -> [Outcome] {
  range_list(0, lots_in(@manifest, index).size)
    .map(position => @outcome_at(index, position, policy))
}

// `made` is the voyage of the consignment at `index`.
pub fn Shipment.assess_lots(self, index: Int, made: Voyage, policy: Policy) -> List<AssessedLot> {
  from self, made
  proved require @is_voyage_of(index, made)
  claim identical(result.map(lot => lot.outcome()), @due_outcomes(index, policy))
  claim every lot in result { lot.has_costliest_legs(@trips(index)) }

  consignment = @manifest.consignments[index]
  lots = @manifest.lots_of(consignment)
  var assessed = List<AssessedLot>(), first_column: Size = 0
  assessed.reserve_exact(lots.size)
  for position, lot in lots {
    invariant first_column == columns_of_lots(@products, lots[..position]).size
    invariant identical(
      assessed.map(each => each.outcome()),
      @due_outcomes(index, policy)[..position],
    )

    product = @products.value_at(lot.product)
    days_used = made.days_used[first_column..first_column + product.qualities.size]
    proof columns_are_own(@products, lots, position)
    prove identical(days_used, voyage.due_days_used(voyage.columns_of(product), @trips(index)))
    assessed.push(AssessedLot {
      name: @manifest.lot_name(consignment.first_lot + position),
      product,
      product_index: lot.product,
      age_days: lot.age_days,
      voyage: made,
      first_column,
      assessment: assessment.assess(product, lot.age_days, made.passages, days_used, policy),
    })

    first_column += product.qualities.size
  }

  assessed
}
