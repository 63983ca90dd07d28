// Lays out the results.
part proofs/report

import unicode
import ./assessment { Policy, Verdict }
import ./catalog { Products }
import ./kinetics { Grade }
import ./manifest
import ./passage { Passage }
import ./readings { SpikeThreshold }
import ./sections { Sections }
import ./sheet
import ./shipment { AssessedLot, Outcome, Shipment }
import ./units { celsius }
import ./wording

fn whole_days(days: F64) -> Text {
  var text = List<u8>()
  wording.add_whole_days(edit text, days)
  text.into_text_lossy()
}

fn grade_text(grade: Grade) -> Text {
  match grade {
    :good => "good"
    :weak => "weak"
    :contradicted(oven) => "weak: contradicted at {celsius(oven)} °C"
  }
}

pub fn fits(products: Products) -> Text {
  var rows: List<List<Text>> = [
    ["product", "quality", "storage °C", "life in days", "kJ/mol", "per 10 °C", "R²", "fit"],
  ]

  for _, product in products {
    for quality in product.qualities {
      fit = quality.fit
      storage = celsius(product.storage)
      rows.push([
        product.name,
        quality.name,
        "{storage}",
        whole_days(quality.life.days),
        fit.energy.to_fixed(1),
        "×{kinetics.acceleration(fit.energy, storage, storage + 10.0).to_fixed(2)}",
        fit.r_squared.to_fixed(3),
        grade_text(fit.grade) + if quality.life.is_capped { ", capped by a result" } else { "" },
      ])
    }
  }

  unicode.format_table(rows, [:left, :left, :right, :right, :right, :right, :right])
}

pub type Format = text | csv

spec fn joined(names: [u8], more: [u8]) -> [u8] {
  if names.is_empty() or more.is_empty() { names + more } else { names + ", " + more }
}

// The names of the lots that got this verdict, in order, with commas between them.
spec fn listed(outcomes: [Outcome], verdict: Verdict) -> [u8] {
  last = outcomes.last() else return []
  earlier = listed(outcomes[..outcomes.size - 1], verdict)
  if last.verdict == verdict { joined(earlier, last.lot) } else { earlier }
}

pub spec fn are_all_released(outcomes: [Outcome]) -> Bool {
  every outcome in outcomes { outcome.verdict == :release }
}

// The lots to act on, out of those whose `outcomes` it has been given.
pub type Summary {
  pub readonly outcomes: ProofOnly<List<Outcome>> = proof_only([]),
  to_hold: Text = "",
  to_retest: Text = "",
}
  claim @to_hold.bytes == listed(@outcomes, :hold)
    and @to_retest.bytes == listed(@outcomes, :retest)
  claim (@to_hold.is_empty() and @to_retest.is_empty()) == are_all_released(@outcomes)

pub fn Summary.new() -> Summary { Summary {} }

pub fn Summary.is_all_released(self) -> Bool {
  claim result == are_all_released(@outcomes)

  @to_hold.is_empty() and @to_retest.is_empty()
}

pub fn Summary.append(edit self, later: Summary) {
  claim identical(@outcomes, old @outcomes + later.outcomes)

  // Joining two lists of names lists the lots of both.
  proof lists_join(@outcomes, later.outcomes, :hold)
  proof lists_join(@outcomes, later.outcomes, :retest)
  add_names(edit @to_hold, later.to_hold)
  add_names(edit @to_retest, later.to_retest)
  @outcomes = proof_only(@outcomes + later.outcomes)
}

fn Summary.add(edit self, lot: AssessedLot) {
  // The manifest refuses a lot with no name, which these lists would lose.
  require not lot.name.is_empty()
  claim identical(@outcomes, old @outcomes + [lot.outcome()])

  match lot.assessment.verdict() {
    :hold => add_names(edit @to_hold, lot.name)
    :retest => add_names(edit @to_retest, lot.name)
    :release => {}
  }

  @outcomes = proof_only(@outcomes + [lot.outcome()])
}

fn add_names(edit list: Text, names: Str) {
  claim list.bytes == joined((old list).bytes, names)

  if not list.is_empty() and not names.is_empty() { list.add(", ") }
  list.add(names)
}

// A report is its opening, then each batch's part, and then its ending.
pub fn opening(format: Format, measured: Shipment) -> Text {
  if format is :csv { sheet.header(measured.has_label_column) } else { "" }
}

pub spec fn due_ending(format: Format, outcomes: [Outcome], spikes: SpikeThreshold?) -> [u8] {
  if format is :csv { return [] }
  (held, retested) = (listed(outcomes, :hold), listed(outcomes, :retest))
  "Lots to hold: ".bytes
    + (if held.is_empty() { "none".bytes } else { held })
    + "\nLots to retest: "
    + (if retested.is_empty() { "none".bytes } else { retested })
    + "\n"
    + smoothing_line(spikes).bytes
}

pub fn ending(format: Format, summary: Summary, spikes: SpikeThreshold?) -> Text {
  claim result.bytes == due_ending(format, summary.outcomes, spikes)

  if format is :csv { return "" }
  "Lots to hold: {or_none(summary.to_hold)}\nLots to retest: {or_none(summary.to_retest)}\n"
    + smoothing_line(spikes)
}

fn smoothing_line(spikes: SpikeThreshold?) -> Text {
  if spikes is some(degrees) { "Spikes smoothed: over {degrees} °C\n" } else { "" }
}

fn or_none(names: Str) -> Str {
  if names.is_empty() { "none" } else { names }
}

// The consignments from `first` up to `end`, which one core reports on at a time.
pub type Batch { first: Size, end: Size }

// The outcomes of the lots in the consignments from `first` up to `end`.
spec fn outcomes_between(measured: Shipment, first: Int, end: Int, policy: Policy) -> [Outcome] {
  decreases max(end - first, 0)

  if end <= first { return [] }
  outcomes_between(measured, first, end - 1, policy) + measured.due_outcomes(end - 1, policy)
}

pub spec fn all_outcomes(measured: Shipment, policy: Policy) -> [Outcome] {
  outcomes_between(measured, 0, measured.manifest.consignments.size, policy)
}

// The harm: a lot that was left out would never be held.
pub proof fn every_lot_has_one_outcome(measured: Shipment, policy: Policy) {
  spec lots = measured.manifest
  claim all_outcomes(measured, policy).map(outcome => outcome.lot)
    == range_list(0, lots.lots.size).map(lot => lots.name_at(lot))

  names_are_in_order(measured, lots.consignments.size, policy)
}

pub spec fn Batch.outcomes(self, measured: Shipment, policy: Policy) -> [Outcome] {
  outcomes_between(measured, @first, @end, policy)
}

const batch_lots = 100

pub fn batches(measured: Shipment) -> List<Batch> {
  // Between them, they have each lot once, in order.
  claim every policy: Policy {
    identical(
      result.flat_map(batch => batch.outcomes(measured, policy)),
      all_outcomes(measured, policy),
    )
  } by {
    batches_join(result, measured, policy, measured.manifest.consignments.size)
  }

  var found = List<Batch>(), first: Size = 0, lots = 0
  consignments = measured.manifest.consignments
  for index, consignment in consignments {
    invariant first <= index
      and run_up_to(found, first)
      and (index < consignments.size or first == index)

    lots += consignment.lot_count
    if lots >= batch_lots or index + 1 == consignments.size {
      found.push(Batch { first, end: index + 1 })
      (first, lots) = (index + 1, 0)
    }
  }

  found
}

// Whether `text` has an entry for each outcome, in order: its section, or a row for each quality.
pub spec fn is_listing(text: [u8], format: Format, outcomes: [Outcome]) -> Bool {
  decreases outcomes.size

  last = outcomes.last() else return text.is_empty()
  any at in 0..=text.size {
    is_listing(text[..at], format, outcomes[..outcomes.size - 1])
      and is_entry(text[at..], format, last)
  }
}

spec fn is_entry(text: [u8], format: Format, outcome: Outcome) -> Bool {
  match format {
    :text => sections.is_section(text, outcome)
    :csv => sheet.are_rows(text, outcome, outcome.lives.size)
  }
}

pub type Part {
  pub readonly format: Format,
  pub readonly output: List<u8>,
  pub readonly summary: Summary,
}
  claim is_listing(@output, @format, @summary.outcomes)

// Lays out a shipment's report, a batch at a time.
pub type Writer {
  pub readonly measured: read Shipment,
  pub readonly format: Format,
  pub readonly policy: Policy,
  ordinary_products: List<Bool>,
}

pub fn Writer.new(measured: Shipment, format: Format, policy: Policy) -> Writer {
  claim identical(result.measured, measured)
    and result.format == format
    and identical(result.policy, policy)

  ordinary_products = measured.products.map((_, product) => sheet.has_ordinary_names(product))
  Writer { measured, format, policy, ordinary_products }
}

pub fn Writer.part_of(self, batch: Batch) -> Part {
  claim identical(result.summary.outcomes, batch.outcomes(@measured, @policy))
  claim result.format == @format

  var made = Part { format: @format, output: [], summary: Summary() }
  made.output.reserve_exact(batch_lots * if @format is :csv { 640 } else { 1536 })
  for consignment in batch.first..batch.end {
    voyage = @measured.voyage_of(consignment)
    @add_lots(edit made, voyage.passages, @measured.assess_lots(consignment, voyage, @policy))
  }

  made
}

fn Writer.add_lots(self, edit made: Part, passages: [Passage], lots: [AssessedLot]) {
  claim identical(made.summary.outcomes, old made.summary.outcomes + lots.map(lot => lot.outcome()))
  claim made.format == old made.format

  names = @measured.manifest.names
  var layout = match made.format {
    :text => Layout.text(Sections(passages, names))
    :csv => :csv(sheet.Rows(passages, names, @measured.has_label_column))
  }

  for lot in lots {
    invariant (layout is :csv(_)) == (made.format is :csv)

    match edit layout {
      :text(its_sections) => its_sections.add(edit made.output, lot)
      :csv(rows) => rows.add(edit made.output, lot, @ordinary_products[lot.product_index])
    }

    made.summary.add(lot)
  }
}

// What's shared by the entries of one consignment's lots.
type Layout = text(Sections) | csv(sheet.Rows)
