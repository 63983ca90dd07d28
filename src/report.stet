// Lays out the results.
import unicode
import ./assessment { Policy, Verdict }
import ./catalog { Catalog }
import ./kinetics
import ./sections { Sections }
import ./sheet
import ./shipment { Shipment }
import ./units { celsius }
import ./wording

fn whole_days(days: F64) -> Text {
  var text = List<u8>()
  wording.add_whole_days(edit text, days)
  text.into_text_lossy()
}

pub fn fits(products: Catalog) -> Text {
  var rows: List<List<Text>> = [
    ["product", "quality", "storage °C", "life in days", "kJ/mol", "per 10 °C", "R²", "fit"],
  ]

  for _, product in products {
    for quality in product.qualities {
      fit = quality.fit
      storage = celsius(product.storage)
      rows.push([
        product.name,
        quality.name,
        "{storage}",
        whole_days(fit.life_days),
        fit.energy.to_fixed(1),
        "×{kinetics.acceleration(fit.energy, storage, storage + 10.0).to_fixed(2)}",
        fit.r_squared.to_fixed(3),
        if fit.is_weak { "weak" } else { "good" },
      ])
    }
  }

  unicode.format_table(rows, [:left, :left, :right, :right, :right, :right, :right])
}

pub type Format = text | csv

// The lots to act on, as lists of names with commas between them.
pub type Summary { to_hold: Text = "", to_retest: Text = "" }

pub fn Summary.new() -> Summary { Summary {} }

pub fn Summary.is_all_released(self) -> Bool { @to_hold.is_empty() and @to_retest.is_empty() }

pub fn Summary.append(edit self, later: Summary) {
  add_names(edit @to_hold, later.to_hold)
  add_names(edit @to_retest, later.to_retest)
}

fn Summary.add(edit self, lot: Str, verdict: Verdict) {
  match verdict {
    :hold => add_names(edit @to_hold, lot)
    :retest => add_names(edit @to_retest, lot)
    :release => {}
  }
}

fn add_names(edit list: Text, names: Str) {
  if not list.is_empty() and not names.is_empty() { list.add(", ") }
  list.add(names)
}

// A report is its opening, then each batch's part, and then its ending.
pub fn opening(format: Format) -> Str {
  if format is :csv { sheet.header } else { "" }
}

pub fn ending(format: Format, summary: Summary) -> Text {
  if format is :csv { return "" }
  "Lots to hold: {or_none(summary.to_hold)}\nLots to retest: {or_none(summary.to_retest)}\n"
}

fn or_none(names: Str) -> Str {
  if names.is_empty() { "none" } else { names }
}

// The consignments from `first` up to `end`, which one core reports on at a time.
pub type Batch { first: Size, end: Size }

const batch_lots = 100

pub fn batches(measured: Shipment) -> List<Batch> {
  var found = List<Batch>(), first: Size = 0, lots = 0
  consignments = measured.manifest.consignments
  for index, consignment in consignments {
    lots += consignment.lot_count
    if lots >= batch_lots or index + 1 == consignments.size {
      found.push(Batch { first, end: index + 1 })
      (first, lots) = (index + 1, 0)
    }
  }

  found
}

pub data Part { output: List<u8>, summary: Summary }

// Lays out a shipment's report, a batch at a time.
pub type Writer {
  measured: read Shipment,
  format: Format,
  policy: Policy,
  ordinary_products: List<Bool>,
}

pub fn Writer.new(measured: Shipment, format: Format, policy: Policy) -> Writer {
  ordinary_products = measured.products.map((_, product) => sheet.has_ordinary_names(product))
  Writer { measured, format, policy, ordinary_products }
}

pub fn Writer.part_of(self, batch: Batch) -> Part {
  var output = List<u8>(), summary = Summary()
  output.reserve_exact(batch_lots * if @format is :csv { 640 } else { 1536 })
  names = @measured.manifest.names
  for consignment in batch.first..batch.end {
    voyage = @measured.voyage_of(consignment)
    match @format {
      :text => {
        var layout = Sections(voyage.passages, names)
        for lot in @measured.assess_lots(consignment, voyage, @policy) {
          summary.add(lot.name, lot.assessment.verdict())
          layout.add(edit output, lot)
        }
      }
      :csv => {
        var rows = sheet.Rows(voyage.passages, names)
        for lot in @measured.assess_lots(consignment, voyage, @policy) {
          summary.add(lot.name, lot.assessment.verdict())
          rows.add(edit output, lot, @ordinary_products[lot.product_index])
        }
      }
    }
  }

  Part { output, summary }
}
