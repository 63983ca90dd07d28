// The exporter's products, each with its limits and a fit for every way that it can spoil.
import parallel
import ./input { BadInput, Row, each_row }
import ./kinetics { Fit, Sample, Study }
import ./shelf_life { Estimate, ShelfLife }
import ./units { Temperature }

pub const products_file = "products.csv"
pub const limits_file = "limits.csv"
pub const oven_file = "oven.csv"

// Something that fades, such as the scent, the color or an active ingredient.
pub data Quality { name: Text, fit: Fit, life: ShelfLife }

// The days from manufacture to the printed expiry.
pub type LabelDays = Int where 1 <= it <= 36_500

pub data Product {
  name: Text,
  storage: Temperature,
  freezes_at: Temperature,
  melts_at: Temperature,
  label_days: LabelDays?,
  qualities: List<Quality>,
} where qualities.size > 0

pub type Products = Map<Text, Product>

// products.csv may have the column label_days even if no product has a label.
pub data Catalog { products: Products, has_label_column: Bool }

// A product and its qualities, while their rows are still being read.
data ProductDraft {
  line: Int,
  storage: Temperature,
  freezes_at: Temperature,
  melts_at: Temperature,
  label_days: LabelDays?,
  qualities: Map<Text, QualityDraft> = Map(),
}

// Its storage temperature is its product's.
data QualityDraft { limit_percent: F64, samples: List<Sample> = [] }

pub fn parse(products: Str, limits: Str, oven: Str, estimate: Estimate = :best) -> Catalog {
  var drafts = Map<Text, ProductDraft>()
  has_label_column = add_products(edit drafts, products)
  add_limits(edit drafts, limits)
  add_samples(edit drafts, oven)

  fitted = parallel.filled_by(drafts.size, i => {
    fit_product(drafts.key_at(i), drafts.value_at(i), estimate)
  })

  Catalog { products: Map.of(fitted, product => (product.name, product)), has_label_column }
}

// Returns whether the rows have the column label_days.
fn add_products(edit drafts: Map<Text, ProductDraft>, text: Str) -> Bool {
  var has_label_column = false
  columns: [Str; 4] = ["product", "storage_c", "freeze_c", "melt_c"]
  each_row(products_file, text, columns, optional: ["label_days"], handle: row => {
    name = row.name("product")
    if drafts.has(name) { fail row.error("{name} is listed twice") }
    draft = ProductDraft {
      line: row.line,
      storage: row.temperature("storage_c"),
      freezes_at: row.temperature("freeze_c"),
      melts_at: row.temperature("melt_c"),
      label_days: parse_label(row),
    }

    if not (draft.freezes_at < draft.storage < draft.melts_at) {
      fail row.error("storage_c must be above freeze_c and below melt_c")
    }

    drafts[name] = draft
    has_label_column = row.has_column("label_days")
  })

  has_label_column
}

fn parse_label(row: Row) -> LabelDays? {
  // The harm: a label that's passed over could let an expired lot out.
  claim if succeeds {
    (result is not none) == (row.has_column("label_days") and not row.cell("label_days").is_blank())
  }

  if not row.has_column("label_days") { return none }
  cell = row.cell("label_days")
  if cell.is_blank() { return none }
  if cell.to_int() is some(number) and LabelDays.of(number) is some(days) { return days }
  fail row.error("label_days must be a whole number from 1 to 36500, or empty")
}

fn add_limits(edit drafts: Map<Text, ProductDraft>, text: Str) {
  each_row(limits_file, text, ["product", "quality", "min_percent"], row => {
    (product, quality) = (row.name("product"), row.name("quality"))
    edit draft = drafts.get(product) else fail row.error("{product} isn't in {products_file}")
    if draft.qualities.has(quality) { fail row.error("{quality} of {product} is listed twice") }
    limit_percent = row.number("min_percent", "above 0 and below 100", n => 0.0 < n < 100.0)
    draft.qualities[quality] = QualityDraft { limit_percent }
  })
}

const oven_columns: [Str; 5] = ["product", "quality", "oven_c", "day", "percent_left"]
const oven_piece_size = 64 * 1024

// Results for one quality that stand together in the file, with its position and its product's.
data Series { product: Size, quality: Size, samples: List<Sample> = [] }

fn add_samples(edit drafts: Map<Text, ProductDraft>, text: Str) {
  pieces = input.read_in_pieces<Series>(
    oven_file,
    text,
    oven_columns,
    oven_piece_size,
    (edit found, row) => {
      if not (found.last()?.is_continued_by(row, drafts) else false) {
        found.push(Series.of(row, drafts))
      }

      found[found.size - 1].samples.push(parse_sample(row))
    },
  )

  for piece in take pieces {
    for series in take piece {
      edit samples = drafts.value_at(series.product).qualities.value_at(series.quality).samples
      if samples.is_empty() {
        samples = take series.samples
      } else {
        samples.extend(series.samples)
      }
    }
  }
}

fn Series.of(row: Row, drafts: Map<Text, ProductDraft>) -> Series {
  (name, quality_name) = (row.name("product"), row.name("quality"))
  product = drafts.position(name) else fail row.error("{name} isn't in {products_file}")
  quality = drafts.value_at(product).qualities.position(quality_name)
    else fail row.error("{quality_name} of {name} isn't in {limits_file}")
  Series { product, quality }
}

fn Series.is_continued_by(self, row: Row, drafts: Map<Text, ProductDraft>) -> Bool {
  row.cell("product") == drafts.key_at(@product)
    and row.cell("quality") == drafts.value_at(@product).qualities.key_at(@quality)
}

fn parse_sample(row: Row) -> Sample {
  oven = row.temperature("oven_c")
  days = row.number("day", "from 0 up", n => n >= 0.0)

  // On day 0, every wrong number gets the error below, which says what's right.
  percent_left = row.number("percent_left", "above 0", n => n > 0.0 or days == 0.0)
  Sample.of(oven, days, percent_left) else fail row.error(
    "percent_left must be 100 on day 0, so give the results and the limit as percentages of the "
      + "day-0 result"
  )
}

fn fit_product(name: Str, draft: ProductDraft, estimate: Estimate) -> Product {
  // No quality's life runs past a failure among its own results.
  claim if succeeds {
    result.qualities.size == draft.qualities.size and every i, quality in result.qualities {
      QualityDraft { samples, limit_percent } = draft.qualities.value_at(i)
      own_study = Study { samples, storage: draft.storage, limit_percent }
      not shelf_life.outlasts_a_failure(quality.life.days, own_study)
    }
  }

  claim if succeeds { result.label_days == draft.label_days }

  var qualities = List<Quality>()
  for quality, QualityDraft { samples, limit_percent } in draft.qualities {
    study = Study { samples, storage: draft.storage, limit_percent }
    fit = kinetics.fit(study) catch e {
      fail BadInput { file: oven_file, line: none, message: "{quality} of {name} {e.message}" }
    }

    life = ShelfLife.of(fit, study, estimate)
    qualities.push(Quality { name: quality, fit, life })
  }

  if qualities.is_empty() {
    message = "{name} has no quality in {limits_file}"
    fail BadInput { file: products_file, line: draft.line, message }
  }

  Product {
    name,
    storage: draft.storage,
    freezes_at: draft.freezes_at,
    melts_at: draft.melts_at,
    label_days: draft.label_days,
    qualities,
  }
}
