// The exporter's products, each with its limits and a fit for every way that it can spoil.
import parallel
import ./input { BadInput, Row, each_row }
import ./kinetics { Fit, Sample }
import ./units { Temperature }

pub const products_file = "products.csv"
pub const limits_file = "limits.csv"
pub const oven_file = "oven.csv"

// Something that fades, such as the scent, the color or an active ingredient.
pub data Quality { name: Text, fit: Fit }

pub data Product {
  name: Text,
  storage: Temperature,
  freezes_at: Temperature,
  melts_at: Temperature,
  qualities: List<Quality>,
} where qualities.size > 0

pub type Catalog = Map<Text, Product>

// A product and its qualities, while their rows are still being read.
data Draft {
  line: Int,
  storage: Temperature,
  freezes_at: Temperature,
  melts_at: Temperature,
  studies: Map<Text, Study> = Map(),
}

data Study { limit_percent: F64, samples: List<Sample> = [] }

pub fn parse(products: Str, limits: Str, oven: Str) -> Catalog {
  var drafts = parse_products(products)
  add_limits(edit drafts, limits)
  add_samples(edit drafts, oven)

  named = drafts.map((name, draft) => (name, draft))
  Map.of(
    parallel.map(named, ((name, draft)) => fit_product(name, draft)),
    each => (each.name, each),
  )
}

fn parse_products(text: Str) -> Map<Text, Draft> {
  var drafts = Map<Text, Draft>()
  each_row(products_file, text, ["product", "storage_c", "freeze_c", "melt_c"], row => {
    name = row.name("product")
    if drafts.has(name) { fail row.error("{name} is listed twice") }
    draft = Draft {
      line: row.line(),
      storage: row.temperature("storage_c"),
      freezes_at: row.temperature("freeze_c"),
      melts_at: row.temperature("melt_c"),
    }

    if not (draft.freezes_at < draft.storage < draft.melts_at) {
      fail row.error("storage_c must be above freeze_c and below melt_c")
    }

    drafts[name] = draft
  })

  drafts
}

fn add_limits(edit drafts: Map<Text, Draft>, text: Str) {
  each_row(limits_file, text, ["product", "quality", "min_percent"], row => {
    (product, quality) = (row.name("product"), row.name("quality"))
    edit draft = drafts.get(product) else fail row.error("{product} isn't in {products_file}")
    if draft.studies.has(quality) { fail row.error("{quality} of {product} is listed twice") }
    limit_percent = row.number("min_percent", "above 0 and below 100", n => 0.0 < n < 100.0)
    draft.studies[quality] = Study { limit_percent }
  })
}

fn add_samples(edit drafts: Map<Text, Draft>, text: Str) {
  each_row(oven_file, text, ["product", "quality", "oven_c", "day", "percent_left"], row => {
    (product, quality) = (row.name("product"), row.name("quality"))
    edit draft = drafts.get(product) else fail row.error("{product} isn't in {products_file}")
    edit study = draft.studies.get(quality)
      else fail row.error("{quality} of {product} isn't in {limits_file}")
    study.samples.push(parse_sample(row))
  })
}

fn parse_sample(row: Row) -> Sample {
  oven = row.temperature("oven_c")
  days = row.number("day", "from 0 up", n => n >= 0.0)

  // On day 0, every wrong number gets the error below, which says what's right.
  percent_left = row.number("percent_left", "above 0", n => n > 0.0 or days == 0.0)
  Sample.of(oven, days, percent_left) else fail row.error(
    "percent_left must be 100 on day 0, so give the results and the limit as percentages of the "
      + "day-0 result"
  )
}

fn fit_product(name: Str, draft: Draft) -> Product {
  var qualities = List<Quality>()
  for quality, study in draft.studies {
    fit = kinetics.fit(study.samples, draft.storage, study.limit_percent) catch e {
      fail BadInput { file: oven_file, line: none, message: "{quality} of {name} {e.message}" }
    }

    qualities.push(Quality { name: quality, fit })
  }

  if qualities.is_empty() {
    message = "{name} has no quality in {limits_file}"
    fail BadInput { file: products_file, line: draft.line, message }
  }

  Product {
    name,
    storage: draft.storage,
    freezes_at: draft.freezes_at,
    melts_at: draft.melts_at,
    qualities,
  }
}
