import random
import ./files { rows_of }

// Adds rows to a valid catalog, and returns the error.
fn error_after(products: Str, limits: Str, oven: Str) -> Text {
  _ = parse(
    files.products(["cream,25,0,50"]) + products,
    files.limits(["cream,scent,80"]) + limits,
    files.oven(["cream,scent,35,60,95", "cream,scent,45,60,88"]) + oven,
  ) catch e {
    return "{e}"
  }

  ""
}

test "a valid catalog is read" { expect error_after("", "", "cream,scent,35,0,100") == "" }

test "mistakes in the products" {
  expect error_after("cream,20,0,40", "", "") == "products.csv:3: cream is listed twice"
  expect error_after("balm,20,0,40", "", "") == "products.csv:3: balm has no quality in limits.csv"
  expect error_after(each("balm,20,40,0", "balm,20,20,40", "balm,40,0,40"), "", "")
    == "products.csv:3: storage_c must be above freeze_c and below melt_c"
  expect error_after("balm,298,0,40", "", "")
    == "products.csv:3: storage_c must be a temperature from -100 to 150, such as 21.5"
}

test "mistakes in the limits" {
  expect error_after("", "balm,scent,80", "") == "limits.csv:3: balm isn't in products.csv"
  expect error_after("", "cream,scent,70", "") == "limits.csv:3: scent of cream is listed twice"
  expect error_after("", "cream,color,{each("0", "100", "NaN", "")}", "")
    == "limits.csv:3: min_percent must be a number above 0 and below 100"
  expect error_after("", "cream,color,90", "")
    == "oven.csv: color of cream needs results after day 0 from at least two oven temperatures"
}

test "mistakes in the oven results" {
  expect error_after("", "", "balm,scent,35,1,99") == "oven.csv:4: balm isn't in products.csv"
  expect error_after("", "", "cream,sent,35,1,99")
    == "oven.csv:4: sent of cream isn't in limits.csv"
  expect error_after("", "", "cream,scent,35,{each("-1", "1e999")},99")
    == "oven.csv:4: day must be a number from 0 up"
  expect error_after("", "", "cream,scent,35,1,0")
    == "oven.csv:4: percent_left must be a number above 0"
  expect error_after("", "", "cream,scent,35,0,{each("103", "99.9", "0", "-100")}")
    == "oven.csv:4: percent_left must be 100 on day 0, so give the results and the limit as "
      + "percentages of the day-0 result"
}

const studies: [Str; 3] = ["cream,scent", "cream,color", "balm,scent"]

// Each study has these results, which are enough for a fit.
const usual_rows = studies.flat_map(study => rows_of(study, ["35,60,95", "45,30,94", "45,60,88"]))

// Returns every quality's fit, in the order of `studies`.
fn fits_of(rows: [Text]) -> List<Fit> {
  found = parse(
    files.products(["cream,25,0,50", "balm,20,-10,45"]),
    files.limits(studies.map(study => "{study},80")),
    files.oven(rows),
  )

  found.products.values().flat_map(product => product.qualities.map(quality => quality.fit))
}

fn pick(edit rng: random.Rng, choices: [Str]) -> Text { choices[rng.below(choices.size)] }

fn random_day_zero(edit rng: random.Rng) -> Text {
  pick(edit rng, ["0", "0.0", "00", "-0", "+0", "0e3", " 0 "])
}

// The usual rows, with up to five day-0 results of 100 among them.
fn random_rows(edit rng: random.Rng) -> List<Text> {
  var rows = copy usual_rows
  for _ in 0..rng.below(6) {
    hundred = pick(edit rng, ["100", "100.00", "+100", "1e2"])
    row = "{pick(edit rng, studies)},{20 + rng.below(50)},{random_day_zero(edit rng)},{hundred}"
    rows.insert(rng.below(rows.size + 1), row)
  }

  rows
}

test "day-0 results of 100 change no fit" (seed: u64) {
  var rng = random.new(seed)
  expect fits_of(random_rows(edit rng)) == fits_of(usual_rows)
}

test "any other result changes its quality's fit, or is refused by its line" (seed: u64) {
  var rng = random.new(seed)
  var rows = random_rows(edit rng)
  before = fits_of(rows)
  (study, position) = (rng.below(studies.size), rng.below(rows.size + 1))
  is_day_zero = rng.below(2) == 0
  day = if is_day_zero { random_day_zero(edit rng) } else { pick(edit rng, ["0.001", "1", "7"]) }
  percent = pick(edit rng, ["97", "99.9", "99.999999999", "100.000000001", "100.3", "103"])
  rows.insert(position, "{studies[study]},{20 + rng.below(25)},{day},{percent}")

  after = fits_of(rows) catch e {
    expect is_day_zero and "{e}".starts_with("oven.csv:{position + 2}: ")
    return
  }

  expect not is_day_zero
  for index, fit in after { expect (fit != before[index]) == (index == study) }
}

type Degrees = Int where 0 <= it <= 30

// Other tests take a product's temperatures from the catalog, and so can't see a slip here.
test "each product has its own temperatures, and each quality its own life" (
  products: [(Degrees, Degrees, Degrees); 2],
) {
  var listed = List<Text>(), limits = List<Text>(), oven = List<Text>()
  for p, (storage, below, above) in products {
    listed.push("{storage + 1 + above},p{p},{storage - 1 - below},{storage}")
    for q in 0..2 {
      // The quality reaches its limit after this many days at the storage temperature.
      (limit, life) = (90 - 10 * q - p, 400 + 100 * q + 10 * p)
      limits.push("p{p},q{q},{limit}")
      oven.push("p{p},q{q},{storage},{life},{limit}")
      oven.push("p{p},q{q},{storage + 10},{life / 2},{limit}")
    }
  }

  reordered = files.products(listed, headings: "melt_c,product,freeze_c,storage_c")
  found = parse(reordered, files.limits(limits), files.oven(oven)).products
  expect found.keys() == ["p0", "p1"]
  for p, (storage, below, above) in products {
    product = found.value_at(p)
    expect product.storage == 1000 * storage
    expect product.freezes_at == 1000 * (storage - 1 - below)
    expect product.melts_at == 1000 * (storage + 1 + above)
    expect product.qualities.map(quality => quality.name) == ["q0", "q1"]
    for q, quality in product.qualities {
      expect quality.fit.life_days.is_near(F64(400 + 100 * q + 10 * p), 0.01)
    }
  }
}

// Gives the cream these extra columns and cells, and returns its label or the error.
fn label_from(columns: Str, cells: Str) -> Text {
  found = parse(
    files.products(["cream,25,0,50,{cells}"], headings: "{files.product_headings},{columns}"),
    files.limits(["cream,scent,80"]),
    files.oven(["cream,scent,35,60,95", "cream,scent,45,60,88"]),
  ) catch e {
    return "{e}"
  }

  match (found.has_label_column, found.products.value_at(0).label_days) {
    (false, none) => "no column"
    (false, some(_)) => panic("a label needs its column")
    (true, none) => "no label"
    (true, some(days)) => "{days} days"
  }
}

test "a label is a whole number of days from 1 to 36500, or is left empty" {
  days = each(1, 730, 36_500)
  expect label_from("label_days", "{days}") == "{days} days"
  expect label_from("note, Label_Days ,note", "1, {days} ,2") == "{days} days"
  expect label_from("label_days", each("", "  ", "\t\u{a0}")) == "no label"
  expect label_from("note", "730") == "no column"
}

test "any other label is refused by its line, and so is a second column of them" {
  cell = each("0", "-1", "36501", "730.5", "730.0", "1e3", "2 years", "NaN", "99999999999999999999")
  expect label_from("label_days", cell)
    == "products.csv:2: label_days must be a whole number from 1 to 36500, or empty"
  expect label_from("label_days,LABEL_DAYS", each("730,730", ","))
    == "products.csv:1: two columns have the same name"
}

const heading_marks: [Str; 14] = [
  " ",
  "\t",
  "\u{a0}",
  "\u{2003}",
  "\u{202f}",
  "\u{3000}",
  "\u{200b}",
  "\u{feff}",
  "_",
  "-",
  "(",
  ".",
  "é",
  "²",
]

// Writes each of the letters in either case, with other characters among them.
fn random_heading(edit rng: random.Rng, letters: Str) -> Text {
  var heading = ""
  for letter in letters.chars {
    while rng.below(4) == 0 { heading.add(pick(edit rng, heading_marks)) }
    heading.add(pick(edit rng, ["{letter}", "{letter}".upper_ascii()]))
  }

  while rng.below(2) == 0 { heading.add(pick(edit rng, heading_marks)) }
  heading
}

test "only a heading's letters and digits decide whether it's the label's" (seed: u64) {
  var rng = random.new(seed)
  (label, again) = (random_heading(edit rng, "labeldays"), random_heading(edit rng, "labeldays"))
  letters = each("labeldays2", "0labeldays", "labelday", "labelleddays", "dayslabel", "")
  other = random_heading(edit rng, letters)
  expect label_from(label, "730") == "730 days"
  expect label_from(other, "20") == "no column"
  expect label_from("{other},{label},{other}", "20,730,20") == "730 days"
  expect label_from("{label},{again}", "730,730")
    == "products.csv:1: two columns have the same name"
}
