// Makes the text of each input file from its rows, so that tests needn't repeat the headings.

pub const product_headings = "product,storage_c,freeze_c,melt_c"
pub const manifest_headings = "lot,product,age_days,leg,start,end,logger,interval_min,worst_c"

fn with_headings(headings: Str, rows: [Text]) -> Text {
  "{headings}\n" + rows.map(row => "{row}\n").join("")
}

pub fn products(rows: [Text], headings: Str = product_headings) -> Text {
  with_headings(headings, rows)
}

// Each row ends with its cell of label_days.
pub fn labeled_products(rows: [Text]) -> Text { products(rows, "{product_headings},label_days") }

pub fn limits(rows: [Text]) -> Text { with_headings("product,quality,min_percent", rows) }

pub fn oven(rows: [Text]) -> Text {
  with_headings("product,quality,oven_c,day,percent_left", rows)
}

pub fn manifest(rows: [Text], headings: Str = manifest_headings) -> Text {
  with_headings(headings, rows)
}

pub fn log(rows: [Text]) -> Text { with_headings("time,temp_c", rows) }

// Puts the same first cells, such as a product and a quality, before each row.
pub fn rows_of(first_cells: Str, rows: [Text]) -> List<Text> {
  rows.map(row => "{first_cells},{row}")
}
