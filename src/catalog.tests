// Adds rows to a valid catalog, and returns the error.
fn error_after(products: Str, limits: Str, oven: Str) -> Text {
  _ = parse(
    "product,storage_c,freeze_c,melt_c\ncream,25,0,50\n{products}",
    "product,quality,min_percent\ncream,scent,80\n{limits}",
    "product,quality,oven_c,day,percent_left\ncream,scent,35,60,95\ncream,scent,45,60,88\n{oven}",
  ) catch e {
    return "{e}"
  }

  ""
}

test "a valid catalog is read" { expect error_after("", "", "cream,scent,35,0,100") == "" }

test "mistakes in the products" {
  expect error_after("cream,20,0,40", "", "") == "products.csv:3: cream is listed twice"
  expect error_after("balm,20,0,40", "", "") == "products.csv:3: balm has no quality in limits.csv"
  expect error_after(each("balm,20,40,0", "balm,20,20,40", "balm,40,0,40"), "", "")
    == "products.csv:3: storage_c must be above freeze_c and below melt_c"
  expect error_after("balm,298,0,40", "", "")
    == "products.csv:3: storage_c must be a temperature from -100 to 150, such as 21.5"
}

test "mistakes in the limits" {
  expect error_after("", "balm,scent,80", "") == "limits.csv:3: balm isn't in products.csv"
  expect error_after("", "cream,scent,70", "") == "limits.csv:3: scent of cream is listed twice"
  expect error_after("", "cream,color,{each("0", "100", "NaN", "")}", "")
    == "limits.csv:3: min_percent must be a number above 0 and below 100"
  expect error_after("", "cream,color,90", "")
    == "oven.csv: color of cream needs results after day 0 from at least two oven temperatures"
}

test "mistakes in the oven results" {
  expect error_after("", "", "balm,scent,35,1,99") == "oven.csv:4: balm isn't in products.csv"
  expect error_after("", "", "cream,sent,35,1,99")
    == "oven.csv:4: sent of cream isn't in limits.csv"
  expect error_after("", "", "cream,scent,35,{each("-1", "1e999")},99")
    == "oven.csv:4: day must be a number from 0 up"
  expect error_after("", "", "cream,scent,35,1,0")
    == "oven.csv:4: percent_left must be a number above 0"
}
