// Lays out the results.
import unicode
import ./catalog { Catalog }
import ./kinetics
import ./units { celsius }

// Life is rounded down, so that a report never promises more than there is.
fn whole_days(days: F64) -> Text { days.floor().to_fixed(0) }

pub fn fits(products: Catalog) -> Text {
  var rows: List<List<Text>> = [
    ["product", "quality", "storage °C", "life in days", "kJ/mol", "per 10 °C", "R²", "fit"],
  ]

  for _, product in products {
    for quality in product.qualities {
      fit = quality.fit
      storage = celsius(product.storage)
      rows.push([
        product.name,
        quality.name,
        "{storage}",
        whole_days(fit.life_days),
        fit.energy.to_fixed(1),
        "×{kinetics.acceleration(fit.energy, storage, storage + 10.0).to_fixed(2)}",
        fit.r_squared.to_fixed(3),
        if fit.is_weak { "weak" } else { "good" },
      ])
    }
  }

  unicode.format_table(rows, [:left, :left, :right, :right, :right, :right, :right])
}
