import ./catalog { Quality }
import ./kinetics { Fit }
import ./manifest { Leg, Period }
import ./shelf_life { ShelfLife }

// A voyage with no gaps, of one lot with one quality.
fn voyage_of(days: [F64], detail: Detail) -> Voyage {
  fit = Fit { energy: 80.0, life_days: 400.0, r_squared: 1.0, hottest_oven: 45_000, grade: :good }
  qualities: List<Quality> = [Quality { name: "scent", fit, life: ShelfLife { days: 400.0 } }]
  cream = Product {
    name: "cream",
    storage: 25_000,
    freezes_at: 0,
    melts_at: 50_000,
    label_days: none,
    qualities,
  }

  leg = Leg { name: 0, period: Period { start: 0, end: 1 }, logger: none, worst: 0 }
  Voyage(
    [cream],
    days.map(_ => Passage { leg, gap_minutes: 0, charged: none, recorded_peak: none }),
    days,
    detail,
  )
}

test "a leg's days are shown as if they had been kept exactly" (thousandths: List<u16>) {
  odd = each(0.0, 0.25, 0.35, 0.049_999_999_999_999_996, 6553.44, 6553.5, 6553.56, 1e12)
  days = thousandths.map(n => F64(n) / 1000.0) + [odd]
  found = voyage_of(days, :each_leg)
  for leg, exact in days {
    expect found.leg_days(leg, 0).to_fixed(1) == exact.to_fixed(1)
  }
}

test "the total and the costliest leg are those of the exact days" (thousandths: List<u8>) {
  days = [0.0].list() + thousandths.map(n => F64(n % 8) / 1000.0)
  found = voyage_of(days, each(Detail.all))
  expect found.days_used == [days.sum()]
  expect Int(found.costliest_legs[0]) == days.find_max_by(cost => cost)
}
