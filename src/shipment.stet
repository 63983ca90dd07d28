// Groups the work by logger, so that each log is read once and can then be dropped. Lots of one
// product that travel together share their measurements.
import ./assessment { Assessment, Policy }
import ./catalog { Catalog, Product }
import ./manifest { Leg, Lot }
import ./passage { Passage }
import ./readings { Readings }

data Crossing { product: Text, leg: Leg }

// All that has to be measured from one log. The legs that had no logger make a job too.
pub type Job { pub readonly logger: Text?, crossings: Set<Crossing> }
pub type Measurements { passages: List<(Crossing, Passage)> }

pub fn jobs(lots: [Lot]) -> List<Job> {
  var by_logger = Map<Text?, Set<Crossing>>()
  for lot in lots {
    for leg in lot.journey.legs {
      by_logger.get_or_insert(leg.logger?.name, Set()).add(Crossing { product: lot.product, leg })
    }
  }

  by_logger.map((logger, crossings) => Job { logger, crossings })
}

pub fn Job.measure(self, products: Catalog, log: Readings) -> Measurements {
  Measurements {
    passages: @crossings.map(crossing => {
      (crossing, passage.measure(find(products, crossing.product), crossing.leg, log))
    }),
  }
}

// `measured` has the result of each of the lots' jobs.
pub fn assess_all(
  lots: [Lot],
  products: Catalog,
  measured: [Measurements],
  policy: Policy,
) -> List<Assessment> {
  by_crossing = Map.of_pairs(measured.flat_map(each => each.passages))
  lots.map(lot => {
    passages = lot.journey.legs.map(leg => {
      by_crossing.get(Crossing { product: lot.product, leg }) else panic("each leg was in a job")
    })

    assessment.assess(lot.name, find(products, lot.product), lot.age_days, passages, policy)
  })
}

fn find(products: Catalog, name: Str) -> read Product {
  products.get(name) else panic("the manifest names only known products")
}
