// The kinds of glass that the shop sells, and what they cost.
import json { Json }
import ./opening { Dimensions }

pub table Glass | is_safety: Bool | cents_per_m2: Int {
  annealed      | false           | 6_000
  laminated     | true            | 14_000
  tempered      | true            | 12_000
}

pub Glass is Json

pub type Money = Decimal(2)

const mm2_per_m2 = 1_000_000

// A pane is priced by its area, rounded up to a whole cent.
pub fn Glass.price(self, size: Dimensions) -> Money {
  spec exact = size.width_mm * size.height_mm * @cents_per_m2
  claim exact <= result.units * 1_000_000 < exact + 1_000_000
  claim result > 0

  Money.units((size.area_mm2() * @cents_per_m2).ceil_div(mm2_per_m2))
}
