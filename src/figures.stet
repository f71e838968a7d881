// A block's target and tolerance, and the band of totals that they allow at a given demand.
import bytes { Bytes }
import ./values { Amount, Megawatts, format }

pub type Percent = Decimal(3)

// A part of a profile's demand.
pub type Share = Percent where 0 <= it <= 100

// A target or a tolerance.
pub type Figure = megawatts(Amount) | share(Share)

// As the protocol writes it, such as 12.5 or 2.5%.
pub fn Figure.words(self) -> Text {
  match self {
    :megawatts(amount) => format(amount)
    :share(percent) => "{percent.text().without_trailing_zeros()}%"
  }
}

pub data Figures { target: Figure, tolerance: Figure }

pub Figures is Bytes {
  version = 2

  fn upgrade(take old: FiguresV1) -> Figures {
    Figures { target: :megawatts(old.target), tolerance: :megawatts(old.tolerance) }
  }
}

// As they were saved before there were shares.
data FiguresV1 { target: Amount, tolerance: Amount }

pub FiguresV1 is Bytes

pub fn Figures.has_share(self) -> Bool { @target is :share(_) or @tolerance is :share(_) }

// ## The rule, as README.md gives it
// These count in hundred-thousandths of a kilowatt, in which every share is exact. They share no
// code with the functions that they judge. `demand` and `total` are in kilowatts.

spec fn exactly(figure: Figure, demand: Int) -> Int {
  match figure {
    :megawatts(amount) => amount.units * 100_000
    :share(percent) => if demand < 0 { 0 } else { percent.units * demand }
  }
}

pub spec fn allows(figures: Figures, demand: Int, total: Int) -> Bool {
  -exactly(figures.tolerance, demand)
    <= total * 100_000 - exactly(figures.target, demand)
    <= exactly(figures.tolerance, demand)
}

// Whether `low` is the exact difference rounded up, and `high` is the exact sum rounded down.
pub spec fn is_band(figures: Figures, demand: Int, low: Int, high: Int) -> Bool {
  target = exactly(figures.target, demand)
  tolerance = exactly(figures.tolerance, demand)
  (low - 1) * 100_000 < target - tolerance <= low * 100_000
    and high * 100_000 <= target + tolerance < (high + 1) * 100_000
}

// ## The code

// The sum of up to 20,000 loads. Two shares of it can be added without overflow.
pub type Demand = Megawatts where -20_000_000_000 <= it <= 20_000_000_000

// A share is in thousandths of a percent, so any share of a kilowatt is a whole number of these.
const parts_per_kilowatt = 100_000

fn Figure.parts(self, demand: Demand) -> Int {
  match self {
    :megawatts(amount) => amount.units * parts_per_kilowatt
    :share(percent) => percent.units * max(demand.units, 0)
  }
}

// Returns the lowest and the highest total that fit. If none does, the first is above the second.
pub fn Figures.band(self, demand: Demand) -> (Megawatts, Megawatts) {
  claim is_band(self, demand.units, result.0.units, result.1.units)

  // The rounding lets in no total that the exact figures rule out, and shuts out none that fits.
  claim every total: Megawatts {
    (result.0 <= total <= result.1) == allows(self, demand.units, total.units)
  }

  target = @target.parts(demand)
  tolerance = @tolerance.parts(demand)
  low = (target - tolerance).ceil_div(parts_per_kilowatt)
  high = (target + tolerance).floor_div(parts_per_kilowatt)
  (Megawatts.units(low), Megawatts.units(high))
}
