// The kinds of pipe, and the three sizes that each comes in.
import ./length { Unit }

// A kind's title follows the name of a size, as in "22 mm copper".
pub table Kind | title: Str          | unit: Unit {
  copper       | "mm copper"         | :millimeters
  metric_steel | "threaded steel"    | :millimeters
  inch_steel   | "in threaded steel" | :inches
}

// This is a pipe's size. It's called a bore in the code, where a size is a number of items.
pub type Bore = small | medium | large

pub const largest_first: [Bore; 3] = [:large, :medium, :small]

// These are the pairs of sizes that a reducer can join.
pub table Reduction | larger: Bore | smaller: Bore {
  large_to_medium   | :large       | :medium
  large_to_small    | :large       | :small
  medium_to_small   | :medium      | :small
}

// Returns none if the sizes are the same.
pub fn Reduction.between(one: Bore, other: Bore) -> Reduction? {
  Reduction.all.first_where(
    sizes => (sizes.larger, sizes.smaller) == (one, other)
      or (sizes.larger, sizes.smaller) == (other, one)
  )
}

pub table Pipe         | kind: Kind    | bore: Bore | size_name: Str {
  copper_15            | :copper       | :small     | "15"
  copper_22            | :copper       | :medium    | "22"
  copper_28            | :copper       | :large     | "28"
  steel_dn15           | :metric_steel | :small     | "DN15"
  steel_dn20           | :metric_steel | :medium    | "DN20"
  steel_dn25           | :metric_steel | :large     | "DN25"
  steel_half           | :inch_steel   | :small     | "1/2"
  steel_three_quarters | :inch_steel   | :medium    | "3/4"
  steel_inch           | :inch_steel   | :large     | "1"
}

pub fn Kind.pipe(self, bore: Bore) -> Pipe {
  Pipe.all.first_where(pipe => pipe.kind == self and pipe.bore == bore)
    else panic("each kind comes in every size")
}

pub fn Kind.size_name(self, bore: Bore) -> Str { @pipe(bore).size_name }

pub fn Pipe.title(self) -> Text { "{@size_name} {@kind.title}" }
