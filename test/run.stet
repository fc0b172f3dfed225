// The largest roll, with a tenth of its cuts. slow/most_cuts.stet makes them all.
import ./support/largest

fn main() { largest.try_with_cuts(200) }
