// The largest roll, cut into the most pieces, which can take a minute. Run it in an empty folder,
// with the built server's path in PROGRAM, a free port in PORT and that port's address in URL.
import /test/support/largest

fn main() { largest.try_with_cuts(2_000) }
