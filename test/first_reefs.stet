// Audits the first hundred reefs of each depth. slow/every_reef.stet does them all.
import /site/src/rules/depths { Depth }
import ./support/audit

table published(depth: Depth) -> u32 {
  :pool     => 1_212_533_128
  :lagoon   => 1_614_750_382
  :channels => 3_941_423_004
  :maze     => 2_305_337_632
}

fn main() -> u8 {
  var status: u8 = 0
  for depth in Depth.all {
    if not audit.passes(depth, 100, published(depth)) { status = 1 }
  }

  status
}
