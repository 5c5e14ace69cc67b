// Audits all 39,996 reefs, in some 20 minutes: stet build slow/every_reef.stet && tmp/every_reef
import /site/src/rules/depths { Depth, last_number }
import /test/support/audit

table published(depth: Depth) -> u32 {
  :pool     => 2_531_756_034
  :lagoon   => 967_257_001
  :channels => 3_226_632_551
  :maze     => 760_883_268
}

fn main() -> u8 {
  var status: u8 = 0
  for depth in Depth.all {
    if not audit.passes(depth, last_number, published(depth)) { status = 1 }
  }

  status
}
