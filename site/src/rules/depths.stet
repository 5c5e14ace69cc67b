// The four levels of difficulty. Each has its own numbered series of reefs.

pub table Depth | title: Str   | columns: Int | rows: Int | coral: Int | fish_count: Size {
  pool          | "Tide pool"  | 7            | 6         | 11         | 2
  lagoon        | "Lagoon"     | 9            | 7         | 19         | 3
  channels      | "Channels"   | 10           | 8         | 27         | 4
  maze          | "Coral maze" | 11           | 9         | 34         | 5
}

pub const last_number = 9999

pub type ReefNumber = Int where 1 <= it <= last_number

// Names one puzzle, which is the same for everyone.
pub data Dive { depth: Depth = :pool, number: ReefNumber = 1 }

pub fn Dive.title(self) -> Text { "{@depth.title} {@number}" }

// A name such as "lagoon-7", for links and for saving.
pub fn Dive.code(self) -> Text { "{@depth.name}-{@number}" }

pub fn Dive.from_code(code: Str) -> Dive? {
  (name, some(digits)) = code.cut('-') else return none
  Dive { depth: try Depth.from_name(name), number: try ReefNumber.of(try digits.to_int()) }
}

// So a link opens the reef that it was made for, and no two reefs share a save.
pub proof fn code_reads_back(dive: Dive) { claim Dive.from_code(dive.code()) == dive }

test "a dive's code reads back" (dive: Dive) { expect Dive.from_code(dive.code()) == dive }

test "anything else isn't a dive's code" {
  expect Dive.from_code(each("", "pool", "pool-", "pool-0", "pool-10000", "sky-1")) is none
}
