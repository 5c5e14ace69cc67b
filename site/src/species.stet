import ./rules/gardens { Fish }

// Each has its own initial, so that the clues can be read without telling the colors apart.
pub table Species | title: Str  | color: Literal | fin_color: Literal | garden_color: Literal {
  lemon           | "Lemon"     | "#ffe14d"      | "#f2b01e"          | "#d2b414"
  sapphire        | "Sapphire"  | "#7aa7ff"      | "#4a6cf0"          | "#5073e6"
  garibaldi       | "Garibaldi" | "#ff8a3d"      | "#e8591c"          | "#f05a0a"
  humbug          | "Humbug"    | "#f4f7f5"      | "#a9bcc6"          | "#b4c3c8"
  talbot          | "Talbot"    | "#ff8ad8"      | "#d455c0"          | "#dc50aa"
}

pub fn species_of(fish: Fish) -> Species { Species.all[fish] }
pub fn name_of(fish: Fish) -> Text { species_of(fish).title }
pub fn initial_of(fish: Fish) -> Text { species_of(fish).title.first_bytes(1) }
pub fn color_of(fish: Fish) -> Literal { species_of(fish).color }
