// The inks that particles can carry. Ink rides along with its particle, and never affects its path.
import ./cell { Slot }

// There's no red or orange, since those are kept for damage.
pub table Ink | label: Str  | hex: u32 {
  plain       | "Plain gas" | 0x1a2240
  white       | "White"     | 0xf2f4ff
  lemon       | "Lemon"     | 0xf4ec6a
  lime        | "Lime"      | 0x9be83c
  green       | "Green"     | 0x1fb872
  cyan        | "Cyan"      | 0x30e0f0
  blue        | "Blue"      | 0x2f7dff
  violet      | "Violet"    | 0x9560ff
  pink        | "Pink"      | 0xff62d0
}

pub fn Ink.slot(self) -> Slot { cell.no_ink + u32(Int(self)) }
