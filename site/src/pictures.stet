// The drawings that can be stamped into the gas. Each gives the ink at a point, where the middle of
// the box is (0, 0), x runs from -1.6 to 1.6, and y runs down from -1 to 1.
import shading { Vec2 }
import ./drawings/apple
import ./drawings/butterfly
import ./drawings/cat
import ./drawings/planet
import ./gas { Gas, differ_only_in_ink }
import ./ink { Ink }
import ./lattice
import ./plane

pub table Picture | label: Str {
  butterfly       | "Butterfly"
  apple           | "Apple"
  planet          | "Planet"
  cat             | "Cat"
  blank           | "Blank"
}

// A new box of gas, with this picture inked onto its particles.
pub fn Picture.stamped(self) -> Gas {
  claim differ_only_in_ink(result, Gas.new(u64(Int(self))))

  var box = Gas.new(u64(Int(self)))
  for site in 0..lattice.size {
    at = (plane.place_of(site) * 2 - plane.extent) / plane.extent.y
    box.tint(site, @ink_at(at).slot())
  }

  box
}

fn Picture.ink_at(self, at: Vec2) -> Ink {
  drawn = match self {
    :butterfly => butterfly.ink_at(at)
    :apple => apple.ink_at(at)
    :planet => planet.ink_at(at)
    :cat => cat.ink_at(at)
    :blank => none
  }

  drawn else :plain
}
