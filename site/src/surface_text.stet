// The two facts that name a surface, as the page writes them.
import ../../share/surface { Surface }

// Writes a negative number with a real minus sign.
pub fn signed(number: Int) -> Text {
  if number < 0 { "−{-number}" } else { "{number}" }
}

pub fn sidedness(is_one_sided: Bool) -> Text {
  if is_one_sided { "One-sided" } else { "Two-sided" }
}

pub fn describe(surface: Surface) -> Text {
  "{sidedness(surface.is_one_sided)}, χ = {signed(surface.euler)}"
}

expect describe(Surface { euler: -1, is_one_sided: true }) == "One-sided, χ = −1"
