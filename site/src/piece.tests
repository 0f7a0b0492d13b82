// CIE lightness, from 0 for black to 100 for white.
fn lightness(color: Str) -> F64 {
  luminance =
    0.2126 * channel(color[1..3]) + 0.7152 * channel(color[3..5]) + 0.0722 * channel(color[5..7])
  116.0 * luminance.cbrt() - 16.0
}

fn channel(hex: Str) -> F64 {
  level = F64(hex.parse_digits(16) else panic("not a color")) / 255.0
  ((level + 0.055) / 1.055).pow(2.4)
}

test "a material's darkness is that of the color it's drawn in" {
  material = Material.all[each(0..Material.all.size)]
  expect F64(material.darkness).is_near(100.0 - lightness(material.color), 1.5)
}
