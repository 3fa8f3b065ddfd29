import browser
import ../rules/contact { Kind }
import ../rules/scent
import ../rules/syrup { Syrup, sips_per_spoon }
import ./brush { Pen, glow, oval, ring }

// Syrup is green with anise, and turns violet as it takes on the queen's scent.
pub fn paint_syrup(pen: Pen, spoonful: Syrup) {
  radius = Kind.syrup.radius * (0.55 + 0.55 * F64(spoonful.sips) / F64(sips_per_spoon))
  hue = 162.0 + 105.0 * min(1.3 * scent.share(spoonful.scent.royal), 1.0)
  glow(pen, spoonful.at, radius, "hsl({hue} 85% 80%)", "hsl({hue} 65% 52%)")
  ring(pen, spoonful.at, radius, 2.0, "#12866a")
  oval(
    pen,
    spoonful.at.x - 0.3 * radius,
    spoonful.at.y - 0.45 * radius,
    0.3 * radius,
    0.16 * radius,
    "#ffffffd0",
  )
}
