import ./cavity { Cavity }
import ./contact { Kind }
import ./point { Point, polar }
import ./scent { Scent }

pub const sips_per_spoon = 12

pub data Syrup { at: Point, sips: Int = sips_per_spoon, scent: Scent = scent.of_syrup }

// Syrup under the cage runs out to its rim, where the bees can reach it. It heads for the middle of
// the piece of comb, and so never runs off the edge.
pub fn Syrup.seep_from(edit self, cage: Point, space: Cavity) {
  if @at.is_within(Kind.caged_queen.radius + 8.0, cage) {
    @at += polar(cage.angle_to(space.sites[space.nearest_site(cage)]), 4.0)
  }
}
