import ./point { Point }
import ./scent { Scent }

pub const sips_per_spoon = 12

pub data Syrup { at: Point, sips: Int = sips_per_spoon, scent: Scent = scent.of_syrup }
