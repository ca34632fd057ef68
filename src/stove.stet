// The four measurements that a designer chooses.
import json { Json }

pub type WallMm = Int where 2 <= it <= 120
pub type FireboxCm = Int where 8 <= it <= 40
pub type AirOpeningCm2 = Int where 10 <= it <= 500
pub type PotGapMm = Int where 3 <= it <= 100

// A round clay stove. `firebox_cm` is its width inside, and `pot_gap_mm` is the space between its
// rim and the pot, through which the hot gas leaves.
pub data Design {
  wall_mm: WallMm,
  firebox_cm: FireboxCm,
  air_opening_cm2: AirOpeningCm2,
  pot_gap_mm: PotGapMm,
}

pub Design is Json
