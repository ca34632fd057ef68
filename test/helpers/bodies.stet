// The bodies that the scripts send, and the parts of the server's replies that they read.
import json { Json }

pub const new_prototype =
  `{"name":"Jiko","design":{"wall_mm":30,"firebox_cm":16,"air_opening_cm2":100,"pot_gap_mm":20}}`

pub data NewLoan is Json { prototype: Text, household: Text, village: Text? = none, weeks: Int = 4 }
pub data NewEntry is Json { prototype: Text }

pub data Session is Json { token: Text }
pub data Made is Json { id: Text }
pub data Prototype is Json { id: Text, name: Text }
pub data Prototypes is Json { prototypes: List<Prototype> }
pub data Total { meals: Int, used: Int, rejected: Int, saved_g: Int }
pub data Loan is Json { id: Text, household: Text, is_out: Bool, days_played: Int, total: Total }
pub data Loans is Json { loans: List<Loan> }
pub data Week { entry: Text, total: Total }
pub data Diary is Json { weeks: List<Week> }
pub data Saving { percent_saved: Int }
pub data Entry is Json { name: Text, score: Int, households: List<Saving> }
