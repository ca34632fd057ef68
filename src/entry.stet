// What a player hands in to a village's author.
import json { Json }
import ./stove { Design }
import ./village { HouseholdId }

pub data Saving { household: HouseholdId, percent_saved: Int }

// This is all that the author sees. It's a copy, so it outlasts the prototype and its loans.
pub data Entry { player: Text, name: Text, design: Design, score: Int, households: List<Saving> }
pub Entry is Json

// `turn` is an id. Those sort in the order of handing in, even if the clock was set back.
pub data HandedIn { entry: Entry, prototype: Text, turn: Text }

// Highest score first, and in a tie the one that was handed in earlier.
pub fn ranked(rows: [HandedIn]) -> List<Entry> {
  rows.sorted_by(row => (-row.entry.score, row.turn[..])).map(row => row.entry)
}
