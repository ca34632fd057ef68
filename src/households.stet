// The route that introduces the households. They're invented, so anyone may read it.
import json { Json }
import server/http { Anyone }
import server/verbs { Verbs }
import ./cast
import ./village { Household }

pub fn add_routes(edit router: http.Router<Text>) { router.read("GET /households", list) }

data HouseholdList is Json { households: List<Household> }

fn list(_: Anyone) -> HouseholdList { HouseholdList { households: cast.households() } }
