// Data from the last build that took any characters in a name, and held a late breakfast against
// supper.
import web

// Ann has a prototype named " ", and a village with an entry of it. Her loan there is two days into
// four weeks, with a cook who has 12 minutes for chai at breakfast and 60 at supper.
pub const saved: [(Str, [u8])] = embed "../before_wording/"
pub const prototype = "0664949b735fd8077db391608d622369"
pub const village = "0664949b7367a8c41c2abb43bb2d39b3"
pub const old_loan = "0664949d4d1560c73bae8e341eb67dfe"

pub fn check_page(api: web.Client, path: Url, as_it_was: Str) {
  if api.get(path).text() != as_it_was { panic("what was saved reads differently") }
}
