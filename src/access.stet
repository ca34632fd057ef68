// Who may do what: a player may do anything with their own rows, and nothing with anyone else's,
// except to read a village, and the entries in one of their own.
// Other modules look inside rows only through these functions.
import error
import server/http
import server/private_rows { Private, Reader }
import server/saved_state { Tx }
import ./entry { HandedIn }
import ./loan { Loan }
import ./state { Prototype, State }
import ./village { Village }

// Who is asking. The field is private, so that handlers can't read a row themselves.
pub check Viewer { reader: Reader }

pub fn viewer_for(caller: http.SignedIn<Text>) -> Viewer {
  claim result.reader.owner == caller.id

  Viewer { reader: private_rows.read_as(caller.id) }
}

// Who a change is for, which a handler can't set.
pub fn writer_for(tx: Tx) -> Viewer {
  claim result.reader.owner == tx.user_id

  Viewer { reader: private_rows.read_as(tx.user_id) }
}

pub fn Viewer.player(self) -> Str { @reader.owner }

pub fn Viewer.key(self, id: Str) -> (Text, Text) { (@player(), id) }

// Returns none if the row is someone else's.
pub fn Viewer.open<T: Copy>(self, stored: Private<T>) -> T? {
  claim if result is not none { stored.owner == @reader.owner }

  stored.read(@reader)
}

// Someone else's prototype gets 404, as if it didn't exist.
pub fn prototype(state: State, viewer: Viewer, id: Str) -> Prototype {
  error.found(viewer.open(error.found(state.prototypes.get(viewer.key(id)))))
}

pub fn loan(state: State, viewer: Viewer, id: Str) -> Loan {
  error.found(viewer.open(error.found(state.loans.get(viewer.key(id)))))
}

// One of the viewer's loans in this village, if there are any.
pub fn loan_in(state: State, viewer: Viewer, village_id: Str) -> Loan? {
  keys = state.loans.all_with_key(it => it.village, viewer.key(village_id)).keys()
  for done, key in keys {
    invariant every earlier in keys[..done] {
      state.loans.row(earlier) is some(stored) and viewer.open(stored) is none
    }

    if viewer.open(state.loans.get(key) else panic("an index has only its table's keys"))
        is some(found) {
      return found
    }
  }

  none
}

pub fn change_loan(edit state: State, viewer: Viewer, id: Str, change: fn(edit Loan)) {
  var changed = loan(state, viewer, id)
  change(edit changed)
  state.loans.put(viewer.key(id), Private(viewer.player(), changed))
}

// The name of the player that a change is for.
pub fn name_of_writer(tx: Tx) -> Text { error.found(tx.members.get(tx.user_id)).name }

pub fn village(state: State, id: Str) -> Village { error.found(state.villages.get(id)) }

pub fn Viewer.is_author_of(self, village: Village) -> Bool { village.author_id == @player() }

// The entries in a village that the viewer may see: all of them for its author, or else their own.
pub fn entries(state: State, viewer: Viewer, village_id: Str) -> List<HandedIn> {
  keys: List<(Text, Text)> = if viewer.is_author_of(village(state, village_id)) {
    state.entries.keys_in(:under(village_id))
  } else {
    [(village_id, viewer.player())]
  }

  keys.filter_map(key => open_entry(state, viewer, key))
}

// This is the only way to a private row of someone else's.
pub fn open_entry(state: State, viewer: Viewer, key: (Text, Text)) -> HandedIn? {
  claim (result is not none)
    == (state.entries.row(key) is some(stored)
      and (stored.owner == viewer.reader.owner
        or state.villages.row(key.0)?.author_id == viewer.reader.owner))

  stored = try state.entries.get(key)
  if state.villages.get(key.0) is some(found) and viewer.is_author_of(found) {
    return stored.read(private_rows.read_as(stored.owner))
  }

  viewer.open(stored)
}
