// Who may see what. Handlers look inside rows only through these functions.
import error
import server/http
import server/private_rows { Private, Reader }
import server/saved_state { Tx }
import ./state { Comment, Draft, Release, Seat, State }

// A member who has a seat in a contract. The readers are private, so that a handler can't turn one
// on another row.
pub check Side { pub readonly contract: Text, pub readonly seat: Seat, own: Reader, both: Reader }

pub fn side_for(state: State, caller: http.SignedIn<Text>, contract: Str) -> Side {
  claim if succeeds { state.seats.has((caller.id, contract)) }
  claim if succeeds {
    result.member() == caller.id and result.both.owner == contract
  }

  claim if succeeds { result.contract == contract }

  side_of(state, caller.id, contract)
}

// Inside a change, use this one, since the rules are about the user that the change is made for.
pub fn writer_for(state: State, tx: Tx, contract: Str) -> Side {
  claim if succeeds {
    result.member() == tx.user_id and result.contract == contract
  }

  side_of(state, tx.user_id, contract)
}

// A contract in which the member has no seat gets 404, as if it didn't exist.
fn side_of(state: State, member: Str, contract: Str) -> Side {
  claim succeeds == (state.seats.get((member, contract))?.owner == member)
  claim if succeeds { result.member() == member and result.contract == contract }
  claim if succeeds { result.both.owner == contract }

  own = private_rows.read_as(member)
  stored = error.found(state.seats.get((member, contract)))
  seat = error.found(stored.read(own))
  Side { contract, seat, own, both: private_rows.read_as(contract) }
}

pub fn Side.member(self) -> Str { @own.owner }

// The key of this side's own rows in the contract.
pub fn Side.key(self) -> (Text, Text) { (@member(), @contract) }

pub fn Side.comment_key(self, id: Str) -> (Text, Text, Text) { (@member(), @contract, id) }

pub fn Side.draft(self, state: State) -> Draft? {
  claim if result is not none {
    state.drafts.get(@key()) is some(stored) and stored.owner == @member()
  }

  (try state.drafts.get(@key())).read(@own)
}

pub fn Side.read_comment(self, stored: Private<Comment>) -> Comment? {
  claim (result is not none) == (stored.owner == @member())

  stored.read(@own)
}

// Whether the other side has left the contract.
pub fn Side.is_alone(self, state: State) -> Bool {
  not state.seats.has((@seat.other_id, @contract))
}

// The newest version, or 0 if nothing has been released.
pub fn Side.latest(self, state: State) -> Int { state.releases.count_under(@contract) }

pub fn Side.release(self, state: State, version: Int) -> Release? {
  claim if result is not none {
    state.releases.get((@contract, version))?.owner == @both.owner
  }

  (try state.releases.get((@contract, version))).read(@both)
}

// Version 0 is the empty text that every contract starts from.
pub fn Side.text_of(self, state: State, version: Int) -> Text {
  if version == 0 { "" } else { error.found(@release(state, version)).text }
}
