// Who may see what. Handlers look inside rows only through these functions.
import error
import server/http
import server/private_rows { Private, Reader }
import ./state { Seat, State }

// A member who has a seat in a contract. The reader is private, so that a handler can't turn it on
// another row.
pub check Side {
  pub readonly member: Text,
  pub readonly contract: Text,
  pub readonly seat: Seat,
  own: Reader,
}

// A contract in which the caller has no seat gets 404, as if it didn't exist.
pub fn side_for(state: State, caller: http.SignedIn<Text>, contract: Str) -> Side {
  claim if succeeds { state.seats.has((caller.id, contract)) }
  claim if succeeds { result.member == caller.id and result.own.owner == caller.id }

  own = private_rows.read_as(caller.id)
  stored = error.found(state.seats.get((caller.id, contract)))
  Side { member: caller.id, contract, seat: error.found(stored.read(own)), own }
}

// The key of this side's own rows in the contract.
pub fn Side.key(self) -> (Text, Text) { (@member, @contract) }
