// The routes that open, list and leave contracts.
import error
import json { Json }
import server/http { Created, Reply, Request, Response, SignedIn }
import server/private_rows { Private }
import server/saved_state { Tx }
import server/verbs { Verbs }
import ./access { Side }
import ./state { database, Seat, State, Title }

pub fn add_routes(edit router: http.Router<Text>) {
  router.write("POST /contracts", open)
  router.read("GET /contracts", list)
  router.read("GET /contracts/:id", show)
  router.write("DELETE /contracts/:id", leave)
}

pub data ContractReply is Json {
  id: Text,
  title: Text,
  other_side: Text,
  other_side_left: Bool,
  latest: Int,
  last_read: Int,
}

fn describe(state: State, side: Side) -> ContractReply {
  ContractReply {
    id: side.contract,
    title: side.seat.title,
    other_side: side.seat.other_name,
    other_side_left: side.is_alone(state),
    latest: side.latest(state),
    last_read: side.seat.last_read,
  }
}

data NewContract is Json { title: Title, other_side: Text }

fn open(caller: SignedIn<Text>, request: Request, new: NewContract) -> Response {
  database.write(request, caller, (state, tx) => {
    // These are looked up in the change, or one who has just been removed could still get a seat.
    opener = error.found(tx.members.get(caller.id))
    other =
      error.check_field("other_side", tx.members.by_name(new.other_side), "isn't a member's name")
    error.check(other.id != opener.id, "the other side has to be someone else", code: "same_side")

    id = tx.new_id()
    Created(store_contract(edit state, tx, id, Opening {
      title: new.title,
      own_name: opener.name,
      other_id: other.id,
      other_name: other.name,
    })).respond()
  })
}

pub data Opening { title: Title, own_name: Text, other_id: Text, other_name: Text }

pub fn store_contract(edit state: State, tx: Tx, id: Str, opening: Opening) -> ContractReply {
  if not state.is_unused(id) { panic("a new id is in use") }

  Opening { title, own_name, other_id, other_name } = opening
  own = Seat { title, opened_by: tx.user_id, other_id, other_name }
  across = Seat { ..own, other_id: tx.user_id, other_name: own_name }
  state.seats.insert((tx.user_id, id), Private(tx.user_id, own))
  state.seats.insert((other_id, id), Private(other_id, across))
  describe(state, access.writer_for(state, tx, id))
}

pub type PageSize = Int where 1 <= it <= 200
pub data PageWanted is http.Query { from: Text = "", limit: PageSize = 50 }

pub data ContractsReply { contracts: List<ContractReply>, next: Text? }
ContractsReply is Json { writes_null = true }

fn list(caller: SignedIn<Text>, request: Request, wanted: PageWanted) -> ContractsReply {
  database.read(request, state => list_reply(state, caller, wanted))
}

pub fn list_reply(state: State, caller: SignedIn<Text>, wanted: PageWanted) -> ContractsReply {
  page = state.seats.all().under(caller.id).page(wanted.from, wanted.limit, ((_, id), _) => {
    describe(state, access.side_for(state, caller, id))
  })

  ContractsReply { contracts: page.items, next: page.next }
}

fn show(caller: SignedIn<Text>, request: Request, id: Str) -> ContractReply {
  database.read(request, state => contract_reply(state, caller, id))
}

pub fn contract_reply(state: State, caller: SignedIn<Text>, id: Str) -> ContractReply {
  describe(state, access.side_for(state, caller, id))
}

fn leave(caller: SignedIn<Text>, request: Request, id: Str) -> Response {
  database.write(request, caller, (state, tx) => {
    give_up_seat(edit state, tx, id)
    http.empty(204)
  })
}

pub fn give_up_seat(edit state: State, tx: Tx, id: Str) {
  side = access.writer_for(state, tx, id)
  state.leave(side.member(), side.contract)
}
