// The stored data, and the rules that it follows. Rows are kept in memory, and each change is
// synced to a log on disk before its response is sent.
import server/private_rows { Private }
import server/saved_state { Tx }
import server/store

const max_opened_contracts = 5_000

pub type Title = Text where not it.is_blank() and it.size <= 300, "must be 1 to 300 bytes of text"

// One member's place in a contract. Having a seat is what makes them one of its two sides.
pub data Seat { title: Title, opened_by: Text, other_id: Text, other_name: Text }

data SeatIndexes { opened_by: store.Index<Text> }

SeatIndexes is store.Indexes<(Text, Text), Private<Seat>> {
  fn add_keys(edit self, _key: (Text, Text), stored: Private<Seat>) {
    @opened_by.add(stored.read_for_index(@opened_by).opened_by)
  }
}

// Any module can find, count, save and remove a `Private` row, but can only look inside one through
// access.stet.
pub type State {
  // By member and contract.
  pub seats: store.Table<(Text, Text), Private<Seat>, store.InMemory, SeatIndexes> = store.Table(),
}

pub State is store.Tables

pub const database = saved_state.Database<State>.new()

// Deletes a removed member's rows. The library calls it as that member.
pub fn State.remove_member(edit self, edit tx: Tx, _member_id: Str) {
  State { seats: _ } = self  // A new table won't compile until it's listed here.
  _ = @seats.remove_range(:under(tx.user_id))
}

fn State.seats_opened_by(self, member: Str) -> Int { @seats.count_by(it => it.opened_by, member) }

pub State is saved_state.Stored {
  keeps_members = true

  // This runs after every change, whichever route made it. If a rule is broken, nothing is saved.
  fn rules(before: State, after: State, edit tx: Tx) {
    State { seats } = after  // A new table won't compile until it's listed here.

    seated_at_opening = seats.all_changes(before.seats, ((member, contract), old_seat, _) => {
      own_seat = (tx.user_id, contract)
      if old_seat is none {
        seats.has(own_seat) and not before.seats.has(own_seat)
      } else {
        member == tx.user_id
      }
    })

    tx.guard_rule(
      "seats are made at the opening, and then only their holders change them",
      seated_at_opening,
    )

    // A request may go over a quota, so each has a message, which the client gets with a 409.
    opened = after.seats_opened_by(tx.user_id)
    tx.guard_rule(
      "a member opens a limited number of contracts",
      opened <= 2 * max_opened_contracts or opened <= before.seats_opened_by(tx.user_id),
      message: "You have opened too many contracts.",
    )
  }
}
