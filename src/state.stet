// The stored data, and the rules that it follows. Rows are kept in memory, and each change is
// synced to a log on disk before its response is sent.
import server/private_rows { Private }
import server/saved_state { Tx }
import server/store
import ./compare/declarations { Declaration, max_declared, max_declared_bytes }

const max_opened_contracts = 5_000
const max_comments = 10_000
const max_stored_bytes = 100_000_000
const declaration_overhead = 100  // The bytes that one takes, beyond what it quotes.

pub type Title = Text where not it.is_blank() and it.size <= 300, "must be 1 to 300 bytes of text"
pub type CommentText = Text where 1 <= it.size <= 8_000, "must be 1 to 8,000 bytes"

pub type ContractText = Text
  where it.size <= 500_000 and it.count("\n") < 20_000,
    "must be at most 500,000 bytes and 20,000 lines"

// Releases are numbered from 1, and 0 stands for the time before the first.
pub type Version = Int where it >= 0

// One member's place in a contract. Having a seat is what makes them one of its two sides.
pub data Seat {
  title: Title,
  opened_by: Text,
  other_id: Text,
  other_name: Text,
  last_read: Version = 0,
}

// Each save has the next revision, so that a release can name the very wording that was approved.
pub data Draft { revision: Int, text: ContractText }

pub data Comment { text: CommentText, written_at: Moment }

pub type Declared = List<Declaration>
  where it.size <= max_declared and it.sum(each_one => each_one.size()) <= max_declared_bytes,
    "must be at most 500 changes, which quote at most 500,000 bytes"

pub data Release { author: Text, text: ContractText, declared: Declared, released_at: Moment }

data SeatIndexes { contract: store.Index<Text>, opened_by: store.Index<Text> }

SeatIndexes is store.Indexes<(Text, Text), Private<Seat>> {
  fn add_keys(edit self, key: (Text, Text), stored: Private<Seat>) {
    @contract.add(key.1)
    @opened_by.add(stored.read_for_index(@opened_by).opened_by)
  }
}

data DraftIndexes { bytes: store.Index<Text> }

DraftIndexes is store.Indexes<(Text, Text), Private<Draft>> {
  fn add_keys(edit self, _key: (Text, Text), stored: Private<Draft>) {
    @bytes.add_amount(stored.owner, stored.read_for_index(@bytes).text.size)
  }
}

data ReleaseIndexes { bytes: store.Index<Text> }

ReleaseIndexes is store.Indexes<(Text, Int), Private<Release>> {
  fn add_keys(edit self, _key: (Text, Int), stored: Private<Release>) {
    release = stored.read_for_index(@bytes)
    @bytes.add_amount(
      release.author,
      release.text.size + release.declared.sum(it => it.size() + declaration_overhead),
    )
  }
}

// Any module can find, count, save and remove a `Private` row, but can only look inside one through
// access.stet.
pub type State {
  // By member and contract.
  pub seats: store.Table<(Text, Text), Private<Seat>, store.InMemory, SeatIndexes> = store.Table(),
  pub drafts: store.Table<(Text, Text), Private<Draft>, store.InMemory, DraftIndexes> =
    store.Table(),

  // By member, contract and id. They're kept apart from the draft, so a release can't carry one.
  pub comments: store.Table<(Text, Text, Text), Private<Comment>> = store.Table(),

  // By contract and version. A release's owner is its contract, so both sides can read it.
  pub releases: store.Table<(Text, Int), Private<Release>, store.InMemory, ReleaseIndexes> =
    store.Table(),
}

pub State is store.Tables

pub const database = saved_state.Database<State>.new()

// Deletes what the member kept in a contract. Its releases stay for as long as either side does.
pub fn State.leave(edit self, member: Str, contract: Str) {
  // A new table won't compile until it's listed here.
  State { seats: _, drafts: _, comments: _, releases: _ } = self

  key = (copy member, copy contract)
  @seats.remove(key)
  @drafts.remove(key)
  _ = @comments.remove_range(:under(key))
  if @is_deserted(contract) { _ = @releases.remove_range(:under(contract)) }
}

// The library calls this as the member who was removed.
pub fn State.remove_member(edit self, edit tx: Tx, _member_id: Str) {
  for (_, contract) in @seats.all().under(tx.user_id).keys() { @leave(tx.user_id, contract) }
}

fn State.sides_in(self, contract: Str) -> Int { @seats.count_by(it => it.contract, contract) }

fn State.is_deserted(self, contract: Str) -> Bool { @sides_in(contract) == 0 }

// Whether a new contract can have this id, without its sides getting into someone else's.
pub fn State.is_unused(self, contract: Str) -> Bool {
  @is_deserted(contract) and @releases.count_under(contract) == 0
}

fn State.bytes_stored_by(self, member: Str) -> Int {
  @drafts.sum_by(it => it.bytes, member) + @releases.sum_by(it => it.bytes, member)
}

fn State.seats_opened_by(self, member: Str) -> Int { @seats.count_by(it => it.opened_by, member) }

pub State is saved_state.Stored {
  keeps_members = true

  // This runs after every change, whichever route made it. If a rule is broken, nothing is saved.
  fn rules(before: State, after: State, edit tx: Tx) {
    // A new table won't compile until it's listed here.
    State { seats, drafts, comments, releases } = after

    seated_at_opening = seats.all_changes(before.seats, ((member, contract), old_seat, _) => {
      if old_seat is none {
        before.is_unused(contract) and seats.has((tx.user_id, contract))
      } else {
        member == tx.user_id
      }
    })

    kept_seats = tx.keeps_rule(
      "seats are made at the opening, and then only their holders change them",
      seated_at_opening,
    )
    proved require kept_seats

    two_sides = seats.all_changes(before.seats, ((_, contract), old_seat, _) => {
      old_seat is not none or after.sides_in(contract) <= 2
    })

    kept_two_sides = tx.keeps_rule("a contract has at most two sides", two_sides)
    proved require kept_two_sides

    // A row's owner decides who can read it.
    own_drafts = drafts.all_changes(before.drafts, ((member, _), _, draft) => {
      member == tx.user_id and (draft?.owner else member) == member
    })

    own_comments = comments.all_changes(before.comments, ((member, _, _), _, comment) => {
      member == tx.user_id and (comment?.owner else member) == member
    })

    kept_private = tx.keeps_rule(
      "drafts and comments belong to whoever writes them",
      own_drafts and own_comments,
    )
    proved require kept_private

    // So that saving one can't copy it, or any sign of it, to where the other side can read.
    saves_nothing_private = drafts.all_changes(before.drafts, (_, _, draft) => draft is none)
      and comments.all_changes(before.comments, (_, _, comment) => comment is none)
    shares_nothing = seats.all_changes(before.seats, (_, _, _) => false)
      and releases.all_changes(before.releases, (_, _, _) => false)
    kept_apart = tx.keeps_rule(
      "saving a draft or a comment changes no seat or release",
      saves_nothing_private or shares_nothing,
    )
    proved require kept_apart

    releases_stay = releases.all_changes(before.releases, ((contract, _), old_release, release) => {
      match (old_release, release) {
        (none, some(added)) => added.owner == contract and before.seats.has((tx.user_id, contract))
        (some(_), none) => after.is_deserted(contract)
        else => false
      }
    })

    kept_releases =
      tx.keeps_rule("only a side can release, and a release never changes", releases_stay)
    proved require kept_releases

    // A request may go over a quota, so each has a message, which the client gets with a 409.
    opened = after.seats_opened_by(tx.user_id)
    tx.guard_rule(
      "a member opens a limited number of contracts",
      opened <= 2 * max_opened_contracts or opened <= before.seats_opened_by(tx.user_id),
      message: "You have opened too many contracts.",
    )

    tx.guard_rule(
      "a member has a limited number of comments",
      comments.count_under(tx.user_id) <= max_comments,
      message: "You have too many comments.",
    )

    tx.guard_rule(
      "a member stores a limited amount of text",
      after.bytes_stored_by(tx.user_id) <= max_stored_bytes,
      message: "You have stored too much text.",
    )
  }
}
