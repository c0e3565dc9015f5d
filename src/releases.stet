// The routes that release a draft, show released versions and record which one a side has read.
import error
import json { Json }
import server/http { Created, Reply, Request, Response, SignedIn }
import server/private_rows { Private }
import server/saved_state { Tx }
import server/verbs { Verbs }
import ./access { Side }
import ./compare/declarations { Declaration }
import ./compare/disguises { Disguise }
import ./listening { comparing }
import ./state { database, Declared, Release, Seat, State, Version }

const max_versions = 1_000

pub fn add_routes(edit router: http.Router<Text>) {
  router.with(comparing, group => group.write("POST /contracts/:id/versions", release))
  router.read("GET /contracts/:id/versions/:version", show_version)
  router.write("PUT /contracts/:id/last-read", mark_read)
}

pub data NewRelease is Json { revision: Int, declared: Declared }
data ReleasedReply is Json { version: Int }

fn release(caller: SignedIn<Text>, request: Request, id: Str, new: NewRelease) -> Response {
  // Searching the texts is slow, so it's done before the change, which other writers wait for.
  search = database.read(request, state => search_draft(state, caller, id, new.declared))
  database.write(request, caller, (state, tx) => {
    Created(ReleasedReply { version: store_release(edit state, tx, id, new, search) }).respond()
  })
}

// Which version and draft were searched, the first declaration that misquotes them, and the draft's
// first disguised word.
pub data DraftSearch { version: Int, revision: Int?, misquoted: Size?, disguise: Disguise? }

pub fn search_draft(
  state: State,
  caller: SignedIn<Text>,
  id: Str,
  declared: [Declaration],
) -> DraftSearch {
  claim if succeeds and access.side_for(state, caller, id).draft(state) is some(draft) {
    result.revision == draft.revision and result.disguise == disguises.first_in(draft.text)
  }

  side = access.side_for(state, caller, id)
  (latest, draft) = (side.latest(state), side.draft(state))
  misquoted =
    declarations.first_misquoted(declared, side.text_of(state, latest), draft?.text else "")
  disguise = disguises.first_in(draft?.text else "")
  DraftSearch { version: latest, revision: draft?.revision, misquoted, disguise }
}

// Returns the new version.
pub fn store_release(
  edit state: State,
  tx: Tx,
  id: Str,
  new: NewRelease,
  search: DraftSearch,
) -> Int {
  // Of all that its author kept private, a release holds only the draft that they approved.
  claim if succeeds {
    access.writer_for(old state, tx, id).draft(old state) is some(draft)
      and draft.revision == new.revision
      and state.releases.row((id, result)) == Private(id, Release {
        author: tx.user_id,
        text: draft.text,
        declared: new.declared,
        released_at: tx.now,
      })
  }

  // That very draft was searched, and has no disguised word.
  claim if succeeds { search.revision == new.revision and search.disguise is none }

  side = access.writer_for(state, tx, id)
  version = side.latest(state) + 1
  text = text_to_release(state, side, new.revision)
  if search.version != version - 1 or search.revision != new.revision {
    fail error.conflict("the contract changed during the release", code: "contract_changed")
  }

  if search.disguise is some(found) { fail listening.refusal_of(found) }
  if search.misquoted is some(at) {
    fail error.new(
      422,
      "declared[{at}] quotes wording that isn't in its version",
      code: "misquoted",
    )
  }

  released = Release { author: side.member(), text, declared: new.declared, released_at: tx.now }
  state.releases.insert((side.contract, version), Private(side.contract, released))
  set_last_read(edit state, side, version)
  version
}

// Returns the side's draft, or fails with the reason that it can't be released.
fn text_to_release(state: State, side: Side, revision: Int) -> Text {
  // Wording that was saved after the author approved the draft is never released.
  claim if succeeds {
    side.draft(state) is some(draft) and draft.revision == revision and result == draft.text
  }

  draft =
    side.draft(state) else fail error.conflict("there is no draft to release", code: "no_draft")
  latest = side.latest(state)
  if draft.revision != revision {
    fail error.conflict("the draft is now at revision {draft.revision}", code: "draft_changed")
  }

  if side.is_alone(state) {
    fail error.conflict("the other side has left", code: "other_side_left")
  }

  // Otherwise this would undo the other side's changes without its author knowing of them.
  if side.seat.last_read != latest {
    fail error.conflict("version {latest} has to be marked as read first", code: "unread_version")
  }

  if draft.text == side.text_of(state, latest) {
    fail error.conflict("the draft has no changes", code: "unchanged")
  }

  if latest >= max_versions {
    fail error.conflict("the contract has too many versions", code: "too_many_versions")
  }

  draft.text
}

pub data VersionReply is Json {
  version: Int,
  is_yours: Bool,
  released_at: Moment,
  text: Text,
  declared: List<Declaration>,
}

fn show_version(caller: SignedIn<Text>, request: Request, id: Str, version: Int) -> VersionReply {
  database.read(request, state => version_reply(state, caller, id, version))
}

pub fn version_reply(state: State, caller: SignedIn<Text>, id: Str, version: Int) -> VersionReply {
  side = access.side_for(state, caller, id)
  Release { author, text, declared, released_at } = error.found(side.release(state, version))
  VersionReply { version, is_yours: author == side.member(), released_at, text, declared }
}

// It names a version, so that one which arrives while the reader is listening stays unread.
data LastRead is Json { version: Version }

fn mark_read(caller: SignedIn<Text>, request: Request, id: Str, read: LastRead) -> Response {
  database.write(request, caller, (state, tx) => {
    http.json_of(200, LastRead { version: store_mark(edit state, tx, id, read.version) })
  })
}

// Returns where the mark now is.
pub fn store_mark(edit state: State, tx: Tx, id: Str, read: Version) -> Version {
  side = access.writer_for(state, tx, id)
  if read > side.latest(state) { fail error.not_found("there is no such version") }

  // A late or repeated request doesn't move the mark back.
  version = max(read, side.seat.last_read)
  set_last_read(edit state, side, version)
  version
}

fn set_last_read(edit state: State, side: Side, version: Version) {
  state.seats.put(side.key(), Private(side.member(), Seat { ..side.seat, last_read: version }))
}
