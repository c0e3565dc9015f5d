// The route that answers a release, by saving a draft in which some of its changes are undone.
import error
import format
import json { Json }
import server/http { Request, Response, SignedIn }
import server/private_rows { Private }
import server/saved_state { Tx }
import server/verbs { Verbs }
import ./access { Side }
import ./compare/changes { Change }
import ./compare/disguises
import ./compare/rejections { NoSuchChange, Rejection }
import ./drafts
import ./listening { Preview, Wanted, comparing }
import ./state { ContractText, Draft, State, Version, database }

pub fn add_routes(edit router: http.Router<Text>) {
  router.with(comparing, group => group.write("POST /contracts/:id/draft/answer", answer))
}

// `revision` is that of the draft which the answer may replace.
pub data NewAnswer is Json {
  from: Version,
  to: Version,
  reject: List<Rejection>,
  reject_undeclared: Bool = false,
  revision: Int? = none,
}

pub data AnswerReply is Json { revision: Int, preview: format.Flat<Preview>, warnings: List<Text> }

fn answer(caller: SignedIn<Text>, request: Request, id: Str, new: NewAnswer) -> Response {
  // Comparing is slow, so it's done before the change, which other writers wait for.
  prepared = database.read(request, state => prepare(state, caller, id, new))
  database.write(request, caller, (state, tx) => {
    http.json_of(200, store_answer(edit state, tx, id, new, prepared))
  })
}

pub data Answer { text: ContractText, preview: Preview, warnings: List<Text> }

// A refusal waits for the change, whose own refusals come first.
pub type Prepared = ready(Answer) | refused(error.Error)

// It reads only releases, which never change, so the result holds while `to` is the latest.
pub fn prepare(state: State, caller: SignedIn<Text>, id: Str, new: NewAnswer) -> Prepared {
  heard = listening.compare_versions(state, caller, id, Wanted { from: new.from, to: new.to })
  side = access.side_for(state, caller, id)
  (earlier, released) = (side.text_of(state, new.from), side.text_of(state, new.to))
  text = text_for(earlier, released, heard.account.changes, new) catch refusal {
    return :refused(refusal)
  }

  :ready(Answer {
    text,
    preview: listening.preview_of(new.to, released, text, none),
    warnings: rejections.warnings(earlier, released, text),
  })
}

fn text_for(earlier: Str, released: Str, heard: [Change], new: NewAnswer) -> ContractText {
  undone = rejections.text_without(
    earlier, released, heard, new.reject, new.reject_undeclared,
  ) catch NoSuchChange { at } {
    fail error.new(422, "reject[{at}] names no change in the account", code: "no_such_change")
  }

  text = ContractText.of(undone) else fail error.new(
    422,
    "the answer would be over 500,000 bytes or 20,000 lines",
    code: "too_large",
  )
  if disguises.first_in(text) is some(found) { fail listening.refusal_of(found) }
  text
}

pub fn store_answer(
  edit state: State,
  tx: Tx,
  id: Str,
  new: NewAnswer,
  prepared: Prepared,
) -> AnswerReply {
  // The draft that's replaced was named by its revision, or is the text of one of the releases.
  claim if succeeds and access.writer_for(old state, tx, id).draft(old state) is some(draft) {
    new.revision == draft.revision or any version: Int {
      access.writer_for(old state, tx, id).release(old state, version)?.text == draft.text
    }
  }

  // What's saved is the answer that was prepared, to the version that's still the latest.
  claim if succeeds {
    prepared is :ready(it)
      and new.to == (old state).releases.count_under(id)
      and state.drafts.row((tx.user_id, id))
        == Private(tx.user_id, Draft { revision: result.revision, text: it.text })
  }

  claim if fails { identical(state, old state) }
  claim identical(state, State { ..old state, drafts: state.drafts })

  side = access.writer_for(state, tx, id)
  if new.to != side.latest(state) {
    fail error.conflict("version {side.latest(state)} is now the latest", code: "not_latest")
  }

  check_replaceable(state, side, new.revision)
  match prepared {
    :refused(refusal) => fail refusal
    :ready(it) => AnswerReply {
      revision: drafts.store_draft(edit state, tx, id, it.text),
      preview: format.Flat(it.preview),
      warnings: it.warnings,
    }
  }
}

fn check_replaceable(state: State, side: Side, revision: Int?) {
  draft = side.draft(state)
  if revision is not none {
    if revision == draft?.revision { return }
    fail error.conflict("that isn't the draft's revision", code: "draft_changed")
  }

  if draft is some(it) and not is_released(state, side, it.text) {
    fail error.conflict(
      "the draft has unreleased wording, so give its revision, which is {it.revision}",
      code: "draft_in_use",
    )
  }
}

fn is_released(state: State, side: Side, text: Str) -> Bool {
  claim if result {
    any version: Int {
      side.release(state, version) is some(release) and release.text == text
    }
  }

  for version in reverse 1..side.latest(state) + 1 {
    if side.release(state, version) is some(release) and release.text == text { return true }
  }

  false
}
