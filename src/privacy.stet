// Proves that no reply depends on another member's drafts or comments. Nothing calls this code. A
// new route needs a function here.
import error
import server/http { SignedIn }
import server/private_rows { Private }
import server/saved_state { Tx }
import ./answers { NewAnswer, Prepared }
import ./compare/declarations { Declaration }
import ./contracts { Opening, PageWanted }
import ./drafts
import ./listening { Wanted }
import ./releases { NewRelease, DraftSearch }
import ./state { Comment, CommentText, ContractText, Declared, Draft, State, Version }

// A draft or a comment that its author saves or replaces. None deletes it.
pub data Secret { author: Text, contract: Text, row: SecretRow }
pub type SecretRow = draft(Private<Draft>?) | comment(Text, Private<Comment>?)

fn with_secret(state: State, secret: Secret) -> State {
  var changed = copy state
  Secret { author, contract, row } = secret
  match row {
    :draft(some(draft)) => changed.drafts.put((author, contract), draft)
    :draft(none) => changed.drafts.remove((author, contract))
    :comment(id, some(comment)) => changed.comments.put((author, contract, id), comment)
    :comment(id, none) => changed.comments.remove((author, contract, id))
  }

  changed
}

type Outcome<T> = replied(T) | refused(error.Error)

fn outcome<T>(reply: fn() -> T fails error.Error) -> Outcome<T> {
  :replied(reply() catch refusal { return :refused(refusal) })
}

// Whether the caller gets the same reply or refusal with the secret and without it.
inline fn read_hides<T>(
  state: State,
  secret: Secret,
  caller: SignedIn<Text>,
  reply: fn(State) -> T fails error.Error,
) -> ProofOnly<Bool> fails nothing {
  if caller.id == secret.author { return proof_only(true) }

  changed = with_secret(state, secret)
  (before, after) = (outcome(() => reply(state)), outcome(() => reply(changed)))
  proof_only(identical(before, after))
}

pub fn hidden_from_list(
  state: State,
  secret: Secret,
  caller: SignedIn<Text>,
  wanted: PageWanted,
) -> ProofOnly<Bool> {
  claim result

  read_hides(state, secret, caller, it => contracts.list_reply(it, caller, wanted))
}

pub fn hidden_from_contract(
  state: State,
  secret: Secret,
  caller: SignedIn<Text>,
  id: Str,
) -> ProofOnly<Bool> {
  claim result

  read_hides(state, secret, caller, it => contracts.contract_reply(it, caller, id))
}

pub fn hidden_from_draft(
  state: State,
  secret: Secret,
  caller: SignedIn<Text>,
  id: Str,
) -> ProofOnly<Bool> {
  claim result

  read_hides(state, secret, caller, it => drafts.draft_reply(it, caller, id))
}

// A proof can't tell that a page has the same rows once its table has changed, so this covers only
// drafts. `comments_reply` claims that it lists nobody else's comment.
pub fn hidden_from_comments(
  state: State,
  secret: Secret,
  caller: SignedIn<Text>,
  id: Str,
  wanted: PageWanted,
) -> ProofOnly<Bool> {
  claim result

  if secret.row is :comment(_, _) { return proof_only(true) }
  read_hides(state, secret, caller, it => drafts.comments_reply(it, caller, id, wanted))
}

pub fn hidden_from_version(
  state: State,
  secret: Secret,
  caller: SignedIn<Text>,
  id: Str,
  version: Int,
) -> ProofOnly<Bool> {
  claim result

  read_hides(state, secret, caller, it => releases.version_reply(it, caller, id, version))
}

pub fn hidden_from_changes(
  state: State,
  secret: Secret,
  caller: SignedIn<Text>,
  id: Str,
  wanted: Wanted,
) -> ProofOnly<Bool> {
  claim result

  read_hides(state, secret, caller, it => listening.compare_versions(it, caller, id, wanted))
}

pub fn hidden_from_spoken_changes(
  state: State,
  secret: Secret,
  caller: SignedIn<Text>,
  id: Str,
  wanted: Wanted,
  clause: Text?,
) -> ProofOnly<Bool> {
  claim result

  read_hides(state, secret, caller, it => listening.spoken_script(it, caller, id, wanted, clause))
}

pub fn hidden_from_preview(
  state: State,
  secret: Secret,
  caller: SignedIn<Text>,
  id: Str,
  declared: Declared?,
) -> ProofOnly<Bool> {
  claim result

  read_hides(state, secret, caller, it => listening.preview_reply(it, caller, id, declared))
}

pub fn hidden_from_draft_search(
  state: State,
  secret: Secret,
  caller: SignedIn<Text>,
  id: Str,
  declared: [Declaration],
) -> ProofOnly<Bool> {
  claim result

  read_hides(state, secret, caller, it => releases.search_draft(it, caller, id, declared))
}

pub fn hidden_from_preparing(
  state: State,
  secret: Secret,
  caller: SignedIn<Text>,
  id: Str,
  new: NewAnswer,
) -> ProofOnly<Bool> {
  claim result

  read_hides(state, secret, caller, it => answers.prepare(it, caller, id, new))
}

// The same for a write, which also mustn't copy the secret to where its caller could read it later.
inline fn write_hides<T>(
  state: State,
  secret: Secret,
  tx: Tx,
  write: fn(edit State) -> T fails error.Error,
) -> ProofOnly<Bool> fails nothing {
  if tx.user_id == secret.author { return proof_only(true) }

  var plain = copy state, changed = with_secret(state, secret)

  // allow(lost-edit): the two copies are only compared.
  (before, after) = (outcome(() => write(edit plain)), outcome(() => write(edit changed)))
  proof_only(identical(before, after) and differ_only_in_secrets_of(secret.author, plain, changed))
}

spec fn differ_only_in_secrets_of(author: Str, a: State, b: State) -> Bool {
  // A new table won't compile until it's listed here.
  State { seats: _, drafts: _, comments: _, releases: _ } = a
  (every key: (Text, Text) { a.seats.row(key) == b.seats.row(key) })
    and (every key: (Text, Int) { a.releases.row(key) == b.releases.row(key) })
    and (every key: (Text, Text) { key.0 == author or a.drafts.row(key) == b.drafts.row(key) })
    and (every key: (Text, Text, Text) {
      key.0 == author or a.comments.row(key) == b.comments.row(key)
    })
}

pub fn hidden_from_opening(
  state: State,
  secret: Secret,
  tx: Tx,
  id: Str,
  opening: Opening,
) -> ProofOnly<Bool> {
  claim result

  write_hides(state, secret, tx, it => contracts.store_contract(edit it, tx, id, opening))
}

pub fn hidden_from_leaving(state: State, secret: Secret, tx: Tx, id: Str) -> ProofOnly<Bool> {
  claim result

  write_hides(state, secret, tx, it => contracts.give_up_seat(edit it, tx, id))
}

pub fn hidden_from_saving(
  state: State,
  secret: Secret,
  tx: Tx,
  id: Str,
  text: ContractText,
) -> ProofOnly<Bool> {
  claim result

  write_hides(state, secret, tx, it => drafts.store_draft(edit it, tx, id, text))
}

pub fn hidden_from_commenting(
  state: State,
  secret: Secret,
  tx: Tx,
  id: Str,
  comment_id: Str,
  text: CommentText,
) -> ProofOnly<Bool> {
  claim result

  write_hides(state, secret, tx, it => drafts.store_comment(edit it, tx, id, comment_id, text))
}

pub fn hidden_from_deleting(
  state: State,
  secret: Secret,
  tx: Tx,
  id: Str,
  comment_id: Str,
) -> ProofOnly<Bool> {
  claim result

  write_hides(state, secret, tx, it => drafts.remove_comment(edit it, tx, id, comment_id))
}

pub fn hidden_from_releasing(
  state: State,
  secret: Secret,
  tx: Tx,
  id: Str,
  new: NewRelease,
  search: DraftSearch,
) -> ProofOnly<Bool> {
  claim result

  write_hides(state, secret, tx, it => releases.store_release(edit it, tx, id, new, search))
}

pub fn hidden_from_answering(
  state: State,
  secret: Secret,
  tx: Tx,
  id: Str,
  new: NewAnswer,
  prepared: Prepared,
) -> ProofOnly<Bool> {
  claim result

  write_hides(state, secret, tx, it => answers.store_answer(edit it, tx, id, new, prepared))
}

pub fn hidden_from_marking(
  state: State,
  secret: Secret,
  tx: Tx,
  id: Str,
  read: Version,
) -> ProofOnly<Bool> {
  claim result

  write_hides(state, secret, tx, it => releases.store_mark(edit it, tx, id, read))
}
