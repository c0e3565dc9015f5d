// The routes for what a side keeps to itself: its draft and its comments.
import error
import json { Json }
import server/http { Created, Reply, Request, Response, SignedIn }
import server/private_rows { Private }
import server/saved_state { Tx }
import server/verbs { Verbs }
import ./access
import ./contracts { PageWanted }
import ./state { Comment, CommentText, ContractText, State, database, Draft }

// JSON can take six bytes to write one byte of a text.
pub const whole_text = http.Options { max_body: 3_100_000 }

pub fn add_routes(edit router: http.Router<Text>) {
  router.with(whole_text, group => group.write("PUT /contracts/:id/draft", save_draft))
  router.read("GET /contracts/:id/draft", show_draft)
  router.write("POST /contracts/:id/comments", add_comment)
  router.read("GET /contracts/:id/comments", list_comments)
  router.write("DELETE /contracts/:id/comments/:comment", delete_comment)
}

data NewDraft is Json { text: ContractText }
data SavedReply is Json { revision: Int }
pub data DraftReply is Json { revision: Int, text: Text }

fn save_draft(caller: SignedIn<Text>, request: Request, id: Str, new: NewDraft) -> Response {
  database.write(request, caller, (state, tx) => {
    http.json_of(200, SavedReply { revision: store_draft(edit state, tx, id, new.text) })
  })
}

// Returns the new revision.
pub fn store_draft(edit state: State, tx: Tx, id: Str, text: ContractText) -> Int {
  side = access.writer_for(state, tx, id)
  revision = (side.draft(state)?.revision else 0) + 1
  state.drafts.put(side.key(), Private(side.member(), Draft { revision, text }))
  revision
}

fn show_draft(caller: SignedIn<Text>, request: Request, id: Str) -> DraftReply {
  database.read(request, state => draft_reply(state, caller, id))
}

pub fn draft_reply(state: State, caller: SignedIn<Text>, id: Str) -> DraftReply {
  draft = error.found(access.side_for(state, caller, id).draft(state))
  DraftReply { revision: draft.revision, text: draft.text }
}

data NewComment is Json { text: CommentText }
pub data CommentReply is Json { id: Text, text: Text, written_at: Moment }

pub data CommentsReply { comments: List<CommentReply>, next: Text? }
CommentsReply is Json { writes_null = true }

fn add_comment(caller: SignedIn<Text>, request: Request, id: Str, new: NewComment) -> Response {
  database.write(request, caller, (state, tx) => {
    comment_id = tx.new_id()
    store_comment(edit state, tx, id, comment_id, new.text)
    Created(CommentReply { id: comment_id, text: new.text, written_at: tx.now }).respond()
  })
}

pub fn store_comment(edit state: State, tx: Tx, id: Str, comment_id: Str, text: CommentText) {
  side = access.writer_for(state, tx, id)
  comment = Comment { text, written_at: tx.now }
  state.comments.insert(side.comment_key(comment_id), Private(side.member(), comment))
}

fn list_comments(
  caller: SignedIn<Text>,
  request: Request,
  id: Str,
  wanted: PageWanted,
) -> CommentsReply {
  database.read(request, state => comments_reply(state, caller, id, wanted))
}

pub fn comments_reply(
  state: State,
  caller: SignedIn<Text>,
  id: Str,
  wanted: PageWanted,
) -> CommentsReply {
  claim if succeeds {
    every listed in result.comments {
      state.comments.row((caller.id, id, listed.id)) is some(stored) and stored.owner == caller.id
    }
  }

  side = access.side_for(state, caller, id)
  rows = state.comments.all().under(side.key())
  page = rows.page(wanted.from, wanted.limit, ((_, _, comment_id), stored) => {
    comment = try side.read_comment(stored)
    CommentReply { id: comment_id, text: comment.text, written_at: comment.written_at }
  })

  CommentsReply { comments: page.items, next: page.next }
}

fn delete_comment(caller: SignedIn<Text>, request: Request, id: Str, comment: Str) -> Response {
  database.write(request, caller, (state, tx) => {
    remove_comment(edit state, tx, id, comment)
    http.empty(204)
  })
}

pub fn remove_comment(edit state: State, tx: Tx, id: Str, comment_id: Str) {
  key = access.writer_for(state, tx, id).comment_key(comment_id)
  if not state.comments.has(key) { fail error.not_found() }
  state.comments.remove(key)
}
