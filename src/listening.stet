// The routes that give an account of the changes between two versions.
import error
import format
import json { Json }
import server/http { Request, Response, SignedIn }
import server/verbs { Verbs }
import ./access
import ./compare/account { Account }
import ./compare/changes { Change }
import ./compare/declarations { Declaration, Statement }
import ./compare/disclosing
import ./compare/disguises { Disguise }
import ./compare/edits
import ./compare/excerpts
import ./compare/following
import ./state { State, database, Declared, Version }

// Comparing two of the largest texts takes more time and memory than a request is usually given,
// and a list of declarations can be as large as a text.
pub const comparing = http.Options { cpu: 10s, memory: 768 << 20, max_body: 3_200_000 }

pub fn add_routes(edit router: http.Router<Text>) {
  router.with(comparing, group => {
    group.read("GET /contracts/:id/changes", show_changes)
    group.read("GET /contracts/:id/changes/spoken", speak_changes)
    group.read("POST /contracts/:id/draft/preview", preview)
  })
}

// Without these, it's from the version that the caller last read to the latest.
pub data Wanted is http.Query { from: Version? = none, to: Version? = none }

pub data Compared { from: Int, to: Int, account: Account }

pub fn compare_versions(state: State, caller: SignedIn<Text>, id: Str, wanted: Wanted) -> Compared {
  // The changes lead from the version that the caller last read, or asked for, to the one released.
  claim if succeeds {
    result.from == (wanted.from else access.side_for(state, caller, id).seat.last_read)
      and result.to == (wanted.to else state.releases.count_under(id))
  }

  claim if succeeds {
    edits.apply(
      access.side_for(state, caller, id).text_of(state, result.from),
      account.all_edits(result.account.changes),
    ) == access.side_for(state, caller, id).text_of(state, result.to)
  }

  side = access.side_for(state, caller, id)
  (start, end) = (wanted.from else side.seat.last_read, wanted.to else side.latest(state))
  (earlier, released) = (side.text_of(state, start), side.text_of(state, end))
  error.check(start <= end, "from can't be later than to", code: "versions_out_of_order")

  var declared = List<Statement>(), between = List<Text>()
  for version in start + 1..=end {
    release = error.found(side.release(state, version))
    age = end - version
    declared.append(release.declared.map(declaration => Statement { declaration, age }))

    // One text too many shows that they can't be followed, so the rest aren't kept.
    if age > 0 and following.can_follow(between) { between.push(release.text) }
  }

  Compared {
    from: start,
    to: end,
    account: account.of_releases(earlier, released, declared, between),
  }
}

fn Compared.script(self) -> List<Text> {
  if @to == 0 { ["Nothing has been released yet."] } else { [@heading()] + @account.script() }
}

fn Compared.heading(self) -> Text {
  if @from == 0 { "Version {@to}." } else { "Version {@to}, compared with version {@from}." }
}

data ChangesReply is Json { from: Int, to: Int, script: List<Text>, changes: List<Change> }

fn show_changes(caller: SignedIn<Text>, request: Request, id: Str, wanted: Wanted) -> ChangesReply {
  compared = database.read(request, state => compare_versions(state, caller, id, wanted))
  ChangesReply {
    from: compared.from,
    to: compared.to,
    script: compared.script(),
    changes: compared.account.changes,
  }
}

// An empty `clause` names no clause, so it isn't taken for one that's left out.
data Narrowed { clause: Text? = none }
Narrowed is http.Query { null_is_none = false }

fn speak_changes(
  caller: SignedIn<Text>,
  request: Request,
  id: Str,
  wanted: Wanted,
  narrowed: Narrowed,
) -> Response {
  script =
    database.read(request, state => spoken_script(state, caller, id, wanted, narrowed.clause))
  http.text(200, script.join("\n") + "\n")
}

pub fn spoken_script(
  state: State,
  caller: SignedIn<Text>,
  id: Str,
  wanted: Wanted,
  clause: Text?,
) -> List<Text> {
  claim if succeeds and clause is none {
    result == compare_versions(state, caller, id, wanted).script()
  }

  compared = compare_versions(state, caller, id, wanted)
  number = clause else return compared.script()
  if compared.to == 0 or compared.account.is_only_announced() { return compared.script() }

  side = access.side_for(state, caller, id)
  (earlier, released) = (side.text_of(state, compared.from), side.text_of(state, compared.to))
  touches = excerpts.touching(earlier, released, compared.account.changes, number)
    else fail error.new(404, "neither version has that clause", code: "no_such_clause")
  [compared.heading()] + compared.account.script_of_clause(number, touches)
}

// If `declared` is left out, the server writes it.
data Rehearsal { declared: Declared? = none }
Rehearsal is Json { null_is_none = false }

// What a text would sound like. `declared` is there only if the server wrote it.
pub data Preview is Json { script: List<Text>, changes: List<Change>, declared: Declared? = none }
pub data PreviewReply is Json { revision: Int, preview: format.Flat<Preview> }

// What the draft would sound like to someone who has read the latest version. It saves nothing.
fn preview(
  caller: SignedIn<Text>,
  request: Request,
  id: Str,
  rehearsal: Rehearsal,
) -> PreviewReply {
  database.read(request, state => preview_reply(state, caller, id, rehearsal.declared))
}

pub fn preview_reply(
  state: State,
  caller: SignedIn<Text>,
  id: Str,
  declared: Declared?,
) -> PreviewReply {
  side = access.side_for(state, caller, id)
  draft = error.found(side.draft(state))
  if disguises.first_in(draft.text) is some(found) { fail refusal_of(found) }

  latest = side.latest(state)
  heard = preview_of(latest, side.text_of(state, latest), draft.text, declared)
  PreviewReply { revision: draft.revision, preview: format.Flat(heard) }
}

// `earlier` is the text of the `latest` version.
pub fn preview_of(latest: Int, earlier: Str, draft: Str, given: Declared?) -> Preview {
  // The script is that of a release with the very list that's returned.
  claim (result.declared is none) == (given is not none)
  claim (given else result.declared) is some(listed)
    and result.script == account.of_changes(earlier, draft, listed).script()

  // A first version is only announced, so it has nothing to declare.
  declared: Declared = given
    else if latest == 0 { [] } else { disclosing.declarations_for(earlier, draft) }
  heard = account.of_changes(earlier, draft, declared)
  Preview {
    script: heard.script(),
    changes: heard.changes,
    declared: if given is none { declared } else { none },
  }
}

// The wording is private, so it goes in a field's name, which is sent to the caller but not logged.
pub fn refusal_of(found: Disguise) -> error.Error {
  reason: error.Sentence = match found.trick {
    :mixed_letters => "is disguised by mixing alphabets"
    :invisible_character => "is disguised by an invisible character"
  }

  error.with_field(error.new(422, reason, code: "disguised"), "{found.clause}, {found.word}")
}
