// What the scripts share. Each is run in an empty folder, with the program's path in PROGRAM and
// its address in URL.
import exec
import json { Json }
import random
import settings
import unix
import web

data Login is Json { name: Text, password: Text }
data Joined is Json { token: Text }
data NewContract is Json { title: Text, other_side: Text }
data Contract is Json { id: Text }
data Draft is Json { text: Text }
pub data Replacement { before: Text, after: Text, everywhere: Bool = false }
pub data Quotation { text: Text }
pub type Declaration = replace(Replacement) | remove(Quotation) | move(Quotation)
Declaration is Json { tag = :member("type") }
data NewRelease is Json { revision: Int, declared: List<Declaration> }
data Marked is Json { version: Int }
data Account is Json { script: List<Text> }

// Starts the server, and waits until it says that it's ready.
pub fn start() -> exec.Child {
  program = settings.program("PROGRAM") else panic("PROGRAM isn't set")
  options = exec.Start { output: :pipe, error: :inherit, overrides: exec.any_environment() }
  :started(server) = exec.start(program, options) else panic("the server didn't start")
  if Exec.stream(server, :output)?.next() is none { panic("the server didn't start") }
  server
}

pub fn stop(take server: exec.Child) {
  // On Windows, :term is a kill.
  stopped = exec.stop(server, :term, 10s)
  if stopped is not :exited(0) and Process.system() is not :windows {
    panic("the server didn't stop cleanly")
  }
}

pub fn join(name: Str) -> web.Client {
  url = settings.url("URL") else panic("URL isn't set")
  var api = web.Client { site: web.site(url) }
  token =
    api.post_json<Joined>("/join", json.encode(Login { name, password: "a long password" })).token
  api.auth = web.bearer_from_secret(copy token, url)
  api
}

// Releases both texts in a new contract, and returns its id once the first has been read. The
// second can be released several `times`, with a space more each time.
pub fn negotiate(
  ann: web.Client,
  bo: web.Client,
  earlier: Str,
  released: Str,
  declared: [Declaration],
  times: Int = 1,
) -> Text {
  opening = json.encode(NewContract { title: "Lease", other_side: "bo" })
  id = ann.post_json<Contract>("/contracts", opening).id
  for turn in 0..=times {
    text = if turn == 0 { copy earlier } else { released + " ".repeat(turn - 1) }
    release(ann, id, text, if turn == 0 { declared[..0] } else { declared })
  }

  _ = put(bo, "/contracts/{id}/last-read", json.encode(Marked { version: 1 }))
  id
}

pub fn release(client: web.Client, id: Str, text: Str, declared: [Declaration]) {
  revision = put(client, "/contracts/{id}/draft", json.encode(Draft { text })).at("revision").int()
  _ = client.post_json<Marked>("/contracts/{id}/versions", json.encode(NewRelease {
    revision,
    declared,
  }))
}

pub fn put(client: web.Client, path: Url, body: Str) -> json.Tree {
  reply = client.request(path, web.Request {
    method: "PUT",
    body: :bytes("application/json", body.bytes),
  })

  json.decode<json.Tree>(reply.body)
}

// The longest that a listener should have to wait for an account.
const max_wait = 10s

pub fn script_of(client: web.Client, id: Str) -> List<Text> {
  reply =
    client.request("/contracts/{id}/changes", web.Request { max_body: 64 << 20, timeout: max_wait })
  json.decode<Account>(reply.body).script
}

pub fn expect_summary(client: web.Client, id: Str, summary: Str, ending: Str = "") {
  script = script_of(client, id)
  if script[1] != summary { panic("the account begins with {script[1]}") }
  if not script.any(line => line.ends_with(ending)) { panic("no line ends with {ending}") }
}

pub fn expect_clause_summary(client: web.Client, id: Str, clause: Str, summary: Str) {
  reply = client.request("/contracts/{id}/changes/spoken?clause={clause}", web.Request {
    max_body: 64 << 20,
    timeout: max_wait,
  })

  heard = reply.body.utf8_lossy().lines()[1]
  if heard != summary { panic("the account of clause {clause} begins with {heard}") }
}

// The largest text, with the most words.
pub fn random_marks(edit rng: random.Rng) -> Text {
  var text = ""
  for _ in 0..500_000 {
    at = rng.below(5)
    text.add(",;$%!"[at..at + 1])
  }

  text
}
