// A check of the built server, for what a simulation can't show: real sockets and files, and speed.
// It's run in an empty folder, with the program's path in PROGRAM and its address in URL.
import exec
import json { Json }
import random
import settings
import unix
import web

data Login is Json { name: Text, password: Text }
data Joined is Json { token: Text }
data NewContract is Json { title: Text, other_side: Text }
data Contract is Json { id: Text }
data Draft is Json { text: Text }
data Replacement { before: Text, after: Text, everywhere: Bool = false }
data Quotation { text: Text }
type Declaration = replace(Replacement) | remove(Quotation) | move(Quotation)
Declaration is Json { tag = :member("type") }
data NewRelease is Json { revision: Int, declared: List<Declaration> }
data Marked is Json { version: Int }
data Account is Json { script: List<Text> }

// Starts the server, and waits until it says that it's ready.
fn start() -> exec.Child {
  program = settings.program("PROGRAM") else panic("PROGRAM isn't set")
  options = exec.Start { output: :pipe, error: :inherit, overrides: exec.any_environment() }
  :started(server) = exec.start(program, options) else panic("the server didn't start")
  if Exec.stream(server, :output)?.next() is none { panic("the server didn't start") }
  server
}

fn join(name: Str) -> web.Client {
  url = settings.url("URL") else panic("URL isn't set")
  var api = web.Client { site: web.site(url) }
  token =
    api.post_json<Joined>("/join", json.encode(Login { name, password: "a long password" })).token
  api.auth = web.bearer_from_secret(copy token, url)
  api
}

// Releases both texts in a new contract, and returns its id once the first has been read. The
// second can be released several `times`, with a space more each time.
fn negotiate(
  ann: web.Client,
  bo: web.Client,
  earlier: Str,
  released: Str,
  declared: [Declaration],
  times: Int = 1,
) -> Text {
  opening = json.encode(NewContract { title: "Lease", other_side: "bo" })
  id = ann.post_json<Contract>("/contracts", opening).id
  for turn in 0..=times {
    text = if turn == 0 { copy earlier } else { released + " ".repeat(turn - 1) }
    admitted = if turn == 0 { declared[..0] } else { declared }
    revision = put(ann, "/contracts/{id}/draft", json.encode(Draft { text })).at("revision").int()
    _ = ann.post_json<Marked>("/contracts/{id}/versions", json.encode(NewRelease {
      revision,
      declared: admitted,
    }))
  }

  _ = put(bo, "/contracts/{id}/last-read", json.encode(Marked { version: 1 }))
  id
}

fn put(client: web.Client, path: Url, body: Str) -> json.Tree {
  reply = client.request(path, web.Request {
    method: "PUT",
    body: :bytes("application/json", body.bytes),
  })

  json.decode<json.Tree>(reply.body)
}

fn script_of(client: web.Client, id: Str) -> List<Text> {
  reply = client.request("/contracts/{id}/changes", web.Request { max_body: 64 << 20 })
  json.decode<Account>(reply.body).script
}

fn expect_summary(client: web.Client, id: Str, summary: Str, ending: Str = "") {
  script = script_of(client, id)
  if script[1] != summary { panic("the account begins with {script[1]}") }
  if not script.any(line => line.ends_with(ending)) { panic("no line ends with {ending}") }
}

fn in_marks(number: Int) -> Text { number.to_radix(2, 22).replace("0", ",").replace("1", ";") }

fn random_marks(edit rng: random.Rng) -> Text {
  var text = ""
  for _ in 0..500_000 {
    at = rng.below(5)
    text.add(",;$%!"[at..at + 1])
  }

  text
}

fn main() {
  var server = start()
  (ann, bo) = (join("ann"), join("bo"))

  // The largest text: 20,000 lines and 500,000 bytes.
  longest = List.filled_by(20_000, i => "Seller ships lot {i.zero_pad(6)}.").join("\n") + "\r"
  renaming = Replacement { before: "Seller", after: "Vendor", everywhere: true }
  renamed = negotiate(
    ann,
    bo,
    longest,
    longest.replace("Seller", "Vendor").replace("012345", "999999"),
    [:replace(renaming)],
  )

  // The longest list of declarations, made to fit almost anywhere.
  crafted = List.filled_by(500, i => Declaration.replace(Replacement {
    before: "a ".repeat(i + 1),
    after: "b",
  }))

  repetitive = negotiate(ann, bo, "a ".repeat(250_000), "a b ".repeat(125_000), crafted)

  // Thousands of different replacements of one word.
  scattered = negotiate(
    ann,
    bo,
    List.filled_by(16_000, i => "k{i} the m{i} n{i}").join("\n"),
    List.filled_by(16_000, i => "k{i} w{i / 2} m{i} n{i}").join("\n"),
    [],
  )

  // The longest list of references, with every other one changed.
  citing = "Sections " + "1, 2, ".repeat(83_000)
  cited = negotiate(ann, bo, citing, citing.replace("2", "3"), [])

  // The most lines that share labels, each with a measure after a singular.
  sharing = "1.1(a)(i)A.(A)Clause 5%.\n".repeat(19_999)
  nested = negotiate(ann, bo, sharing, sharing.replace("5", "6"), [])

  // The longest run in which each clause is as close to its neighbor, under many new clauses.
  stepped = negotiate(
    ann,
    bo,
    List.filled_by(17_000, i => "k{i} is at m{i}").join("\n"),
    "New.\n".repeat(3_000) + List.filled_by(17_000, i => "k{i} is at m{i + 1}").join("\n"),
    [],
  )

  // The most like clauses, each with its neighbor's figure.
  repriced = negotiate(
    ann,
    bo,
    List.filled_by(20_000, i => "3(a) Rent is ${i}.").join("\n"),
    List.filled_by(20_000, i => "3(a) Rent is ${i + 1}.").join("\n"),
    [],
  )

  // Thousands of phrases to search for, in a text that has nothing but their words.
  searched = negotiate(
    ann,
    bo,
    List.filled_by(9_000, i => "{i} {in_marks(i)}!!{in_marks(i)}").join("\n"),
    List.filled_by(9_000, i => "{i} x!!x\n").join("")
      + "A new clause "
      + ",".repeat(200_000)
      + ";".repeat(200_000),
    [],
  )

  // The most declarations that an account checks: moves of clauses that all begin alike,
  // replacements that fit anywhere, and the longest quotations.
  alike = List.filled_by(20_000, i => "{",".repeat(17)}{i}")
  moves = List.filled(500, Declaration.move(Quotation { text: alike[0] }))
  reversed = negotiate(ann, bo, alike.join("\n"), alike.reversed().join("\n"), moves, times: 4)
  bare = List.filled(500, Declaration.replace(Replacement { before: "a", after: "b" }))
  fitting =
    negotiate(ann, bo, "a,,".repeat(166_000) + "a", "b,,".repeat(166_000) + "a", bare, times: 4)
  long = List.filled(500, Declaration.remove(Quotation { text: ",".repeat(1_000) }))
  quoted = negotiate(ann, bo, ",".repeat(500_000), ",".repeat(499_000) + ";", long, times: 4)

  // The most words and changes, and so the most memory.
  var rng = random.new(1)
  scrambled = negotiate(ann, bo, random_marks(edit rng), random_marks(edit rng), [])

  // The releases are really on the disk.
  _ = exec.stop(server, :kill, 0s)
  server = start()
  expect_summary(bo, renamed, "2 changes, 1 undeclared.")
  expect_summary(bo, repetitive, "1 change, 1 undeclared.")
  expect_summary(bo, scattered, "8,000 changes, 8,000 undeclared.")
  expect_summary(bo, cited, "1 change, 1 undeclared.")
  expect_summary(bo, nested, "1 change, 1 undeclared.")
  expect_summary(bo, stepped, "20,000 changes, 20,000 undeclared.")
  expect_summary(bo, repriced, "20,000 changes, 20,000 undeclared.")
  expect_summary(bo, searched, "9,001 changes, 9,001 undeclared.", "may still appear.")
  expect_summary(bo, reversed, "20,000 changes, 19,998 undeclared.")
  expect_summary(bo, fitting, "2 changes, 1 undeclared.")
  expect_summary(bo, quoted, "1 change, 1 undeclared.")
  if script_of(bo, scrambled).last() != "End of changes." { panic("the account is cut short") }

  // On Windows, :term is a kill.
  stopped = exec.stop(server, :term, 10s)
  if stopped is not :exited(0) and Process.system() is not :windows {
    panic("the server didn't stop cleanly")
  }
}
