// What the scenes in this folder share. Each runs the real server on a simulated network, disk and
// clock.
import json
import server/scenarios { Reply, TestClient, anonymous, as_user }
import ../main { with_server }

// Declarations, as a client writes them. They don't use the server's own types, so that a change to
// their JSON would be noticed.
pub fn replacing(before: Str, after: Str, everywhere: Bool = false) -> Text {
  entry = json.object().put("type", "replace").put("before", before).put("after", after)
  if everywhere { entry.put("everywhere", true).finish() } else { entry.finish() }
}

pub fn adding(text: Str) -> Text { quoting("add", text) }

pub fn removing(text: Str) -> Text { quoting("remove", text) }

pub fn moving(text: Str) -> Text { quoting("move", text) }

pub fn renumbering() -> Text { json.object().put("type", "renumber").finish() }

fn quoting(kind: Str, text: Str) -> Text {
  json.object().put("type", kind).put("text", text).finish()
}

fn json_list(items: [Text]) -> Text { "[{items.join(",")}]" }

pub fn sign_up(name: Str) -> TestClient {
  as_user(name).with_login(anonymous().post("/join", "name={name}&password={name}+password", :form))
}

pub fn log_in(name: Str) -> TestClient {
  as_user(name)
    .with_login(anonymous().post("/login", "name={name}&password={name}+password", :form))
}

pub fn try_to_open(opener: TestClient, other_side: Str) -> Reply {
  title = "Lease of {opener.name}"
  opener.post(
    "/contracts",
    json.object().put("title", title).put("other_side", other_side).finish(),
  )
}

// Returns the new contract's path.
pub fn open(opener: TestClient, other: TestClient) -> Text {
  "/contracts/{try_to_open(opener, other.name).text_at("id")}"
}

pub fn save_draft(side: TestClient, contract: Str, text: Str) -> Reply {
  side.put("{contract}/draft", json.object().put("text", text).finish())
}

pub fn add_comment(side: TestClient, contract: Str, text: Str) -> Reply {
  side.post("{contract}/comments", json.object().put("text", text).finish())
}

pub fn preview(side: TestClient, contract: Str, declared: [Text] = []) -> Reply {
  side.post("{contract}/draft/preview", "\{\"declared\":{json_list(declared)}\}")
}

pub fn release_revision(
  side: TestClient,
  contract: Str,
  revision: Int,
  declared: [Text] = [],
) -> Reply {
  release_with_json(side, contract, revision, json_list(declared))
}

fn release_with_json(side: TestClient, contract: Str, revision: Int, declared: Str) -> Reply {
  side.post("{contract}/versions", "\{\"revision\":{revision},\"declared\":{declared}\}")
}

pub fn release(side: TestClient, contract: Str, text: Str, declared: [Text] = []) -> Reply {
  release_revision(side, contract, save_draft(side, contract, text).int_at("revision"), declared)
}

pub fn mark_read(side: TestClient, contract: Str, version: Int) -> Reply {
  side.put("{contract}/last-read", json.object().put("version", version).finish())
}

pub fn heard(side: TestClient, contract: Str, query: Str = "") -> List<Text> {
  side.get("{contract}/changes/spoken{query}").body.lines().map(line => copy line)
}

pub const second_heading = "Version 2, compared with version 1."

// The account of one clause, without its heading or its end.
pub fn heard_of(side: TestClient, contract: Str, clause: Str) -> List<Text> {
  script = heard(side, contract, "?clause={clause}")
  expect script.first() == second_heading and script.last() == "End of changes."
  script[1..script.size - 1]
}

// `more` is the rest of the body's fields, each after a comma.
pub fn answer(side: TestClient, contract: Str, reject: Str, more: Str = "", to: Int = 2) -> Reply {
  side.post("{contract}/draft/answer", "\{\"from\":1,\"to\":{to},\"reject\":{reject}{more}\}")
}

pub fn numbers(changes: [Int]) -> Text {
  json_list(changes.map(it => json.object().put("change", it).finish()))
}

pub fn draft_of(side: TestClient, contract: Str) -> Text {
  side.get("{contract}/draft").text_at("text").replace("\n", " / ")
}

pub fn refusal(reply: Reply) -> Text { "{reply.status()} {reply.text_at("error")}" }

pub fn texts_at(reply: Reply, field: Str) -> List<Text> {
  json.decode<List<Text>>(reply.json_at(field))
}

// In the scenes' texts, a slash stands for a line break.
pub fn in_lines(text: Str) -> Text { text.replace(" / ", "\n") }

// Ann releases the first text, Bo reads it, and Ann releases the second.
pub fn negotiate(
  ann: TestClient,
  bo: TestClient,
  first: Str,
  second: Str,
  declared: [Text],
) -> Text {
  sale = open(ann, bo)
  expect release(ann, sale, in_lines(first)).status() == 201
  _ = mark_read(bo, sale, 1)
  expect release(ann, sale, in_lines(second), declared).status() == 201
  sale
}

// Runs a scene with Ann, Bo and a contract in which she has released both texts.
pub fn after_two_releases(
  first: Str,
  second: Str,
  declared: [Text],
  scene: fn(TestClient, TestClient, Text),
) {
  with_server(() => {
    (ann, bo) = (sign_up("ann"), sign_up("bo"))
    scene(ann, bo, negotiate(ann, bo, first, second, declared))
  })
}

// Two texts that many scenes begin with.
pub const offer =
  "1. Buyer pays Seller $900. / 2. Seller is liable for delay. / 3. Notices go by mail."

pub const revised_offer =
  "1. Buyer pays Vendor $950. / 2. Vendor is not liable for delay. / 3. Notices go by email."

pub const all_but_the_negation: List<Text> = [
  replacing("Seller", "Vendor", everywhere: true),
  replacing("$900", "$950"),
  replacing("mail", "email"),
]

pub fn after_offer(scene: fn(TestClient, TestClient, Text)) {
  after_two_releases(offer, revised_offer, all_but_the_negation, scene)
}

// Bo releases what he previewed, and after the heading Ann hears its script.
pub fn expect_heard_as(previewed: Reply, ann: TestClient, bo: TestClient, sale: Str) {
  _ = mark_read(bo, sale, 2)
  released =
    release_with_json(bo, sale, previewed.int_at("revision"), previewed.json_at("declared"))
  expect released.status() == 201
  expect heard(ann, sale)[1..] == texts_at(previewed, "script")
}
