// A check that the built server can answer the largest texts, and write their declarations.
import json { Json, RawJson }
import random
import web
import ./client { join, negotiate, put, random_marks, script_of, start }

data Rejection { change: Int }
data NewAnswer is Json { from: Int, to: Int, reject: List<Rejection> }
data Preview is Json { revision: Int, script: List<Text>, declared: RawJson }
data NewRelease is Json { revision: Int, declared: RawJson }

// Each of these is several accounts' work.
fn post(side: web.Client, path: Url, body: Str) -> Preview {
  reply = side.request(path, web.Request {
    method: "POST",
    body: :bytes("application/json", body.bytes),
    max_body: 64 << 20,
    timeout: 30s,
  })

  json.decode<Preview>(reply.body)
}

// Bo rejects all but the second change, and releases that. Returns the first line of its script.
fn answer(ann: web.Client, bo: web.Client, earlier: Str, released: Str) -> Text {
  id = negotiate(ann, bo, earlier, released, [])
  heard = script_of(bo, id).count(line => line.starts_with("Change "))
  reject = List.filled_by(heard, at => Rejection { change: at + 1 }).filter(it => it.change != 2)
  reply =
    post(bo, "/contracts/{id}/draft/answer", json.encode(NewAnswer { from: 1, to: 2, reject }))
  if post(bo, "/contracts/{id}/draft/preview", "\{\}").script != reply.script {
    panic("the preview isn't the answer's")
  }

  _ = put(bo, "/contracts/{id}/last-read", `{"version":2}`)
  _ = bo.post_json<json.Tree>("/contracts/{id}/versions", json.encode(NewRelease {
    revision: reply.revision,
    declared: reply.declared,
  }))

  if script_of(ann, id)[1..] != reply.script { panic("the release isn't heard as previewed") }
  reply.script[0]
}

fn expect_first_line(said: Str, expected: Str) {
  if said != expected { panic("the first line is {said}") }
}

fn lots(line: Str) -> Text {
  List.filled_by(20_000, i => line.replace("#", i.zero_pad(6))).join("\n")
}

fn main() {
  server = start()
  (ann, bo) = (join("ann"), join("bo"))

  // One declaration covers every line.
  longest = lots("Seller ships lot #.")
  expect_first_line(
    answer(ann, bo, longest, longest.replace("Seller", "Vendor")),
    "1 change, none undeclared.",
  )
  expect_first_line(
    answer(ann, bo, lots("Lot # is due."), lots("Lot # is not due.")),
    "1 change, none undeclared.",
  )

  // One line has the most places, of which every other one is kept.
  expect_first_line(
    answer(ann, bo, "a,,c,,".repeat(83_000), "b,,d,,".repeat(83_000)),
    "1 change, none undeclared.",
  )

  // There are more moves, or more rewordings, than a release can declare.
  expect_first_line(
    answer(ann, bo, longest, longest.lines().reversed().join("\n")),
    "19,998 changes, 19,498 undeclared.",
  )
  expect_first_line(
    answer(ann, bo, lots("k# is at m#"), lots("k# is at n#")),
    "19,999 changes, 19,499 undeclared.",
  )

  // The most words and changes, and so the most time and memory.
  var rng = random.new(1)
  _ = answer(ann, bo, random_marks(edit rng), random_marks(edit rng))
  client.stop(server)
}
