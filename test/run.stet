// A check of the built server, for what a simulation can't show: real sockets and files, and speed.
// It's run in an empty folder, with the program's path in PROGRAM and its address in URL.
import exec
import json { Json }
import settings
import unix
import web

data Login is Json { name: Text, password: Text }
data Joined is Json { token: Text }
data NewContract is Json { title: Text, other_side: Text }
data Contract is Json { id: Text, title: Text }

// Starts the server, and waits until it says that it's ready.
fn start() -> exec.Child {
  program = settings.program("PROGRAM") else panic("PROGRAM isn't set")
  options = exec.Start { output: :pipe, error: :inherit, overrides: exec.any_environment() }
  :started(server) = exec.start(program, options) else panic("the server didn't start")
  if Exec.stream(server, :output)?.next() is none { panic("the server didn't start") }
  server
}

fn join(name: Str) -> web.Client {
  url = settings.url("URL") else panic("URL isn't set")
  var api = web.Client { site: web.site(url) }
  token =
    api.post_json<Joined>("/join", json.encode(Login { name, password: "a long password" })).token
  api.auth = web.bearer_from_secret(copy token, url)
  api
}

fn main() {
  var server = start()
  (ann, bo) = (join("ann"), join("bo"))
  contract = ann.post_json<Contract>("/contracts", json.encode(NewContract {
    title: "Lease",
    other_side: "bo",
  }))

  // The contract is really on the disk.
  _ = exec.stop(server, :kill, 0s)
  server = start()
  if bo.get_json<Contract>("/contracts/{contract.id}") != contract { panic("the contract is lost") }

  // On Windows, :term is a kill.
  stopped = exec.stop(server, :term, 10s)
  if stopped is not :exited(0) and Process.system() is not :windows {
    panic("the server didn't stop cleanly")
  }
}
