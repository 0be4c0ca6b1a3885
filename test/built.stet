// Starts the built server and signs in to it. Each script runs in an empty folder, with the built
// program's path in PROGRAM, a free port in PORT, and its address in URL.
import exec
import io
import json { Json }
import settings
import web

data Login is Json { name: Text, password: Text }
data Joined is Json { token: Text }

// Starts the server, and waits until it says that it's ready.
pub fn start(memory: Setting? = none) -> exec.Child {
  program = settings.program("PROGRAM") else panic("PROGRAM isn't set")
  var options = exec.Start { output: :pipe, error: :inherit, overrides: exec.any_environment() }
  if memory is some(value) {
    options.settings.push(exec.EnvVar { name: "STET_MEMORY", value })
  }

  :started(server) = exec.start(program, options) else panic("the server didn't start")
  if Exec.stream(server, :output)?.next() is none { panic("the server didn't start") }
  server
}

// `files` are those of a data folder that an earlier release wrote.
pub fn start_on_old_data(files: [(Str, [u8])]) -> exec.Child {
  io.make_folders("data")
  for (name, bytes) in files { io.save("data/{name}", bytes) }
  start()
}

pub fn stop(take server: exec.Child) {
  if exec.stop(server, :term, 10s) is not :exited(0) { panic("the server didn't stop cleanly") }
}

// A client that sends a member's token or an appliance's key.
pub fn client(token: Text?) -> web.Client {
  url = settings.url("URL") else panic("URL isn't set")
  sent = token else return web.Client { site: web.site(url) }
  web.Client { site: web.site(url), auth: web.bearer_from_secret(sent, url) }
}

// `route` is /join or /login.
pub fn member(route: Url, name: Str) -> web.Client {
  login = Login { name, password: "a long password" }
  client(client(none).post_json<Joined>(route, json.encode(login)).token)
}

// Returns the reply's status, whatever it is.
pub fn try_post(by: web.Client, path: Url, body: Str) -> u16? {
  by.send(path, web.Request { method: "POST", body: :bytes("application/json", body) }).status()
}
