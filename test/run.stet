// Tries the built server on real sockets and files. It's run in an empty folder, with the program's
// path in PROGRAM, a free port in PORT, and its address in URL.
import exec
import json { Json }
import settings
import unix
import web

data Login is Json { name: Text, password: Text }
data LoggedIn is Json { token: Text }
data Made is Json { id: Text }
data Gauges is Json { gauges: List<Made> }

const owner = Login { name: "olive", password: "a long password" }

// Starts the server, and waits until it says that it's ready.
fn start() -> exec.Child {
  program = settings.program("PROGRAM") else panic("PROGRAM isn't set")
  options = exec.Start {
    output: :pipe,
    error: :inherit,
    overrides: exec.any_environment(),
    env: [
      exec.Variable { name: "OWNER_NAME", value: owner.name },
      exec.Variable { name: "OWNER_PASSWORD", value: owner.password },
    ],
  }

  :started(server) = exec.start(program, options) else panic("the server didn't start")
  if Exec.stream(server, :output)?.next() is none { panic("the server didn't start") }
  server
}

fn main() {
  url = settings.url("URL") else panic("URL isn't set")
  var api = web.Client { site: web.site(url) }, server = start()
  token = api.post_json<LoggedIn>("/login", json.encode(owner)).token
  api.auth = web.bearer_from_secret(copy token, url)
  gauge =
    api.post_json<Made>("/gauges", `{"name":"Top paddock","latitude":-39.5,"longitude":176.8}`)

  // The gauge is really on the disk.
  _ = exec.stop(server, :kill, 0s)
  server = start()
  if api.get_json<Gauges>("/gauges").gauges != [gauge] { panic("the gauge is lost") }

  // On Windows, :term is a kill.
  stopped = exec.stop(server, :term, 10s)
  if stopped is not :exited(0) and Process.system() is not :windows {
    panic("the server didn't stop cleanly")
  }
}
