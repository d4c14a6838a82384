// A short check of the built server, with real sockets and files. It runs in an empty folder, with
// the program's path in PROGRAM, a free port in PORT, and its address in URL.
import exec
import json { Json }
import settings
import web

data Session is Json { token: Text }
data Saved is Json { id: Text }
data Period { from: Text, until: Text }
data Report is Json { safe: List<Period> }

// The holdback could last until 2020-05-30, and the premiere takes six days off that.
const deal = """
  \{"buyer": "Nova", "start": \{"on": "2020-01-01"}, "days": 100,
   "rights": \{"territories": ["ES"], "languages": ["es"], "media": ["broadcast"]},
   "premiere": \{"min_days": 0, "max_days": 10}, "finale": \{"min_days": 20, "max_days": 50},
   "holdbacks": [\{"rights": \{"territories": ["ES"], "languages": ["all"], "media": ["streaming"]},
                  "from": \{"event": "start"}, "until": \{"event": "finale", "days": 90}}]}
  """

// Starts the server, and waits until it says that it's ready.
fn start() -> exec.Child {
  program = settings.program("PROGRAM") else panic("PROGRAM isn't set")
  options = exec.Start {
    output: :pipe,
    error: :inherit,
    settings: [
      exec.EnvVar { name: "MANAGER_NAME", value: "meral" },
      exec.EnvVar { name: "MANAGER_PASSWORD", value: "a long password" },
    ],
    overrides: exec.any_environment(),
  }

  :started(server) = exec.start(program, options) else panic("the server didn't start")
  if Exec.stream(server, :output)?.next() is none { panic("the server didn't start") }
  server
}

fn main() {
  url = settings.url("URL") else panic("URL isn't set")
  var api = web.Client { site: web.site(url) }, server = start()
  token = api.post_json<Session>("/login", `{"name":"meral","password":"a long password"}`).token
  api.auth = web.bearer_from_secret(copy token, url)
  drama = api.post_json<Saved>("/dramas", `{"title":"Kara Sevda"}`).id
  id = api.post_json<Saved>("/dramas/{drama}/deals", deal).id
  _ = api.post_json<Saved>("/dramas/{drama}/deals/{id}/confirm", `{"revision":1}`)
  airing = web.Request { method: "PUT", body: :json(`{"date":"2020-01-05"}`) }
  _ = api.request("/dramas/{drama}/deals/{id}/airings/premiere", airing)

  // It's all really on the disk.
  _ = exec.stop(server, :kill, 0s)
  server = start()
  report = api.get_json<Report>(
    "/dramas/{drama}/availability?territory=ES&language=ca&medium=streaming&from=2020-01-01"
  )

  if report.safe != [Period { from: "2020-05-25", until: "2030-01-01" }] {
    panic("the wrong days are safe")
  }

  if exec.stop(server, :term, 10s) is not :exited(0) { panic("the server didn't stop cleanly") }
}
