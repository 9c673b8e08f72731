// A check of the built server, for what a simulation can't show: real sockets and files, and speed.
// It starts in an empty folder, with the program's path in PROGRAM and its address in URL.
// slow/largest.sh sets WEEKS, to run it at the largest size.
import exec
import json { Json }
import settings
import tasks
import web

type Money = Decimal(2)

data Login is Json { name: Text, password: Text }
data Session is Json { token: Text }
data Added is Json { id: Text }
data NewPerson is Json { name: Text }
data Invited is Json { id: Text, code: Text }
data Join is Json { code: Text, password: Text }
data NewGift is Json { giver: Text, purpose: Text?, amount: Money, received_on: Text }
data Change is Json { news: Text? = none, amount: Money }
data Update { news: Text, share: Money }
data Feed is Json { items: List<Update> }
data Totals is Json { remaining: Money }
data Closing is Json { news: Text }
data Purpose is Json { spent: Money, reserved: Totals }

const password = "a long password"

// Starts the server, and waits until it says that it's ready.
fn start() -> exec.Child {
  program = settings.program("PROGRAM") else panic("PROGRAM isn't set")
  options = exec.Start {
    output: :pipe,
    error: :discard,
    env: [
      exec.Variable { name: "TREASURER_NAME", value: "tess" },
      exec.Variable { name: "TREASURER_PASSWORD", value: password },
    ],
    overrides: exec.any_environment(),
  }

  :started(server) = exec.start(program, options) else panic("the server didn't start")
  if Exec.stream(server, :output)?.next() is none { panic("the server didn't start") }
  server
}

fn log_in(url: Url, name: Str) -> web.Client {
  guest = web.Client { site: web.site(url) }
  session = guest.post_json<Session>("/login", json.encode(Login { name, password }))
  web.Client { site: web.site(url), auth: web.bearer_from_secret(copy session.token, url) }
}

fn invite(tess: web.Client, name: Str) -> Invited {
  tess.post_json<Invited>("/people", json.encode(NewPerson { name }))
}

fn record_gift(tess: web.Client, giver: Str, amount: Money, purpose: Text? = none) -> Text {
  gift = NewGift { giver, purpose, amount, received_on: "2026-01-04" }
  tess.post_json<Added>("/gifts", json.encode(gift)).id
}

// Sends a change that may take seconds, and returns the id of what it changed.
fn change(tess: web.Client, method: Str, path: Url, body: Change) -> Text {
  started = Clock.monotonic()
  request = web.Request { method, body: :json(json.encode(body)), timeout: 30s }
  id = json.decode<Added>(tess.request(path, request).body).id
  Log.line("{method} of {body.amount} took {Clock.monotonic() - started}")
  id
}

fn close(tess: web.Client, purpose: Str, news: Str) -> Purpose {
  request = web.Request { method: "PUT", body: :json(json.encode(Closing { news })), timeout: 30s }
  json.decode<Purpose>(tess.request("/purposes/{purpose}/closing", request).body)
}

fn refile(tess: web.Client, expense: Str, purpose: Str) {
  started = Clock.monotonic()
  request = web.Request { method: "PUT", timeout: 30s }
  _ = tess.request("/expenses/{expense}/purpose/{purpose}", request)
  Log.line("refiling took {Clock.monotonic() - started}")
}

fn check(holds: Bool, what: Str) {
  if not holds { panic("wrong: {what}") }
}

fn main() {
  url = settings.url("URL") else panic("URL isn't set")
  weeks = (Env.get("WEEKS") else "100").to_int() else panic("WEEKS isn't a number")
  from_each = Money(10) * weeks
  var server = start()
  tess = log_in(url, "tess")
  roof = tess.post_json<Added>("/purposes", `{"name":"Roof"}`).id
  expenses: Url = "/purposes/{roof}/expenses"
  givers = List.filled_by(500, i => invite(tess, "giver {i}"))
  _ = tess.post_json<Added>("/join", json.encode(Join { code: givers[0].code, password }))

  // One gift pays for 5,000 expenses with the longest news. Once the small gifts have come, its
  // giver is changed, and then it's canceled.
  news = "🔔".repeat(4_000)
  bequest = record_gift(tess, givers[1].id, 5_000)
  _ = tasks.map_index(5_000, 64, _ => {
    tess.post_json<Added>(expenses, json.encode(Change { news, amount: 1 }))
  })

  // One expense takes all of the weekly gifts of 500 people.
  gifts = tasks.map_index(500 * weeks, 64, i => record_gift(tess, givers[i % 500].id, 10, roof))
  expense = change(tess, "POST", expenses, Change { news, amount: from_each * 500 })

  // It's really on the disk.
  _ = exec.stop(server, :kill, 0s)
  server = start()
  feed = log_in(url, "giver 0").get_json<Feed>("/my/feed")
  check(feed.items == [Update { news, share: from_each }], "the first giver's feed")

  _ = tess.request("/gifts/{bequest}/giver/{givers[0].id}", web.Request {
    method: "PUT",
    timeout: 30s,
  })

  latest = log_in(url, "giver 0").get_json<Feed>("/my/feed?limit=1")
  check(latest.items == [Update { news, share: 1 }], "the new giver's feed")

  // The roof is closed with all of those gifts spent, and later with nearly all of them left.
  _ = close(tess, roof, news)
  closing = log_in(url, "giver 0").get_json<Feed>("/my/feed?limit=1")
  check(closing.items == [Update { news, share: from_each + 5_000 }], "the closing's update")
  _ = tess.request("/purposes/{roof}/closing", web.Request { method: "DELETE" })

  _ = change(tess, "PATCH", "/expenses/{expense}", Change { amount: 0 })
  _ = change(tess, "PATCH", "/gifts/{bequest}", Change { amount: 0 })
  check(close(tess, roof, news).reserved.remaining == from_each * 500 - 5_000, "what remains")

  unspent = gifts[gifts.size - 500]
  _ = log_in(url, "giver 0").post_json<Added>("/gifts/{unspent}/move", `{"purpose":null}`)
  check(tess.get_json<Totals>("/general").remaining == 10, "what was moved")

  // As many general gifts pay for one expense, which is then refiled.
  organ = tess.post_json<Added>("/purposes", `{"name":"Organ"}`).id
  heating = tess.post_json<Added>("/purposes", `{"name":"Heating"}`).id
  _ = tasks.map_index(500 * weeks, 64, i => record_gift(tess, givers[i % 500].id, 10))
  boiler =
    change(tess, "POST", "/purposes/{organ}/expenses", Change { news, amount: from_each * 500 })
  refile(tess, boiler, heating)
  check(close(tess, heating, news).spent == from_each * 500, "what was refiled")
  check(exec.stop(server, :term, 10s) is :exited(0), "how the server stopped")
}
