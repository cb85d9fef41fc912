import ./samples { date, run_id }

const answer = `{"tunnel":"fleet","date":"2025-06-01","length_cm":900,`
  + `"joints":[],"side_pipes":[],"cracks":[]}`

fn archive() -> Archive { Archive.at("http://archive.example", 1m) }

test "the archive is asked for the tunnel's last survey before the run" {
  var http = web.FakeHttp { replies: [web.reply(200, answer)] }
  with Http = edit http { expect archive().fetch(run_id())?.date == date("2025-06-01") }

  expect http.sent[0].url == "http://archive.example/tunnels/fleet/previous?before=2027-01-07"
}

test "a 404 means that there's no earlier survey" {
  with Http = web.FakeHttp { replies: [web.reply(404)] } {
    expect archive().fetch(run_id()) is none
  }
}

test "any answer but a 404 or the right survey is a failure" {
  reply = each(
    web.reply(403),
    web.reply(410),
    web.reply(503),
    web.reply(200, answer[..50]),
    web.reply(200, answer.replace("fleet", "tyburn")),
    web.reply(200, answer.replace("2025-06-01", "2027-01-07")),
  )
  with Http = web.FakeHttp { replies: [reply] } { expect archive().fetch(run_id()) fails _ }
}
