data Count { n: Int }
Count is Json

fn count() -> Int {
  Client("counter", web.site("http://counter.example")).get_json<Count>("/count").n
}

test "a call asks for JSON, and is made again if the reply breaks off" {
  var http = web.FakeHttp { replies: [:truncated(200, :ended_early), web.reply(200, `{"n": 7}`)] }
  with Http = edit http { expect count() == 7 }
  expect http.sent.size == 2 and http.sent[1].header("accept") == "application/json"
}

test "a reply that's too large isn't read, even if its start is sound" {
  var http = web.FakeHttp { replies: [web.reply(200, `{"n": 7}` + " ".repeat(16 << 20))] }
  with Http = edit http {
    message = "{count()}" catch e { e.operator_message() }
    expect message.contains("too large")
  }
}
