fn archive() -> Archive { Archive { api: client_for("https://archive.example") } }

// The SHA-256 hash of "abc".
const abc = "ba7816bf8f01cfea414140de5dae2223b00361a396177a9cb410ff61f20015ad"

fn listing() -> web.SendResult {
  entries = `[{"name":"a b.trip","sha256":"HASH"},{"name":"photo.jpg","sha256":"00"}]`
  web.reply(200, "\{\"revision\":7,\"documents\":{entries.replace("HASH", abc)}\}")
}

test "only survey documents are fetched, and only if they have changed" {
  var http = web.FakeHttp { replies: [listing(), web.reply(200, "abc"), listing()] }
  with Http = edit http {
    snapshot = archive().read(Map())
    expect snapshot.revision == 7
    expect snapshot.documents == Map.of_pairs([("a b.trip", copy "abc".bytes)])
    expect archive().read(snapshot.documents) == snapshot
  }

  expect http.sent.size == 3
}

test "a document that's cut short, changed or removed since the listing isn't used" {
  reply = each(web.reply(200, "ab"), web.reply(200, "abcd"), web.reply(404))
  with Http = web.FakeHttp { replies: [listing(), reply] } {
    expect archive().read(Map()) fails :try_again(_)
  }
}

fn write() -> Int {
  archive().write(7, Document { name: "a.trip", content: "abc".bytes })
}

test "every try of a write names the revision that it was planned for" {
  var http = web.FakeHttp { replies: [web.reply(503), web.reply(200, `{"revision":9}`)] }
  with Http = edit http { expect write() == 9 }
  expect http.sent.size == 2 and http.sent.all(call => call.header("if-revision") == "7")
}

test "a write that's out of date or in doubt calls for another look, and a forbidden one doesn't" {
  with Http = web.FakeHttp { replies: [each(web.reply(412), web.reply(200, "<html>"))] } {
    expect write() fails :try_again(_)
  }

  with Http = web.FakeHttp { replies: [web.reply(500), web.reply(412)] } {
    expect write() fails :try_again(_)
  }

  with Http = web.FakeHttp { replies: [web.reply(403)] } { expect write() fails :stop(_) }
}
