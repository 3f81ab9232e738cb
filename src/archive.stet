// The club's archive. README.md describes its three calls.
import codec
import error
import json { Json }
import settings
import sha256
import system
import tasks
import web
import ./documents { Document, Documents, is_survey_document }

pub type Archive { api: web.Client }

// The survey's documents, just as they were at one revision of the archive.
pub data Snapshot { revision: Int, documents: Documents }

// Neither case says that a write wasn't made, since an earlier try of it may have been.
pub type Trouble =
  | try_again(Text)  // The archive has changed, or a write's reply was lost.
  | stop(Text)

data Listing is Json { revision: Int, documents: List<Entry> }
data Entry { name: Text, sha256: Text }
data Receipt is Json { revision: Int }

pub fn from_settings() -> Archive {
  url = settings.url("ARCHIVE_URL") else fail error.bad_request("ARCHIVE_URL isn't set")
  var api = client_for(url)
  if settings.has("ARCHIVE_TOKEN") { api.auth = web.bearer_from_env("ARCHIVE_TOKEN", url) }
  Archive { api }
}

fn client_for(url: Url) -> web.Client {
  retry = web.Retry { statuses: [429, 500, 502, 503, 504] }
  web.Client { site: web.site(url), timeout: 60s, retry, headers: [("cache-control", "no-cache")] }
}

fn path_of(name: Str) -> Url { "/documents/{name}" }

fn Entry.describes(self, content: [u8]) -> Bool {
  codec.hex(sha256.sha256(content)) == @sha256.lower_ascii()
}

// The hash shows that the content is whole, and belongs to the listing's revision.
fn Archive.fetch(self, entry: Entry) -> List<u8> {
  claim if succeeds { entry.describes(result) }

  call = web.Request { max_body: system.no_limit }
  response = @api.request(path_of(entry.name), call) catch e {
    if e.cause is :missing {
      fail Trouble.try_again("{entry.name} is listed, but isn't there")
    }

    fail Trouble.stop("can't read {entry.name}: {e.operator_message()}")
  }

  if not entry.describes(response.body) {
    fail Trouble.try_again("{entry.name} doesn't have the hash that's listed for it")
  }

  response.body
}

// Reads the archive, without fetching again what hasn't changed since `known`.
pub fn Archive.read(self, known: Documents) -> Snapshot {
  claim before web.Client.request(_, _, sent) { sent.method == "GET" }

  // The snapshot has every trip and record that the listing of its revision has, and nothing else.
  claim if succeeds {
    last web.Response.parse_json<Listing> returned listed
      and result.revision == listed.revision
      and every entry in listed.documents {
        if entry.name.ends_with(".trip") or entry.name.ends_with(".join") {
          result.documents.has(entry.name)
        }
      }
      and every name, content in result.documents {
        any entry in listed.documents { entry.name == name and entry.describes(content) }
      }
  }

  call = web.Request { max_body: system.no_limit }
  listing = @api.request("/documents", call).parse_json<Listing>() catch e {
    fail Trouble.stop("can't list the archive: {e.operator_message()}")
  }

  // The writes, the name changes and the choice of a refusal all follow this order, so it mustn't
  // depend on the archive's.
  var entries = listing.documents.filter(entry => is_survey_document(entry.name))
  entries.sort_by(entry => entry.name[..])

  fetched = tasks.map(entries, max_tasks: 8, entry => {
    if known.get(entry.name) is some(content) and entry.describes(content) {
      return (entry.name, copy content)
    }

    (entry.name, @fetch(entry))
  })

  prove every at, entry in entries { fetched[at].0 == entry.name }
  prove every at, entry in entries { entry.describes(fetched[at].1) }
  Snapshot { revision: listing.revision, documents: Map.of_pairs(fetched) }
}

// Saves a document if the whole archive is still at `revision`, and returns the new revision. So a
// write that's repeated or arrives late either lands on what it was planned for, or not at all.
pub fn Archive.write(self, revision: Int, document: Document) -> Int {
  // It sends just this document, and never without its condition.
  claim before web.Client.request(_, path, sent) {
    sent.method == "PUT"
      and path == path_of(document.name)
      and sent.headers.size == 1
      and sent.headers[0].0 == "if-revision"
      and sent.headers[0].1.bytes == signed_decimal(revision)
      and sent.body is :bytes(_, content)
      and content == document.content
  }

  claim if succeeds {
    last web.Response.parse_json<Receipt> returned reply and result == reply.revision
  }

  condition = "{revision}"
  call = web.Request {
    method: "PUT",
    headers: [("if-revision", condition)],
    body: :bytes("application/octet-stream", document.content),
  }

  receipt = @api.request(path_of(document.name), call).parse_json<Receipt>() catch e {
    if e.code == "412" {
      fail Trouble.try_again("other members keep changing the archive")
    }

    reason = "can't save {document.name}: {e.operator_message()}"
    fail if e.had_no_effect() { Trouble.stop(reason) } else { Trouble.try_again(reason) }
  }

  receipt.revision
}
