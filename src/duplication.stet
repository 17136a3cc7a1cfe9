// The duplication server, which copies books onto cartridges.
import error
import json { Json }
import web
import ./catalog { BookId }
import ./failure { Failure }
import ./wire { Id }

pub type Duplicator { api: web.Client }

pub fn from_settings() -> Duplicator {
  api = web.from_env(url: "DUPLICATION_URL", bearer: "DUPLICATION_TOKEN") catch e {
    fail Failure.bad_setting("{e}")
  }

  Duplicator { api: wire.with_retries(api) }
}

pub type Progress = working | done(Copy) | failed
pub data Copy { cartridge: Id, loaded: List<Id> }
pub Progress is Json { tag = :member("state") }

data NewOrder is Json { books: List<BookId> }

// Asks how an order is going, and places it if the server doesn't have it, whether it was never
// sent or has gone missing there. The server makes one cartridge for each name, however often it's
// asked, so a lost reply does no harm.
pub fn Duplicator.pursue(self, name: Str, books: [BookId]) -> Progress {
  @api.get_json<Progress>("/orders/{name}") catch error.Error { cause: :missing, .. } {
    body = json.encode(NewOrder { books })
    call = web.Request { method: "PUT", body: :json(body) }
    answer = @api.request("/orders/{name}", call) catch e {
      if e.code == "422" { return :failed }  // It will never make this order.
      fail e
    }

    answer.parse_json<Progress>()
  }
}

// Says whether the server would have failed the same way for any order. It may answer 500, or
// something unreadable, because of just one.
pub fn is_outage(e: error.Error) -> Bool {
  status = e.code.to_int() else return e.cause is not :invalid
  status is 401 | 403 | 408 | 429 | 502 | 503 | 504
}
