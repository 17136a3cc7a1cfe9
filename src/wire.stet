// What the two servers' clients have in common.
import web

// An id from a server. It's printed as it is, so it can't hold anything that would garble a list.
pub type Id = Text where is_id(it), "must be some printable text"

fn is_id(text: Str) -> Bool {
  not text.is_blank() and not text.chars.any(c => c.is_unsafe_to_print())
}

// Every call that we make is safe to repeat.
pub fn with_retries(take api: web.Client) -> web.Client {
  web.Client { ..api, retry: web.Retry { max_attempts: 3, statuses: [429, 500, 502, 503, 504] } }
}
