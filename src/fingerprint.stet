// A decision sends back a fingerprint of what was on the screen. The names themselves grow with the
// table, and a request has a limit.
import codec
import json { Json }
import sha256

pub fn of<T: Json>(shown: T) -> Text { codec.hex(sha256.sha256(json.encode(shown))) }
