// A short stand-in for a screen's results, by which the page and the server can compare theirs.
import json { Json }
import xxh

pub type Fingerprint = u32

pub fn of<T: Json>(results: T) -> Fingerprint { xxh.xxh32(json.encode(results)) }
