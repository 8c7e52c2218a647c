// Volumes for the other tests.
import ./calls
import ./volume { Volume }

// Returns a new volume after calls such as "mkdir /a; create /a/b".
pub fn made_by(line: Str) -> Volume { calls.run_all(Volume.new(), calls.parse_all(line)) }
