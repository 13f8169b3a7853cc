// Saved rows, for the tests that need no server. Each takes its day as a day of February.
import ../records { Clearance, Destruction, Move, Signature, Strike, Suspicion }
import ./dates { february, march }

pub const first_of_march = march(1).start_of_day()

pub fn signed_by(by: Str) -> Signature { Signature { by, at: first_of_march } }

pub fn struck_by(by: Str) -> Strike { Strike { reason: "A slip", signed: signed_by(by) } }

pub fn cals_move(from: Str, to: Str, day: Int) -> Move {
  Move { from, to, frames: 1, day: february(day), signed: signed_by("cal") }
}

pub fn suspicion_of(hive: Str, day: Int) -> Suspicion {
  Suspicion { hive, since: february(day), reason: "Ropy brood", signed: signed_by("bea") }
}

pub fn clearance_of(hive: Str, day: Int) -> Clearance {
  Clearance { hive, day: february(day), reason: "Tested clean", signed: signed_by("bea") }
}

pub fn destruction_of(hive: Str, day: Int) -> Destruction {
  Destruction { hive, day: february(day), reason: "Burned", signed: signed_by("bea") }
}
