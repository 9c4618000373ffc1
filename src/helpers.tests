// What the tests of the search, the assignment and the report share.
import random
import ./assignment { Percent, Policy }
import ./runs { Outcome }
import ./search { Plan }
import ./sizes { WholeMib, gib, kib, mib }

pub const usual = Plan { room: 4 * gib, step: 64 * kib, repeats: 5 }

// `at_most` is in bytes.
pub fn policy_of(margin: Percent = 25, at_most: Int? = none) -> Policy {
  Policy { margin, at_most: at_most.map(bytes => WholeMib { bytes }) }
}

pub fn outcome_of(passes: Bool) -> Outcome {
  Outcome { exit: if passes { :exited(0) } else { :killed(6) }, is_answer_right: passes }
}

// Generated amounts of memory, both in MiB.
pub type Mib = Int where 1 <= it <= 17
pub type Spread = Int where 0 <= it <= 8

// An input passes from `need` MiB on, but in the next `spread` MiB only if its luck holds.
pub data Appetite { need: Mib, spread: Spread }

pub fn Appetite.passes(self, limit: Int, edit rng: random.Rng) -> Bool {
  spare = limit / mib - @need
  spare >= @spread or (spare >= 0 and rng.chance(0.7))
}

// A range in which a solution always fails, even if it can pass with less.
pub data Gap { start: Mib, size: Spread }

pub fn Gap.has(self, bytes: Int) -> Bool { @start * mib <= bytes < (@start + @size) * mib }

// One run, in a test's own log.
pub data Tried { solution: Int = 0, input: Int, limit: Int, passed: Bool }
