// Puts the parts of the report in order. What matters most comes last, where a terminal shows it.
import ./lifetimes
import ./replay { Replay }

pub fn print<E>(replay: Replay, say: fn(Str) fails E) {
  lifetimes.print(replay, say)
  warnings = replay.gaps.warnings()
  if not warnings.is_empty() {
    say("")
    say("Warnings")
    for warning in warnings { say("  {warning}") }
  }
}
