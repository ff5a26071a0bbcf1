// Values and helpers that the tests of several modules share.
import ./report
import ./simulation { Simulation }
import ./tokens { Deal }

pub fn bicycle() -> Deal { Deal.new(1, "A bicycle for $80") }
pub fn bargain() -> Deal { Deal.new(1, "A bicycle for $8") }
pub fn other_bicycle() -> Deal { Deal.new(2, "A bicycle for $80") }

// There's no script here, so a note on a crash gives its action's index in place of a line.
pub fn whole_report(simulation: Simulation, contract: Str) -> Text {
  var printed = ""
  report.write(simulation, contract, simulation.unmade_crashes(), line => printed.add(line))
  printed
}
