// Values and helpers that the tests of several modules share.
import ./party { Settings }
import ./report
import ./simulation { Action, Simulation }
import ./tokens { Deal }
import ./world { World }

pub const bicycle_text = "A bicycle for $80"
pub const bargain_text = "A bicycle for $8"

pub fn bicycle() -> Deal { Deal.new(1, bicycle_text) }
pub fn bargain() -> Deal { Deal.new(1, bargain_text) }
pub fn other_bicycle() -> Deal { Deal.new(2, bicycle_text) }

// Two honest parties who agree on the bicycle.
pub fn agreed(settings: Settings = Settings {}) -> World {
  World.new(bicycle_text, bicycle_text, settings)
}

// Two honest parties who disagree on its price.
pub fn disagreed(settings: Settings = Settings {}) -> World {
  World.new(bicycle_text, bargain_text, settings)
}

// Takes the actions, and then runs until nothing more can happen.
pub fn run(actions: [Action], take world: World = agreed()) -> Simulation {
  var simulation = Simulation.new(world)
  for action in actions { simulation.apply(action) }
  simulation.finish()
  simulation
}

// There's no script here, so a note on a crash gives its action's index in place of a line.
pub fn whole_report(simulation: Simulation, contract: Str) -> Text {
  var printed = ""
  report.write(simulation, contract, simulation.unmade_crashes(), line => printed.add(line))
  printed
}
