// both-sign [SCRIPT]
//
// Plays out a script of delays, crashes and cheating in a simulated contract signing, and prints
// what happened and the evidence that each side ends up with.
import cli
import io
import system
import ./guarantees
import ./names { of_node, of_side }
import ./report
import ./script { Script, ScriptError }
import ./simulation { Mistake, Simulation }
import ./terms
import ./tokens { Side }
import ./world { World }

// Plays out a script of a contract signing, and shows the evidence that each side ends up with.
data Options {
  script: cli.File?,  // the script to play, if it isn't on standard input
}

Options is cli.Cli { script as "SCRIPT" }

// The report only begins once the whole script has been played, so a mistake prints none of it.
pub fn play<E>(source: Str, add: fn(Str) fails E) {
  parsed = script.parse(source)
  simulation = simulate_script(parsed)
  unmade_crash_lines = simulation.unmade_crashes().map(index => parsed.steps[index].line)
  report.write(simulation, parsed.contract.text.value, unmade_crash_lines, add)
}

// The claim below doesn't use `Script.text_for`, so a slip there can't change what it promises.
spec fn text_given(parsed: Script, side: Side) -> Text {
  if parsed.own_copies.get(side) is some(text) { text } else { parsed.contract.text.value }
}

fn simulate_script(parsed: Script) -> Simulation {
  // A side is honest unless a line makes it cheat, and nobody can bind it to a text it didn't read.
  claim if succeeds {
    every side: Side {
      terms.is_honest(result.world, side)
        == every step in parsed.steps { step.action != :cheat(side) }
    }
  }

  claim if succeeds {
    every side: Side {
      guarantees.is_only_bound_to(result.world, side, text_given(parsed, side))
    }
  }

  // An honest side has withdrawn just if a line says so.
  claim if succeeds {
    every side: Side {
      if terms.is_honest(result.world, side) {
        terms.has_withdrawn(result.world, side)
          == any step in parsed.steps { step.action == :withdraw(side) }
      }
    }
  }

  // The exchanges that the guarantees cover are the ones that the script asked for.
  claim if succeeds { result.world.settings == parsed.settings }

  // An honest side that can reach the arbiter isn't left waiting, or without the other's contract.
  claim if succeeds {
    every side: Side {
      if result.can_reach_arbiter(side) { guarantees.ends_well(result.world, side) }
    }
  }

  world = World.new(parsed.text_for(:initiator), parsed.text_for(:responder), parsed.settings)
  var simulation = Simulation.new(world)
  for at, step in parsed.steps {
    invariant simulation.has_timers()  // `finish` relies on this to leave nobody waiting.
    invariant simulation.initiator_cancels_at_once()  // So rule 9 holds for every script.
    invariant simulation.world.settings == parsed.settings
    invariant every side: Side {
      if terms.player(simulation.world, side) is :honest(party) {
        party.deal.text.value == parsed.text_for(side)
          and party.has_withdrawn
            == any done in parsed.steps[..at] { done.action == :withdraw(side) }
      }
    }

    simulation.apply(step.action) catch mistake {
      fail ScriptError { line: step.line, message: explain(mistake) }
    }
  }

  simulation.finish()

  // The rest is true of any world, and for either side.
  prove every side: Side {
    if not terms.is_waiting(simulation.world, side) { guarantees.ends_well(simulation.world, side) }
  } by {
    guarantees.outcome_is_fair(simulation.world, side)
  }

  simulation
}

fn explain(mistake: Mistake) -> Text {
  match mistake {
    :nothing_to_repeat(link) => "{of_node(link.from)} has sent {of_node(link.to)} nothing to repeat"
    :is_down(node) => "{of_node(node)} is down"
    :is_up(node) => "{of_node(node)} hasn't crashed"
    :is_honest(side) => "{of_side(side)} follows the rules until: {of_side(side)} cheats"
    :is_cheating(side) => "{of_side(side)} is already cheating"
    :has_withdrawn(side) => "{of_side(side)} has already withdrawn"
  }
}

fn read_script(file: cli.File?) -> List<u8> { io.reader_or_stdin(file?.path()).read_all() }

// Prints the message on standard error, with any control characters escaped, and returns the code.
fn report_error(exit_code: u8, message: Str) -> u8 {
  io.report(exit_code, "both-sign: {system.unquoted_line(message)}")
}

fn main() -> u8 {
  options = cli.read<Options>("both-sign") catch e { return cli.report(e) }
  contents = read_script(options.script) catch e { return report_error(2, "{e}") }
  source = contents.utf8() else return report_error(1, "the script isn't UTF-8")
  io.with_stdout(add => play(source, line => add(line))) catch e {
    return match e {
      ScriptError(mistake) => report_error(1, "line {mistake.line}: {mistake.message}")
      io.Error(reason) => report_error(3, "the output is incomplete: {reason}")
    }
  }

  0
}
