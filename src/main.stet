// both-sign [SCRIPT]
//
// Plays out a script of delays, crashes and cheating in a simulated contract signing, and prints
// what happened and the evidence that each side ends up with.
import cli
import io
import system
import ./names { of_node, of_side }
import ./report
import ./script { ScriptError }
import ./simulation { Mistake, Simulation }
import ./world { World }

// Plays out a script of a contract signing, and shows the evidence that each side ends up with.
data Options {
  script: cli.File?,  // the script to play, if it isn't on standard input
}

Options is cli.Cli { script as "SCRIPT" }

fn play(source: Str) -> Text {
  parsed = script.parse(source)
  world = World.new(names.this_exchange, parsed.text_for(:initiator), parsed.text_for(:responder))
  var simulation = Simulation.new(world)
  for step in parsed.steps {
    simulation.apply(step.action) catch mistake {
      fail ScriptError { line: step.line, message: explain(mistake) }
    }
  }

  simulation.finish()
  report.describe(simulation, parsed.contract.text.value)
}

fn explain(mistake: Mistake) -> Text {
  match mistake {
    :nothing_to_repeat(link) => "{of_node(link.from)} has sent {of_node(link.to)} nothing to repeat"
    :is_down(node) => "{of_node(node)} is down"
    :is_up(node) => "{of_node(node)} hasn't crashed"
    :is_honest(side) => "{of_side(side)} follows the rules until: {of_side(side)} cheats"
    :is_cheating(side) => "{of_side(side)} is already cheating"
  }
}

fn read_script(file: cli.File?) -> List<u8> { io.reader_or_stdin(file?.path()).read_all() }

// Prints the message on standard error, with any control characters escaped, and returns the code.
fn report_error(exit_code: u8, message: Str) -> u8 {
  io.report(exit_code, "both-sign: {system.unquoted_line(message)}")
}

fn main() -> u8 {
  options = cli.read<Options>("both-sign") catch e { return cli.report(e) }
  contents = read_script(options.script) catch e { return report_error(2, "{e}") }
  source = contents.utf8() else return report_error(1, "the script isn't UTF-8")
  output = play(source) catch e { return report_error(1, "line {e.line}: {e.message}") }
  io.with_stdout(add => add(output)) catch e {
    return report_error(3, "the output is incomplete: {e}")
  }

  0
}
