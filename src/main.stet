// The command: reads the outlines, and reports on them.
import cli
import io
import system
import ./outlines

// Ranks map projections by how little they stretch a region.
data Options {
  outlines: cli.File,  // the region's outlines, in latitude and longitude
}

Options is cli.Cli { outlines as "OUTLINES" }

// The ways that a run can fail. Each one holds the message for the user.
type Failure = bad_input(Text) | write_failed(Text)

fn read_rings(file: cli.File) -> List<outlines.Ring> {
  text = io.read_text(file.path()) catch e { fail Failure.bad_input(e.unquoted()) }
  outlines.parse(text) catch mistake {
    fail Failure.bad_input("{file.text()}: line {mistake.line}: {mistake.problem.message}")
  }
}

fn run(options: Options) {
  rings = read_rings(options.outlines)
  io.write_stdout("{rings.size.with_noun("ring", "rings")}\n") catch e {
    fail Failure.write_failed(e.unquoted())
  }
}

fn report_error(exit_code: u8, message: Str) -> u8 {
  io.report(exit_code, "fairmap: {system.unquoted_line(message)}")
}

fn main() -> u8 {
  options = cli.read<Options>("fairmap") catch e { return cli.report(e) }
  run(options) catch failure {
    return match failure {
      :bad_input(message) => report_error(2, message)
      :write_failed(message) => report_error(3, message)
    }
  }

  0
}
