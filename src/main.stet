// The command: reads the outlines, and prints the ranking.
import cli
import io
import system
import ./outlines
import ./ranking
import ./report
import ./scores { Favor }
import ./survey { Survey }

// Ranks map projections by how little they stretch a region.
data Options {
  outlines: cli.File,  // the region's outlines, in latitude and longitude
  favor: Favor,        // what matters more
}

Options is cli.Cli { outlines as "OUTLINES", favor as "--favor" }

// The ways that a run can fail. Each one holds the message for the user.
type Failure = bad_input(Text) | write_failed(Text)

fn read_survey(file: cli.File) -> Survey {
  text = io.read_text(file.path()) catch e { fail Failure.bad_input(e.unquoted()) }
  rings = outlines.parse(text) catch mistake {
    fail Failure.bad_input("{file.text()}: line {mistake.line}: {mistake.problem.message}")
  }

  survey.of(rings) else fail Failure.bad_input(
    "{file.text()}: the outlines enclose no area (each edge goes the short way round)"
  )
}

fn run(options: Options) {
  region = read_survey(options.outlines)
  entries = ranking.rank(region, options.favor)
  sections = [
    "The region is {report.summary(region, options.favor)}.\n",
    report.ranking_table(entries),
    "{report.advice(entries).join("\n")}\n",
  ]
  io.write_stdout(sections.join("\n")) catch e { fail Failure.write_failed(e.unquoted()) }
}

fn report_error(exit_code: u8, message: Str) -> u8 {
  io.report(exit_code, "fairmap: {system.unquoted_line(message)}")
}

fn main() -> u8 {
  options = cli.read<Options>("fairmap") catch e { return cli.report(e) }
  run(options) catch failure {
    return match failure {
      :bad_input(message) => report_error(2, message)
      :write_failed(message) => report_error(3, message)
    }
  }

  0
}
