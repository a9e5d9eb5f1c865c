// The command: reads the outlines, saves the maps, and prints the ranking.
import cli
import io
import system
import ./atlas { Atlas }
import ./bounds { Bounds }
import ./choices { Choice }
import ./frames { Width }
import ./geojson
import ./outlines
import ./rasters { Counts }
import ./report
import ./rings { Ring }
import ./rounding { Rounding }
import ./scores { Favor }
import ./sheet
import ./survey { Survey }
import ./trimming

// Ranks map projections by how little they stretch a region.
data Options {
  outlines: cli.File,          // the region's outlines, typed or as GeoJSON
  favor: Favor,                // what matters more
  only: List<(Text, Text)>,    // take the GeoJSON features with this property
  except: List<(Text, Text)>,  // leave out those with this one
  within: Text?,               // erase the land outside this box
  round: cli.AnyText?,         // round centers and parallels to 0.5, 1, 5 or 10 degrees
  out: cli.File?,              // the folder for the pictures, if not maps
  width: Width = 800,          // of each PPM picture, in pixels
  globe: Bool,                 // show the whole globe in the PPM pictures
}

Options is cli.Cli {
  outlines as "OUTLINES",
  favor as "--favor",
  only as "--only KEY=VALUE",
  except as "--except KEY=VALUE",
  within as "--within WEST,SOUTH,EAST,NORTH",
  round as "--round STEP",
  out as "-o --out FOLDER"
}

const sheet_name = "ranking.svg"

// The ways that a run can fail. Each one holds the message for the user.
type Failure = bad_input(Text) | write_failed(Text)

fn parse_rings(name: Str, bytes: [u8], choice: Choice) -> List<Ring> {
  if geojson.is_geojson(bytes) {
    return geojson.parse(bytes, choice) catch e {
      fail Failure.bad_input(match e {
        geojson.Mistake(it) => "{name}: line {it.line}, column {it.column}: {it.problem.message}"
        choices.Unmatched(it) => "{name}: {it.message}"
      })
    }
  }

  if not choice.is_empty() {
    fail Failure.bad_input("{name}: --only and --except need GeoJSON, and these outlines are typed")
  }

  outlines.parse(outlines.decode(bytes)) catch mistake {
    fail Failure.bad_input("{name}: line {mistake.line}: {mistake.problem.message}")
  }
}

fn parse_survey(name: Str, bytes: [u8], choice: Choice, within: Bounds?) -> Survey {
  rings = parse_rings(name, bytes, choice)
  if rings.is_empty() {
    reason = if choice.is_empty() {
      "the file has no polygon"
    } else {
      "no chosen feature has a polygon"
    }

    fail Failure.bad_input("{name}: there's no land, since {reason}")
  }

  survey.of(trimming.land_of(rings, within)) else {
    reason = if within is none {
      "the outlines enclose no area (each edge goes the short way round)"
    } else {
      "no land is left within the box"
    }

    fail Failure.bad_input("{name}: {reason}")
  }
}

fn read_survey(file: cli.File, choice: Choice, within: Bounds?) -> Survey {
  bytes = io.read(file.path()) catch e { fail Failure.bad_input(e.unquoted()) }
  parse_survey(file.text(), bytes, choice, within)
}

fn parse_rounding(text: Str) -> Rounding {
  Rounding.all.first_where(it => it.written == text)
    else fail Failure.bad_input("--round: STEP has to be 0.5, 1, 5 or 10")
}

// The files can be made again, so they aren't synced.
fn save(folder: Path, name: Str, contents: [u8], input: cli.File) {
  path: Path = "{folder}/{name}"
  {
    io.make_folders(folder, durable: false)
    if io.is_same_file(path, input.path()) {
      fail Failure.write_failed("{input.text()}: a picture would replace these outlines")
    }

    io.save(path, contents, durable: false)
  } catch io.Error(e) {
    fail Failure.write_failed(e.unquoted())
  }
}

// cli keeps an option's last value. It could only refuse a repeat of every option, or collect them
// in a List, which its help would say can be repeated.
fn refuse_repeat(option: Str) {
  args = Env.args()
  end = args.find_where(arg => arg == "--") else args.size
  if args[..end].count(arg => arg.cut('=').0 == option) > 1 {
    fail Failure.bad_input("{option} was given twice")
  }
}

fn run(options: Options) {
  for option in ["--within", "--round"] { refuse_repeat(option) }

  within = options.within.map(text => bounds.parse(text)) catch problem {
    fail Failure.bad_input("--within: {problem.message}")
  }

  step = options.round.map(it => parse_rounding(it.text()))
  choice = Choice { only: options.only, except: options.except }
  atlas = Atlas.new(read_survey(options.outlines, choice, within), options.favor, step)
  folder: Path = if options.out is some(named) { named.path() } else { "maps" }

  var saved = List<(Text, Counts)>()
  for entry in atlas.entries {
    picture = atlas.draw(entry, if options.globe { :whole_globe } else { :close_up }, options.width)
    name = "{entry.chart.projection.name.replace("_", "-")}.ppm"
    save(folder, name, picture.ppm(), options.outlines)
    saved.push((name, picture.counts))
  }

  save(folder, sheet_name, sheet.svg(atlas, options.outlines.text()), options.outlines)

  sections = [
    "The region is {report.summary(atlas.survey, atlas.favor)}.\n",
    report.ranking_table(atlas.entries),
    report.pixel_table(saved),
    "{report.advice(atlas.entries).join("\n")}\nAll the maps are side by side in {sheet_name}.\n",
  ]
  io.write_stdout(sections.join("\n")) catch e { fail Failure.write_failed(e.unquoted()) }
}

fn report_error(exit_code: u8, message: Str) -> u8 {
  io.report(exit_code, "fairmap: {system.unquoted_line(message)}")
}

fn main() -> u8 {
  options = cli.read<Options>("fairmap") catch e { return cli.report(e) }
  run(options) catch failure {
    return match failure {
      :bad_input(message) => report_error(2, message)
      :write_failed(message) => report_error(3, message)
    }
  }

  0
}
