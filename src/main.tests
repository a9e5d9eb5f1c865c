// These tests run the real main on a simulated machine.
import server/scenarios { CommandResult, read_file, read_file_bytes, run_command, write_file }
import ./atlas { Zoom }
import ./charts { Projection }
import ./helpers { survey_of }

const pacific = "outline\n35 150\n35 -150\n50 -150\n50 150\n"

fn with_tool(scene: fn()) {
  scenarios.run(
    main,
    autostart: false,
    files: [
      ("pacific", pacific),
      ("flat", "outline\n-60 180\n0 180\n60 180\n"),
      ("swapped", "outline\n160 30\n"),
    ],
    scene,
  )
}

test "the winner depends on what matters more" with scenarios {
  set_time_limit(120s)
  with_tool(() => {
    expect run_command("pacific --favor area --width 16").stdout.contains("Fairest: Albers")
    expect run_command("pacific --favor shape --width 16").stdout
      .contains("Fairest: Lambert conformal")
  })
}

test "each projection's picture is saved, and its printed counts match it" with scenarios {
  set_time_limit(120s)
  with_tool(() => {
    printed = run_command("pacific --favor area --width 40 --globe -o atlas/new").stdout
    rows = printed.lines().filter(line => line.contains(".ppm"))
    expect rows.size == 12
    for row in rows {
      words = row.words().list()
      counts = words[1..].filter_map(word => word.replace(",", "").to_int())
      expect counts.size == 3 and counts.sum() == 40 * 30

      file = read_file_bytes("atlas/new/{words[0]}") else panic("{words[0]} wasn't saved")
      body = file.strip_prefix("P6\n40 30\n255\n") else panic("{words[0]} has a bad header")
      expect body.size == 40 * 30 * 3
      expect body.chunks(3).filter(rgb => rgb == [28, 34, 48]).size == counts[2]
    }
  })
}

table file_name(projection: Projection) -> Str {
  :azimuthal_equal_area   => "azimuthal-equal-area.ppm"
  :stereographic          => "stereographic.ppm"
  :azimuthal_equidistant  => "azimuthal-equidistant.ppm"
  :orthographic           => "orthographic.ppm"
  :albers                 => "albers.ppm"
  :conformal_conic        => "conformal-conic.ppm"
  :bonne                  => "bonne.ppm"
  :transverse_mercator    => "transverse-mercator.ppm"
  :mercator               => "mercator.ppm"
  :cylindrical_equal_area => "cylindrical-equal-area.ppm"
  :equirectangular        => "equirectangular.ppm"
  :mollweide              => "mollweide.ppm"
}

test "each file and each printed row is its own map's, at the zoom that was asked for"
    with scenarios {
  set_time_limit(120s)
  (options, favor, zoom, step) = each<(Str, Favor, Zoom, Rounding?)>(
    ("--favor area", Favor.area, Zoom.close_up, none),
    ("--favor shape --globe", Favor.shape, Zoom.whole_globe, none),
    ("--favor area --globe --round 10", Favor.area, Zoom.whole_globe, Rounding.ten),
  )
  expected = Atlas.new(survey_of(pacific), favor, step)
  with_tool(() => {
    printed = run_command("pacific {options} --width 32").stdout
    expect printed.starts_with(
      "The region is about 8,180,000 km², where {favor.name} matters more."
    )
    expect printed.contains(report.ranking_table(expected.entries))
    expect read_file("maps/ranking.svg") == sheet.svg(expected, "pacific")

    rows = printed.lines().filter(line => line.contains(".ppm"))
    for at, entry in expected.entries {
      (name, picture) = (file_name(entry.chart.projection), expected.draw(entry, zoom, 32))
      counts = picture.counts
      expect read_file_bytes("maps/{name}") == picture.ppm()
      expect rows[at].words().list().join(" ")
        == "{name} {counts.inside} {counts.outside} {counts.off_globe}"
    }
  })
}

test "a picture that can't be saved is an error, and never replaces the outlines" with scenarios {
  set_time_limit(120s)
  with_tool(() => {
    expect run_command("pacific --favor area --width 16 -o flat").exit_code == 3

    write_file("bonne.ppm", "outline\n0 0\n0 1\n1 1")
    expect run_command("bonne.ppm --favor area --width 16 -o .") == CommandResult {
      exit_code: 3,
      stderr: "fairmap: bonne.ppm: a picture would replace these outlines\n",
    }
  })
}

fn refusal(message: Str) -> CommandResult {
  CommandResult { exit_code: 2, stderr: "fairmap: {message}\n" }
}

test "bad input is refused" with scenarios {
  with_tool(() => {
    expect run_command("x --favor area") == refusal("x: no such file or folder")
    expect run_command("swapped --favor area")
      == refusal("swapped: line 2: a latitude is from -90 to 90, and comes before its longitude")
    write_file("latin", concat(["# Ivory Coast\noutline C", [0xf4], "te\n0 0\n0 1\n1 1"]))
    expect run_command("latin --favor area") == refusal("latin: line 2: this line isn't UTF-8 text")
    expect run_command("flat --favor area")
      == refusal("flat: the outlines enclose no area (each edge goes the short way round)")
    expect run_command("pacific").exit_code == 2
    expect run_command("pacific --favor size").exit_code == 2
    expect run_command("pacific --favor area --width 15").exit_code == 2
  })
}

test "an edge of a whole turn is refused with what to do, and nothing is written" with scenarios {
  (text, line) = each(
    ("outline\n30 -180\n30 -60\n30 60\n30 180\n50 180\n50 -180\n", 6),
    ("outline\n-60 -180\n-60 180\n60 180\n60 -180\n", 2),
  )
  with_tool(() => {
    write_file("band", text)
    expect run_command("band --favor area") == refusal(
      "band: line {line}: the edge from this corner to the next could span 0 or 360 degrees of "
        + "longitude, so add corners along the way, or write both longitudes alike"
    )
    expect_nothing_written()
  })
}

fn expect_nothing_written() {
  expect read_file("maps/ranking.svg") is none
  expect Projection.all.all(it => read_file_bytes("maps/{file_name(it)}") is none)
}

test "a bad box is refused, and so is one that leaves no land" with scenarios {
  with_tool(() => {
    expect run_command("pacific --favor area --within -10,60,30,35")
      == refusal("--within: SOUTH has to be below NORTH")
    expect run_command("pacific --favor area --within -150,35,150,50")
      == refusal("pacific: no land is left within the box")
    expect_nothing_written()
  })
}

test "any other step is refused with the four, and nothing is written" with scenarios {
  step = each("3", "0", "-1", "1.0", ".5", "0.50", "05", "+5", "1e1", "5°", "five", "-x", "--globe")
  with_tool(() => {
    expect run_command("pacific --favor area --round {step}")
      == refusal("--round: STEP has to be 0.5, 1, 5 or 10")
    expect_nothing_written()
  })
}

test "a second box or step is refused, and so is a corner that's written as a name" with scenarios {
  with_tool(() => {
    write_file("wide.txt", "outline\n45 30\n45 120\n70 120\n70 30\n")
    expect run_command("wide.txt --favor area --within 30,40,60,70 --within 100,40,120,70")
      == refusal("--within was given twice")
    write_file("fiji.txt", "outline\n-14 172\n-15 187\n-23 184\n-21 176\n")
    expect run_command("fiji.txt --favor area --round 1 --round 5")
      == refusal("--round was given twice")
    write_file("square.txt", "# A square of four corners.\noutline 0 0\n0 10\n10 10\n10 0\n")
    expect run_command("square.txt --favor area") == refusal(
      "square.txt: line 2: a name can't be two numbers, so put this corner on a line of its own"
    )
    expect_nothing_written()
  })
}

test "no box or step is dropped, however it's written and wherever it comes" with scenarios {
  set_time_limit(120s)
  (option, values) =
    each(("--within", ["-180,0,180,45", "160,0,170,90", "nowhere"]), ("--round", ["1", "10", "3"]))
  spellings = values.flat_map(value => ["{option} {value}", "{option}={value}"])
  with_tool(() => {
    for first in spellings {
      for second in spellings {
        for command in [
          "pacific --favor area {first} {second}",
          "{first} --favor area {second} {first} -- pacific",
        ] {
          expect run_command(command) == refusal("{option} was given twice")
        }
      }
    }

    expect_nothing_written()
  })
}

test "one box and one step aren't a repeat, and other options still take their last value"
    with scenarios {
  with_tool(() => {
    options = "--within 0,0,9,9 --round 1 --favor area --favor shape --width 16 --width 20"
    expect run_command("{options} -- --round") == refusal("--round: no such file or folder")
  })
}

test "a mistake in GeoJSON is refused with its line and its column" with scenarios {
  with_tool(() => {
    write_file(
      "open.geojson",
      `{"type":"Feature","properties":{"NAME":"Réunion"},"geometry":{"type":"Polygon",`
        + `"coordinates":[[[55.2,-21.4],[55.8,-21.4],[55.8,-20.9],[55.2,-20.9]]]}}`,
    )
    expect run_command("open.geojson --favor shape")
      == refusal("open.geojson: line 1, column 95: a ring has to end on its first position")
    write_file("city", `{"type":"Point","coordinates":[2.35,48.86]}`)
    expect run_command("city --favor shape")
      == refusal("city: there's no land, since the file has no polygon")
    expect_nothing_written()
  })
}

test "a choice is refused if it matches nothing or leaves no land, and for typed outlines"
    with scenarios {
  with_tool(() => {
    write_file("sum", `{"type":"Feature","properties":{"SUM":"1+1=2"},"geometry":null}`)
    expect run_command("sum --favor area --only SUM=1+1=2")
      == refusal("sum: there's no land, since no chosen feature has a polygon")
    expect run_command("sum --favor area --only SUM=1+1=2 --except SUM=2")
      == refusal(`sum: --except SUM=2 matches no feature: the values of SUM are "1+1=2"`)
    expect run_command("sum --favor area --only SUM").exit_code == 2
    expect run_command("pacific --favor area {each("--only", "--except")} NAME=Fiji")
      == refusal("pacific: --only and --except need GeoJSON, and these outlines are typed")
    expect_nothing_written()
  })
}

test "an outline that covers no land still has its mistakes reported" with scenarios {
  with_tool(() => {
    write_file("dot", pacific + "outline\n5 5\n5 5\n")
    expect run_command("dot --favor area")
      == refusal("dot: line 6: an outline or a hole needs at least three corners")
    write_file("dot.json", `{"type":"Polygon","coordinates":[[[5,5],[5,5],[5,5]]]}`)
    expect run_command("dot.json --favor area")
      == refusal("dot.json: line 1, column 34: a ring needs at least four positions")
  })
}
