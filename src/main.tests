// These tests run the real main on a simulated machine. They're grouped by subject: the tables, the
// picture, the advisory, the warning about particles, ash above FL550, refusals and lost output.
import random
import server/scenarios { CommandResult, main_host, read_file, run_command, write_file }
import ./geometry { surrounds_square }
import ./model
import ./reading { drawn_outlines, panel_titled }

const eruption = """
  height 9 km
  duration 2 h
  mass 1000 t
  grain 10 um 40 %
  grain 1000 um 60 %
  wind below 4 km from 0 at 10 kt
  wind below 9 km from 270 at 40 kt
  """

const calm = """
  height 3 km
  duration 1 h
  mass 100 t
  grain 10 um 100 %
  wind below 3 km from 0 at 0 kt
  """

const small = "--radius 100 --particles 2000"

fn with_tool(scene: fn()) {
  scenarios.run(main, autostart: false, files: [("in", eruption)], scene)
}

// ---- The tables ----

test "it prints the ledger and the areas at each time, in order and once each" with scenarios {
  with_tool(() => {
    expect run_command("in {small} --at 24h --at 0m --at 1h --at 60m --above 0.01").stdout == """
      Ash in kg   Released  Airborne   Fallen  Off the map
      T+00:00            0         0        0            0
      T+01:00      500,000   316,500  183,500            0
      T+24:00    1,000,000         0  600,500      399,500

      km² above 0.01 mg/m³  SFC-FL200  FL200-FL350  FL350-FL550
      T+00:00                       0            0            0
      T+01:00                   1,300        1,200            0
      T+24:00                       0            0            0

      """
  })
}

test "the usual times, bands and limit are those that the help gives" with scenarios {
  usual = "--at 6h --at 12h --at 18h --band 0-200 --band 200-350 --band 350-550 --above 0.2"
  with_tool(() => {
    expect run_command("in {small}") == run_command("in {small} {usual}")
  })
}

test "it has a column for each band that's asked for, in that order" with scenarios {
  with_tool(() => {
    lines =
      run_command("in {small} --at 1h --above 0.01 --band 200-350 --band 0-200").stdout.lines()
    expect lines[3].ends_with("mg/m³  FL200-FL350  SFC-FL200")
    expect lines[4].words().list() == ["T+01:00", "1,200", "1,300"]
  })
}

test "a small map shows the ash that low winds bring back" with scenarios {
  with_tool(() => {
    write_file(
      "in",
      """
        height 12 km
        duration 3 h
        grain 30 um 40 %
        grain 60 um 35 %
        grain 100 um 25 %
        wind below 5 km from 360 at 25 kt
        wind below 12 km from 180 at 30 kt
        """,
    )
    expect run_command("in --radius 200 --at 18h --particles 2000").stdout == """
      Ash in kg       Released     Airborne       Fallen    Off the map
      T+18:00    2,288,751,204  230,019,502  652,294,095  1,406,437,607

      km² above 0.2 mg/m³  SFC-FL200  FL200-FL350  FL350-FL550
      T+18:00                 16,400            0            0

      """
  })
}

// ---- The picture ----

test "it saves the picture, and the seed decides what's in it" with scenarios {
  with_tool(() => {
    for options in ["", "-o same.svg", "-o other.svg --seed 1"] {
      expect run_command("in {small} --at 1h --above 0.01 {options}").exit_code == 0
    }

    picture = read_file("ash.svg") else panic("it was saved")
    expect picture.contains("T+01:00: ash above 0.01 mg/m³")
    expect picture.contains("Fallen ash at T+01:00")
    expect read_file("same.svg") == picture and read_file("other.svg") != picture
  })
}

test "a map that the ash has left says so" with scenarios {
  with_tool(() => {
    write_file(
      "in",
      "height 9 km\nduration 6 h\ngrain 10 um 100 %\nwind below 9 km from 270 at 40 kt\n",
    )
    expect run_command("in --at 3h --at 18h --radius 500 --particles 2000").exit_code == 0
    picture = read_file("ash.svg") else panic("it was saved")
    expect ["T+03:00", "T+18:00", "Fallen ash"].map(
      title => panel_titled(picture, title).count(">Ash off the map is left out<")
    ) == [0, 1, 1]
  })
}

// ---- The advisory ----

test "with --advisory, a blank line and the advisory follow the tables" with scenarios {
  options = "--at 0m --at 1m --above 0 --band 50-100 --band 0-50 --band 950-1000 --particles 1000"
  with_tool(() => {
    write_file("in", calm)
    expect run_command("in --advisory {options}").stdout == """
      Ash in kg  Released  Airborne  Fallen  Off the map
      T+00:00           0         0       0            0
      T+00:01       1,700     1,700       0            0

      km² above 0 mg/m³  FL050-FL100  SFC-FL050  FL950-FL1000
      T+00:00                      0          0             0
      T+00:01                    100        100             0

      VA ADVISORY
      STATUS: EXER
      PSN: N6454 W01836
      ASH ABOVE: 0 MG/M3
      SIDES: STRAIGHT ONLY ON AN AZIMUTHAL EQUIDISTANT CHART CENTERED ON PSN
      FCST VA CLD T+00:00
      FL050/100 NO VA EXP
      SFC/FL050 NO VA EXP
      FL950/1000 NO VA EXP
      FCST VA CLD T+00:01
      FL050/100 N6502 W01855 - N6502 W01817 - N6446 W01817 - N6446 W01855
      SFC/FL050 N6502 W01855 - N6502 W01817 - N6446 W01817 - N6446 W01855
      FL950/1000 NO VA EXP

      """
  })
}

test "a start changes nothing without --advisory, and neither changes the tables" with scenarios {
  options = "{small} --at 1h --at 3h --above 0.01"
  with_tool(() => {
    write_file("dated", "start 2010-04-14 09:00 UTC\n{eruption}")
    plain = run_command("in {options}")
    expect run_command("dated {options} -o dated.svg") == plain
    expect read_file("dated.svg") == read_file("ash.svg")
    for file in ["in", "dated"] {
      expect run_command("{file} {options} --advisory").stdout
        .starts_with("{plain.stdout}\nVA ADVISORY\n")
    }
  })
}

// The words after a polygon's band. Any other line has none.
fn corners_in(line: Str) -> List<Str> {
  line.words().filter(word => line.contains(" - ") and not word.has('/') and word != "-")
}

test "--round makes each corner a multiple, and changes nothing else" with scenarios {
  command = "in {small} --at 0m --at 1h --at 3h --above 0.01 --advisory"
  step = each(1, 5, 10, 15, 30)
  with_tool(() => {
    write_file("in", "start 2010-04-14 09:00 UTC\nvent 63.63 N 19.62 W\n{eruption}")
    (plain, round) = (run_command(command), run_command("{command} --round {step} -o round.svg"))
    expect CommandResult { ..round, stdout: plain.stdout } == plain
    expect (round == plain) == (step == 1)
    expect read_file("round.svg") == read_file("ash.svg")

    (before, after) = (plain.stdout.lines(), round.stdout.lines())
    expect after.size == before.size
    for i, line in after {
      corners = corners_in(line)
      expect corners.size == corners_in(before[i]).size and line.cut(' ').0 == before[i].cut(' ').0
      expect line == before[i] or not corners.is_empty()
      for word in corners {
        expect word.last_bytes(2).to_int() is some(minutes) and minutes < 60 and minutes % step == 0
      }
    }
  })
}

test "a small cloud isn't flattened by --round 30, though all its corners are nearest to N6500"
    with scenarios {
  with_tool(() => {
    write_file("in", calm)
    expect run_command(
      "in --advisory --round 30 --at 1m --above 0 --band 0-50 --particles 1000"
    ).stdout.ends_with("SFC/FL050 N6500 W01900 - N6500 W01830 - N6430 W01800 - N6430 W01900\n")
  })
}

// ---- The warning about particles ----

test "it warns when there are too few particles for the limit" with scenarios {
  with_tool(() => {
    expect run_command("in --radius 100 --particles 32").stderr.contains("try more --particles")
    expect run_command("in --radius 100 --particles 33").stderr == ""
  })
}

test "it goes by the heaviest particle that there is, and not by the average" with scenarios {
  with_tool(() => {
    // A cell may hold 1.524 kg, and most of these particles weigh 2.
    fine = "--at 0m --radius 5 --square 1 --above 0.001 --particles 510000"
    expect run_command("in {fine}").stderr.contains("try more --particles")

    // A cell may hold 762 t, and the two grain sizes get particles of 400 and 600.
    expect run_command("in --radius 100 --above 5 --particles 1").stderr == ""
  })
}

test "it warns just when one of the model's particles would put a cell above the limit" (seed: u64)
    with scenarios {
  var rng = random.new(seed)
  (particles, percent, micrograms) = (rng.between(1, 12), rng.below(101), rng.below(20))

  // A cell is 1.524 cubic km, so this makes the average particle about enough to fill one.
  kilograms = max(particles * micrograms * 1524 / 1000 + rng.between(-10, 30), 1)
  text = eruption
    .replace("1000 t", "{kilograms}e-3 t")
    .replace("10 um 40", "10 um {percent}")
    .replace("1000 um 60", "1000 um {100 - percent}")
  masses = [0, 1].flat_map(place => model.particle_masses(scenario.parse(text), place, particles))
  with_tool(() => {
    write_file("in", text)
    outcome = run_command(
      "in --at 0m --radius 1 --square 1 --above {micrograms}e-3 --particles {particles}"
    )
    expect outcome.exit_code == 0
    expect outcome.stderr.contains("try more --particles")
      == masses.any(mass => 1000 * mass > 1524 * micrograms)
  })
}

// ---- Ash above FL550 ----

const high_warning = "ash: the column rises above FL550, so use --band to see the ash up there\n"
const drift_warning = "ash: some ash drifts above FL550, so use --band to see the ash up there\n"

fn with_column(km: Str, scene: fn()) {
  with_tool(() => {
    write_file("in", eruption.replace("height 9", "height {km}").replace("below 9", "below 40"))
    scene()
  })
}

test "it warns when the column, rounded to meters, is above FL550" with scenarios {
  (km, warns) = each(
    ("0.1", false),
    ("16.764", false),
    ("16.7644", false),
    ("16.7645", true),
    ("16.765", true),
    ("40", true),
  )

  with_column(km, () => {
    outcome = run_command("in {small} --at 0m --at 1m")
    expect outcome.exit_code == 0 and outcome.stderr == if warns { high_warning } else { "" }
  })
}

test "any --band silences that warning and the note, and nothing else changes" with scenarios {
  command = "in {small} --at 1h --above 0.01"
  with_column("20", () => {
    expect run_command("{command} --band 0-50").stderr == ""

    quiet = run_command("{command} --band 0-200 --band 200-350 --band 350-550 -o quiet.svg")
    expect quiet.stderr == ""
    expect run_command(command) == CommandResult { ..quiet, stderr: high_warning }
    (some(noted), some(plain)) =
      (read_file("ash.svg"), read_file("quiet.svg")) else panic("they were saved")
    expect noted.contains("is left out") and not plain.contains("is left out")
    expect reading.without_notes(noted) == reading.without_notes(plain)
  })
}

test "it comes after the warning about too few particles" with scenarios {
  with_column("20", () => {
    expect run_command("in --at 1m --particles 32").stderr
      == "ash: one particle is enough to put a cell above the limit, so try more --particles\n"
        + high_warning
  })
}

test "ash that drifts above FL550 from a lower column is mentioned, unless there's a --band"
    with scenarios {
  with_tool(() => {
    write_file(
      "in",
      "height 16.5 km\nduration 6 h\ngrain 10 um 100 %\nwind below 16.5 km from 270 at 40 kt\n",
    )
    outcome = run_command("in --advisory --at 18h --particles 8000")
    expect outcome.stderr.ends_with(drift_warning)
    expect outcome.stdout.ends_with("\nRMK: ASH ABOVE FL550 IS LEFT OUT\n")
    expect read_file("ash.svg")?.count(">Ash above FL550 is left out<") == 1

    banded = run_command("in --advisory --at 18h --particles 8000 --band 350-550")
    expect not banded.stderr.contains("FL550") and not banded.stdout.contains("RMK")
    expect read_file("ash.svg")?.count("left out") == 0
  })
}

test "with no --band, each cell above the limit is outlined, or else its time says what's left out" (
  seed: u64,
) with scenarios {
  var rng = random.new(seed)
  meters = [rng.between(100, 40_000), rng.between(16_600, 16_800), 16_764][rng.below(3)]
  text = """
    height {meters}e-3 km
    duration 0.5 h
    mass 400 t
    grain {[1, 30, 300][rng.below(3)]} um 100 %
    wind below 16 km from {rng.below(360)} at {rng.below(40)} kt
    wind below 40 km from {rng.below(360)} at {rng.below(80)} kt
    """
  (grid, limit) = (Grid.covering(100, 10), [Concentration(0), 0.007, 0.02][rng.below(3)])
  times: List<Minute> = [0, 10, 45, 120]
  counts = model.counts(scenario.parse(text), grid, 400, seed, times)
  options = "--radius 100 --particles 400 --seed {seed} --above {limit}"
  with_advisory = rng.below(2) == 0
  with_tool(() => {
    write_file("in", text)
    at = times.map(time => "--at {time}m").join(" ")
    outcome = run_command("in {options} {at} {if with_advisory { "--advisory" } else { "" }}")
    picture = read_file("ash.svg") else panic("it was saved")
    parts = outcome.stdout.split_text("FCST VA CLD ").list()
    var is_any_left_out = false
    for i, count in counts {
      is_left_out = count.cells_above(limit, grid).any(((column, row, level)) => {
        not usual_bands.any(band => {
          band.bottom <= level < band.top
            and surrounds_square(drawn_outlines(picture, times[i], band), column, row)
        })
      })

      panel = panel_titled(picture, "{units.time_label(times[i])}: ash above")
      expect panel.count(">Ash above FL550 is left out<") == Int(is_left_out)
      if with_advisory {
        expect parts[i + 1].count("RMK: ASH ABOVE FL550 IS LEFT OUT\n") == Int(is_left_out)
      }

      is_any_left_out = is_any_left_out or is_left_out
    }

    expect not panel_titled(picture, "Fallen ash").contains("FL550")
    expect outcome.stderr.count(high_warning) == Int(meters > 16_764)
    expect outcome.stderr.count(drift_warning) == Int(meters <= 16_764 and is_any_left_out)
  })
}

// ---- Refusals ----

test "a mistake in the scenario is refused with its place" with scenarios {
  with_tool(() => {
    write_file("high", eruption.replace("height 9", "height 90"))
    expect run_command("high") == CommandResult {
      exit_code: 1,
      stderr: "ash: high:1: the height has to be a number from 0.1 to 40\n",
    }

    write_file("empty", "")
    expect run_command("empty")
      == CommandResult { exit_code: 1, stderr: "ash: empty: a line like `height 9 km` is needed\n" }
    expect run_command("x")
      == CommandResult { exit_code: 2, stderr: "ash: \"x\": no such file or folder\n" }
  })
}

test "a wrong or second start is a mistake in the scenario" with scenarios {
  (starts, line) = each(("start 2027-02-29 09:00 UTC\n", 1), ("start 2010-04-14 09:00 UTC\n", 2))
  with_tool(() => {
    write_file("in", starts.repeat(line) + calm)
    outcome = run_command("in --advisory")
    expect outcome.exit_code == 1 and outcome.stdout == ""
    expect outcome.stderr.starts_with("ash: in:{line}: the start")
  })
}

test "an option that's out of range is refused by name" with scenarios {
  (option, value) = each(
    ("--at", "90s"),
    ("--at", "8785h"),
    ("--band", "0-210"),
    ("--above", "0.0001"),
    ("--above", "-1"),
    ("--radius", "3001"),
    ("--square", "0"),
    ("--square", "2"),
    ("--particles", "0"),
    ("--particles", "100000001"),
  )

  with_tool(() => {
    outcome = run_command("in {option} {value}")
    expect outcome.exit_code == 2 and outcome.stdout == ""
    expect outcome.stderr.lines()[0].contains(option)
  })
}

test "--round takes only its five values, and is refused without --advisory" with scenarios {
  with_tool(() => {
    write_file("in", calm)
    wrong: List<Text> = ["20", "0", "2", "60", "-5", "7.5", "ten"]
    for value in wrong {
      outcome = run_command("in --advisory --round {value}")
      expect outcome.exit_code == 2 and outcome.stdout == ""
      expect outcome.stderr.lines()[0].contains("--round")
    }

    for value in wrong + ["1", "5", "10", "15", "30"] {
      outcome = run_command("in --round {value}")
      expect outcome.exit_code == 2 and outcome.stdout == ""
      expect outcome.stderr.lines()[0].contains("--advisory")
    }

    expect read_file("ash.svg") is none
    expect run_command("--help").stdout.contains("--round MINUTES")
  })
}

test "the picture can't take the scenario's place" with scenarios {
  with_tool(() => {
    expect run_command("in -o ./in")
      == CommandResult { exit_code: 2, stderr: "ash: the picture would overwrite the scenario\n" }
    expect read_file("in") == eruption
  })
}

// ---- Lost output ----

test "a picture that can't be saved is lost output" with scenarios {
  with_tool(() => {
    outcome = run_command("in {small} -o nowhere/ash.svg")
    expect outcome.exit_code == 3 and outcome.stderr.starts_with("ash: output was lost")
  })
}

test "a picture whose name can't even be looked up is lost output too" with scenarios {
  with_tool(() => {
    expect run_command("in {small} -o {"a".repeat(300)}").exit_code == 3
  })
}

type Obstacle = long_name | no_folder | file_for_folder | is_folder | denied | full_disk

test "whatever keeps the picture from being saved, it exits with 3 and leaves the old one"
    with scenarios {
  obstacle = each(Obstacle.all)
  out: Text = match obstacle {
    :long_name => "a".repeat(256)
    :no_folder => "nowhere/ash.svg"
    :file_for_folder => "ash.svg/ash.svg"
    :is_folder => "."
    :denied | :full_disk => "ash.svg"
  }

  with_tool(() => {
    write_file("ash.svg", "old")
    main_host().edit_disk(disk => {
      if obstacle is :denied { disk.denied = ["ash.svg"] }
      if obstacle is :full_disk { disk.free_bytes = 0 }
    })

    outcome = run_command("in {small} --at 1m -o {out}")
    expect outcome.exit_code == 3 and outcome.stderr.starts_with("ash: output was lost")
    expect outcome.stdout == "" and read_file("ash.svg") == "old"
  })
}

test "a kill, a power cut or a failing disk leaves the old picture or the whole new one"
    with scenarios {
  with_tool(() => {
    write_file("ash.svg", "old")
    scenarios.check_all_or_nothing("in --radius 10 --particles 40 --at 1m")
  })
}
