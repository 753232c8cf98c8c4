// ash SCENARIO [OPTIONS]
//
// Exits with 1 for a mistake in the scenario, with 2 for a wrong option or a file that can't be
// read, and with 3 if output was lost.
import cli
import io
import system
import unix { Stderr }
import ./bands { Band, Concentration, usual_bands }
import ./chart
import ./forecast { Request }
import ./grid { Grid, SquareKm, max_radius_km, max_reach }
import ./notices
import ./position { Step }
import ./release { Particles }
import ./report
import ./scenario { Mistake }
import ./units { Minute, max_minutes }

type Time = Duration
  where 0s <= it <= 1m * max_minutes and it.micros() % 60_000_000 == 0,
    "has to be whole minutes, from 0m to 8784h"

type RadiusKm = Int where 1 <= it <= max_radius_km

// Carries an eruption's ash through layered winds, and draws where it goes.
data Options {
  scenario: cli.File,
  out: cli.File?,                    // where to save the picture (default: ash.svg)
  at: List<Time>,                    // a time since the start, such as 90m (default: 6h, 12h, 18h)
  band: List<Band>,                  // flight levels to outline (default: 0-200, 200-350, 350-550)
  above: Concentration = 0.2,        // outline the ash above this many mg/m^3
  radius: RadiusKm = 1500,           // how far the map reaches from the vent
  square: SquareKm = 10,             // the width of the map's squares
  particles: Particles = 1_000_000,  // more give smoother outlines
  seed: u64 = 0,                     // chooses the random nudges
  advisory: Bool,                    // also write an advisory, and draw its polygons
  round: Text?,                      // round the advisory's corners: 1 (default), 5, 10, 15 or 30
}
  where radius <= max_reach * square, "--radius can be at most 500 times --square",
    advisory or round is none, "--round needs --advisory"

Options is cli.Cli {
  scenario as "SCENARIO",
  out as "-o --out",
  at as "--at TIME",
  band as "--band FL-FL",
  above as "--above MG",
  radius as "--radius KM",
  square as "--square KM",
  round as "--round MINUTES"
}

const usual_times: List<Minute> = [6 * 60, 12 * 60, 18 * 60]

fn Options.request(self) -> Request {
  var times = @at.map(time => Minute(time.seconds() / 60)).sorted()
  times.dedup()

  // allow(slow-guard): The times' order is checked once in a run.
  Request {
    times: if times.is_empty() { usual_times } else { times },
    bands: if @band.is_empty() { usual_bands } else { @band },
    limit: @above,
    grid: Grid.covering(@radius, @square),
    particles: @particles,
    seed: @seed,
    seeks_high_ash: @band.is_empty(),
    advisory_step: @advisory_step(),
  }
}

// Options keeps --round as text, so that --advisory is asked for whatever the value is.
fn Options.advisory_step(self) -> Step? {
  if not @advisory { return none }
  text = @round else return 1
  if text.to_int() is some(minutes) and Step.of(minutes) is some(step) { return step }
  fail cli.invalid("ash", "--round has to be 1, 5, 10, 15 or 30")
}

fn warn(message: Str) { Log.line("ash: {system.unquoted_line(message)}") }

fn complain(exit_code: u8, message: Str) -> u8 {
  io.report(exit_code, "ash: {system.unquoted_line(message)}")
}

fn output_lost(cause: io.Error) -> u8 { complain(3, "output was lost: {cause}") }

// If the picture goes where standard output does, the report would spoil it or be lost, so that
// goes to standard error. A terminal or /dev/null can take both.
fn deliver(out: Path, picture: Str, report_text: Str) {
  is_shared = io.is_same_file(out, "/dev/stdout") and io.stat(out)?.kind != :char_device
  io.save_or_print(out, add => add(picture))
  if not is_shared {
    io.write_stdout(report_text)
  } else if Stderr.write(report_text) is :failed(reason) {
    fail io.error("/dev/stderr", reason)
  }
}

fn main() -> u8 {
  options = cli.read<Options>("ash") catch e { return cli.report(e) }
  request = options.request() catch e { return cli.report(e) }
  text = io.read_text(options.scenario.path()) catch e { return complain(2, "{e}") }
  out: Path = options.out?.path() else "ash.svg"
  is_input = io.is_same_file(out, options.scenario.path()) catch e { return output_lost(e) }
  if is_input {
    return complain(2, "the picture would overwrite the scenario")
  }

  eruption = scenario.parse(text) catch Mistake { line, message } {
    place = if line is some(number) { ":{number}" } else { "" }
    return complain(1, "{options.scenario.text()}{place}: {message}")
  }

  for warning in notices.early_warnings(eruption, request) { warn(warning) }
  outcome = forecast.run(eruption, request)
  if notices.late_warning(eruption, request, outcome) is some(warning) { warn(warning) }

  picture = chart.draw(eruption, request, outcome)
  deliver(out, picture, report.text(eruption, request, outcome)) catch e { return output_lost(e) }

  0
}
