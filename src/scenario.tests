import random
import time

const shortest = "height 9 km\nduration 6 h\ngrain 30 um 100 %\nwind below 9 km from 270 at 30 kt\n"

fn complaint(text: Str) -> Text {
  _ = parse(text) catch e {
    return if e.line is some(line) { "{line}: {e.message}" } else { e.message }
  }

  "accepted"
}

test "every kind of line is read, around comments and blank lines" {
  text = """
    \u{feff}# An exercise
    vent 63.63 N 19.62 W\r
    height   8.5 km  # by radar

    duration 1.5 h
    mass 2e3 t
    start 2010-04-14 09:00 UTC
    grain 0.5 um 33.3 %
    grain 100 um 66.7 %
    wind below 3 km from 290 at 25 kt
    wind below 12 km from 0 at 0 kt
    """

  expect parse(text) == Scenario {
    vent: Location { latitude: 63.63, longitude: -19.62 },
    height: 8500,
    duration: 90,
    mass: 2_000_000,
    grains: [
      Grain { micrometers: 0.5, share: 333_000 },
      Grain { micrometers: 100.0, share: 667_000 },
    ],
    winds: [
      Layer { top: 3000, bearing: 290.0, knots: 25.0 },
      Layer { top: 12_000, bearing: 0.0, knots: 0.0 },
    ],
    start: Moment.from_seconds(1_271_235_600),
  }
}

test "a line after a comment and a lone CR isn't silently dropped" {
  expect complaint(shortest + "# a small test\rmass 5 t\n")
    == "5: the comment holds a line break (U+000D), but only LF or CR LF can end a line"
}

test "a comment is refused if it holds any kind of line break, and otherwise changes nothing" (
  seed: u64,
) {
  var rng = random.new(seed)
  code = [
    rng.below(0x20),
    rng.between(0x80, 0x88),
    rng.between(0x2026, 0x202b),
    rng.below(0xd800),
  ][each(0..4)]

  // An LF just ends the comment. Å shares its last byte with U+0085.
  character = if code == '\n' { 'Å' } else { Char.of(u32(code)) else panic("it's no surrogate") }
  (before, after) = (["", " í # "][rng.below(2)], ["", "mass 5 t"][rng.below(2)])
  lines = shortest.split('\n').list()
  at = rng.below(lines.size)
  text = List
    .filled_by(lines.size, i => {
      lines[i] + if i == at { "#{before}{character}{after}" } else { "" }
    })
    .join(["\n", "\r\n"][rng.below(2)])

  // These are the other characters after which Unicode has to start a new line.
  breaks = ["\r", "\u{b}", "\u{c}", "\u{85}", "\u{2028}", "\u{2029}"]
  if breaks.any(line_break => text.replace("\r\n", "\n").contains(line_break)) {
    expect complaint(text).starts_with("{at + 1}: ") and complaint(text).contains("line break")
  } else {
    expect parse(text) == parse(shortest)
  }
}

test "that's so at the very end of a line or of the file, and only LFs count toward its line" {
  line_break = each("\r", "\u{b}", "\u{c}", "\u{85}", "\u{2028}", "\u{2029}")
  expect complaint("\r\u{c}{shortest}#{line_break}{each("", "\r\n", "mass 5 t\n")}")
    .starts_with("5: the comment holds a line break")
}

test "the mass comes from the height and duration if it isn't given" {
  // Mastin's own form is H = 2 V^0.241, for V cubic meters a second of rock at 2,500 kg each.
  expected = 0.05 * 2500.0 * F64(4.5).pow(1.0 / 0.241) * 6.0 * 3600.0
  expect (F64(parse(shortest).mass) / expected).is_near(1.0, 0.005)
  expect usual_mass(100, 1) == 1
  expect usual_mass(40_000, max_minutes) < max_kilograms
}

test "a bad line is refused with its number and the reason" {
  expect complaint(shortest + "winds")
    == "5: a line has to start with one of vent, height, duration, mass, grain, wind, start"
  expect complaint(shortest + "mass 5 kg") == "5: expected a line like `mass 500000 t`"
  expect complaint(shortest + "height 9 km") == "5: the height was already given"
  expect complaint(shortest + "height 9000 km") == "5: the height has to be a number from 0.1 to 40"
  expect complaint(shortest + "duration 0 h")
    == "5: the duration has to be a number from 0.01 to 8784"
  expect complaint(shortest + "vent 64 N -19 W")
    == "5: the longitude has to be a number from 5 to 30"
  expect complaint(shortest + "grain nan um 0 %")
    == "5: a grain's size has to be a number from 0.1 to 64000"
  expect complaint(shortest + "wind below 12 km from 361 at 5 kt")
    == "5: a wind's direction has to be a number from 0 to 360"
  expect complaint(shortest + "wind below 9 km from 0 at 5 kt")
    == "5: each wind layer has to be higher than the one before"
}

test "a scenario has to be complete" {
  expect complaint("") == "a line like `height 9 km` is needed"
  expect complaint(shortest.replace("duration", "#")) == "a line like `duration 6 h` is needed"
  expect complaint(shortest.replace("grain", "#")) == "a line like `grain 30 um 20 %` is needed"
  expect complaint(shortest.replace("wind", "#")).starts_with("a line like `wind below")
  expect complaint(shortest.replace("100 %", "99.5 %"))
    == "the grains add up to 99.5%, and not to 100%"
  expect complaint(shortest.replace("below 9", "below 8.9"))
    == "the winds stop below the eruption's height"
}

test "sixteen layers are allowed, and no more" {
  var text = copy shortest
  for top in 10..25 { text.add("wind below {top} km from 0 at 1 kt\n") }
  expect parse(text).winds.size == 16
  expect complaint(text + "wind below 30 km from 0 at 1 kt")
    == "20: there can be at most 16 wind layers"
}

test "nonsense in place of any word is refused" {
  words = (shortest + "mass 5 t\nvent 64 N 20 W").replace("\n", " \n ").split(' ').list()
  at = each(0..words.size)
  nonsense = each("-1", "1e14", "1e400", "nan", "inf", "1,5", "")
  text = List.filled_by(words.size, i => if i == at { nonsense } else { words[i] }).join(" ")
  expect complaint(text) != "accepted"
}

test "the ends of the ranges are accepted" {
  expect parse(shortest.replace("6 h", "0.01 h")).duration == 1
  expect parse(shortest.replace("6 h", "8784 h")).duration == max_minutes
  expect parse(shortest + "mass 0.001 t").mass == 1
  expect parse(shortest + "mass 1e13 t").mass == max_kilograms
}

test "half a million as it's written in Iceland isn't read as 500" {
  expect complaint(shortest + "mass 500.000 t")
    == "5: the point in 500.000 could mark thousands, so write 500000 if it does, or else 500"
}

fn kilograms_in(tonnes: Str) -> Int { parse("{shortest}mass {tonnes} t").mass }

test "a mass is refused just when it has two meanings, and each can be written as the message says" (
  seed: u64,
) {
  var rng = random.new(seed)
  (sign, size, places) = (["", "+"][rng.below(2)], each(0..=4), each(0..=4))
  digits = List.filled_by(size + places, _ => "{rng.below(2) * rng.between(1, 9)}").join("")
  all_digits = digits.to_int() else 0
  kilograms = F64(1000 * all_digits) / F64(10.0).powi(places)
  word = "{digits[..size]}.{digits[size..]}"
  verdict = complaint("{shortest}mass {sign}{word} t")

  // Iceland has a point where English has a comma.
  if word == all_digits.with_commas().replace(",", ".") {
    expect verdict.starts_with("5: ") and verdict.contains("thousands")
    advice = verdict.cut_text(" write ").1 else panic("it says what to write")
    expect advice.words().filter(part => part[0].is_digit()).map(mass => kilograms_in(mass))
      == [1000 * all_digits, all_digits]
  } else if kilograms < 1.0 {
    expect verdict.starts_with("5: the mass has to be a number")
  } else {
    expect (F64(kilograms_in("{sign}{word}")) - kilograms).abs() <= 0.5
  }
}

test "three places are still read in a mass that can't be thousands, and on other lines" {
  expect ["0.125", "1.25", "1.2500", "1234.567", "1.250e0", "1.2e3"].map(mass => kilograms_in(mass))
    == [125, 1250, 1250, 1_234_567, 1250, 1_200_000]
  expect parse("""
    vent 64.900 N 18.600 W  # not mass 500.000 t
    height 9.000 km
    duration 6.000 h
    grain 30.000 um 100.000 %
    wind below 9.000 km from 270.000 at 30.000 kt
    """)
    == parse(shortest)
}

fn with_shares(percents: [Text]) -> Text {
  shortest.replace("grain 30 um 100 %", percents.map(share => "grain 30 um {share} %").join("\n"))
}

test "shares with five decimal places are accepted if they add up to 100" {
  expect complaint(with_shares(["33.33333", "33.33333", "33.33334"])) == "accepted"
  expect complaint(with_shares(["99.21875", "0.78125"])) == "accepted"
}

test "a whole share beside others is refused, even where their total rounds either way" {
  expect complaint(with_shares(["{each(1..200)}5e-5", "100"]))
    .starts_with("the grains add up to 100.0")
}

test "shares are judged by their true total, however finely it's cut" (seed: u64) {
  var rng = random.new(seed)
  (millionths, verdict) = each(
    (1_000_000, "accepted"),
    (999_999, "the grains add up to 99.9999%, and not to 100%"),
    (1_000_001, "the grains add up to 100.0001%, and not to 100%"),
  )

  // These are in billionths of the mass, which is seven places of a percentage.
  var cuts: List<Int> = [0, 500_000_000, 1000 * millionths]
  step = Int(10).pow(rng.below(8))
  for _ in 0..rng.below(40) { cuts.push(rng.below(1000 * millionths) / step * step) }
  cuts.sort()
  shares = List.filled_by(cuts.size - 1, i => cuts[i + 1] - cuts[i])

  text = with_shares(shares.map(share => "{share}e-7"))
  expect complaint(text) == verdict
  if verdict == "accepted" {
    for i, grain in parse(text).grains { expect (1000 * grain.share - shares[i]).abs() <= 1000 }
  }
}

expect parse(shortest).start is none

test "a start can be any real minute from 1900 to 2099" {
  date = each("1900-01-01", "1969-12-31", "2000-02-29", "2028-02-29", "2099-12-31")
  clock = each("00:00", "09:05", "23:59")
  start = parse("{shortest}start {date} {clock} UTC").start
  expect start.map(at => time.format(at)) == "{date}T{clock}:00.000Z"
}

test "a start's date has to be real, in range and written in full" {
  date = each(
    "1899-12-31",
    "2100-01-01",
    "1900-02-29",
    "2027-02-29",
    "2010-04-31",
    "2010-13-01",
    "2010-00-10",
    "2010-04-00",
    "2010-4-14",
    "2010-04-4",
    "10-04-14",
    "02010-04-14",
    "2010-+4-14",
    "2010/04/14",
    "20100414",
    "2010-04-é",
  )
  expect complaint("{shortest}start {date} 09:00 UTC")
    == "5: the start's date has to be a real one from 1900-01-01 to 2099-12-31"
}

test "a start's time has just two digits of hours and two of minutes" {
  clock = each(
    "24:00",
    "23:60",
    "9:00",
    "09:0",
    "009:00",
    "09",
    "0900",
    "09:00:00",
    "09:00:00.0",
    "+9:00",
    "-0:00",
    "09.00",
    "09:00Z",
  )
  expect complaint("{shortest}start 2010-04-14 {clock} UTC")
    == "5: the start's time has to be from 00:00 to 23:59"
}

test "a start is in UTC, and is only given once" {
  expect complaint("{shortest}start 2010-04-14 09:00 {each("", "utc", "GMT", "UTC UTC")}")
    == "5: expected a line like `start 2010-04-14 09:00 UTC`"
  expect complaint(shortest + "start 2010-04-14 09:00 UTC\n".repeat(2))
    == "6: the start was already given"
}
