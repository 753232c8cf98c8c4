// The eruption and the winds that an adviser enters, and the text file that they're read from.
import time { Date, TimeOfDay }
import ./units { Kilograms, Minute, max_kilograms, max_minutes }

pub const max_layers = 16

// Grains' shares of the mass are counted in millionths.
pub const whole_share = 1_000_000

// Degrees north and east.
pub data Location { latitude: F64, longitude: F64 }

pub data Grain { micrometers: F64, share: Int } where 0 <= share <= whole_share

// A wind that blows from the top of the layer below up to `top` meters. The bearing is where it
// comes from, in degrees clockwise from north.
pub data Layer { top: Int, bearing: F64, knots: F64 }

// The layers go from the lowest up.
pub type Winds = List<Layer> where 1 <= it.size <= max_layers

pub data Scenario {
  vent: Location,
  height: Int,  // The top of the column, in meters above sea level.
  duration: Minute,
  mass: Kilograms,
  grains: List<Grain>,
  winds: Winds,
  start: Moment? = none,
} where duration > 0, mass > 0

pub data Mistake { line: Int? = none, message: Text }

const middle_of_iceland = Location { latitude: 64.9, longitude: -18.6 }

// Some editors start a new line at these, so what follows wouldn't look like part of a comment.
const other_line_breaks: List<Char> = ['\r', '\u{b}', '\u{c}', '\u{85}', '\u{2028}', '\u{2029}']

table Keyword | form: Str {
  vent        | "vent 63.63 N 19.62 W"
  height      | "height 9 km"
  duration    | "duration 6 h"
  mass        | "mass 500000 t"
  grain       | "grain 30 um 20 %"
  wind        | "wind below 3 km from 290 at 25 kt"
  start       | "start 2010-04-14 09:00 UTC"
}

// A grain whose share hasn't been checked against the others yet.
data DraftGrain { micrometers: F64, share: Int }

// What the lines so far have said.
type Draft {
  vent: Location? = none,
  height: Int? = none,
  duration: Minute? = none,
  mass: Kilograms? = none,
  grains: List<DraftGrain> = [],
  percent: F64 = 0.0,  // The grains' total, before any rounding.
  winds: List<Layer> = [],
  start: Moment? = none,
}

pub fn parse(text: Str) -> Scenario {
  claim if succeeds { result.grains.sum(grain => grain.share) == whole_share }

  var draft = Draft {}
  for index, line in text.trim_prefix("\u{feff}").lines() {
    draft.add(without_comment(line).words().list()) catch e {
      fail Mistake { line: index + 1, message: e.message }
    }
  }

  height = draft.height else fail missing(:height)
  duration = draft.duration else fail missing(:duration)
  if draft.grains.is_empty() { fail missing(:grain) }
  shares = draft.grains.sum(grain => grain.share)
  if shares != whole_share {
    fail Mistake { message: "the grains add up to {F64(shares) / 10_000.0}%, and not to 100%" }
  }

  highest = draft.winds.last() else fail missing(:wind)
  if highest.top < height {
    fail Mistake { message: "the winds stop below the eruption's height" }
  }

  Scenario {
    vent: draft.vent else middle_of_iceland,
    height,
    duration,
    mass: draft.mass else usual_mass(height, duration),
    grains: draft.grains.map(grain => Grain { micrometers: grain.micrometers, share: grain.share }),
    winds: draft.winds,
    start: draft.start,
  }
}

fn without_comment(line: Str) -> Str {
  (statement, some(comment)) = line.cut('#') else return line
  for character in comment.chars {
    if other_line_breaks.has(character) {
      code = Int(character).hex(4).upper_ascii()
      fail Mistake {
        message: "the comment holds a line break (U+{code}), but only LF or CR LF can end a line",
      }
    }
  }

  statement
}

fn Draft.add(edit self, words: [Str]) {
  first = words.first() else return
  keyword = Keyword.from_name(first) else {
    names = Keyword.all.map(each => each.name).join(", ")
    fail Mistake { message: "a line has to start with one of {names}" }
  }

  match words {
    ["vent", north, "N", west, "W"] => {
      latitude = number(north, "the latitude", 60.0, 72.0)
      longitude = -number(west, "the longitude", 5.0, 30.0)
      set_once(edit @vent, Location { latitude, longitude }, keyword)
    }
    ["height", km, "km"] => {
      set_once(edit @height, whole(1000.0 * number(km, "the height", 0.1, 40.0)), keyword)
    }
    ["duration", hours, "h"] => {
      minutes = 60.0 * number(hours, "the duration", 0.01, F64(max_minutes / 60))
      set_once(edit @duration, whole(minutes), keyword)
    }
    ["mass", tonnes, "t"] => {
      refuse_thousands(tonnes)
      kilograms = 1000.0 * number(tonnes, "the mass", 0.001, F64(max_kilograms / 1000))
      set_once(edit @mass, whole(kilograms), keyword)
    }
    ["grain", size, "um", percent, "%"] => @add_grain(
      number(size, "a grain's size", 0.1, 64_000.0),
      number(percent, "a grain's share", 0.0, 100.0),
    )
    ["wind", "below", km, "km", "from", bearing, "at", speed, "kt"] => @add_layer(Layer {
      top: whole(1000.0 * number(km, "a layer's top", 0.001, 100.0)),
      bearing: number(bearing, "a wind's direction", 0.0, 360.0),
      knots: number(speed, "a wind's speed", 0.0, 400.0),
    })
    ["start", date, clock, "UTC"] => {
      set_once(edit @start, start_date(date).at(start_time(clock)), keyword)
    }
    else => fail Mistake { message: "expected a line like `{keyword.form}`" }
  }
}

// It's the running total that's rounded, so that the shares' errors don't add up.
fn Draft.add_grain(edit self, micrometers: F64, percent: F64) {
  before = whole(10_000.0 * @percent)
  @percent += percent
  @grains.push(DraftGrain { micrometers, share: whole(10_000.0 * @percent) - before })
}

fn Draft.add_layer(edit self, layer: Layer) {
  if @winds.size == max_layers {
    fail Mistake { message: "there can be at most {max_layers} wind layers" }
  }

  if @winds.last() is some(below) and layer.top <= below.top {
    fail Mistake { message: "each wind layer has to be higher than the one before" }
  }

  @winds.push(layer)
}

fn set_once<T>(edit slot: T?, take value: T, keyword: Keyword) {
  if slot is not none {
    fail Mistake { message: "the {keyword.name} was already given" }
  }

  slot = value
}

fn missing(keyword: Keyword) -> Mistake {
  Mistake { message: "a line like `{keyword.form}` is needed" }
}

fn number(word: Str, what: Str, low: F64, high: F64) -> F64 {
  if word.to_float() is some(value) and low <= value <= high { return value }
  fail Mistake { message: "{what} has to be a number from {low} to {high}" }
}

// In Iceland, 500.000 is half a million, and a mass's range is wide enough for either meaning.
fn refuse_thousands(word: Str) {
  unsigned = word.trim_prefix("+")
  (before, some(after)) = unsigned.cut('.') else return
  digits = before + after
  is_grouped = 1 <= before.size <= 3 and not before.starts_with("0") and after.size == 3
  if not is_grouped or not digits.bytes.all(byte => byte.is_digit()) { return }

  // This has the same value, and doesn't have three places.
  decimal = if after.ends_with("0") { unsigned.without_trailing_zeros() } else { unsigned + "0" }
  fail Mistake {
    message: "the point in {word} could mark thousands, so write {digits} if it does, or else {decimal}",
  }
}

fn start_date(word: Str) -> Date {
  if Date.parse(word) is some(date) and 1900 <= date.year <= 2099 { return date }
  fail Mistake { message: "the start's date has to be a real one from 1900-01-01 to 2099-12-31" }
}

fn start_time(word: Str) -> TimeOfDay {
  if word.size == "HH:MM".size and TimeOfDay.parse(word) is some(clock) { return clock }
  fail Mistake { message: "the start's time has to be from 00:00 to 23:59" }
}

fn whole(value: F64) -> Int { value.round().to_int() else panic("its range was checked") }

// Mastin and others (2009) fitted the eruption rate to the column's height. Most of that mass comes
// down beside the vent, and 5% is the usual guess at what drifts away.
fn usual_mass(height: Int, duration: Minute) -> Kilograms {
  kilograms_per_second = 140.8 * (F64(height) / 1000.0).pow(4.15)
  whole((0.05 * kilograms_per_second * 60.0 * F64(duration)).ceil())
}
