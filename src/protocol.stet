// Parses a line into a request. README.md lists the commands.
import time
import ./rejection { reject }
import ./state { Limits, no_stage, Reading, Stage, Station, Thresholds }
import ./units { Days, Distance, Height, Limit, Meters, Mm, Name }

pub type Request = command(Command) | query(Query)

pub type Command = round(at: Moment, readings: List<Reading>) | setup(Setup)

pub type Setup =
  | reference(name: Name, surveyed_height: Height)
  | building(name: Name, limits: Limits)
  | marker(name: Name, building: Name)
  | wall(name: Name, stations: List<Station>)
  | stage(Stage)
  | replace(marker: Name, at: Moment)
  | unreplace(marker: Name, at: Moment)
  | discard(marker: Name, at: Moment)
  | alert(building: Name, stage: Text, thresholds: Thresholds)
  | unalert(building: Name, stage: Text)
  | retire(name: Name)

pub type Query =
  | status
  | references
  | rounds(before: Moment?)
  | readings(at: Moment)
  | stages
  | alerts(building: Name)
  | report(building: Name)
  | show(building: Name, at: Moment?)
  | forecast(building: Name)
  | history(marker: Name, before: Moment?)

pub fn parse(line: [u8]) -> Request {
  text = line.utf8() else fail reject(:unknown, "command")
  words = text.words().list()
  if words is ["ROUND", at, ..] {
    return :command(:round(parse_time(at), words[2..].map(word => parse_reading(word))))
  }

  if parse_setup(words) is some(setup) { return :command(:setup(setup)) }
  if parse_query(words) is some(query) { return :query(query) }
  if words is [command, ..] and usage(command) is some(form) { fail reject(:usage, form) }
  fail reject(:unknown, "command")
}

fn parse_setup(words: [Str]) -> Setup? {
  match words {
    ["REFERENCE", name, height] => :reference(parse_name(name), parse_height(height, name))
    ["BUILDING", name, settlement, rate, tilt] => :building(parse_name(name), Limits {
      settlement: parse_limit(settlement, "settlement"),
      rate: parse_limit(rate, "rate"),
      tilt: parse_limit(tilt, "tilt"),
    })
    ["MARKER", name, building] => :marker(parse_name(name), parse_name(building))
    ["WALL", name, _, _, ..] => :wall(parse_name(name), words[2..].map(word => parse_station(word)))
    ["STAGE", name, start, depth] => :stage(Stage {
      name: parse_name(name),
      start: parse_time(start),
      depth: parse_meters(depth, "depth"),
    })
    ["REPLACE", marker, at] => :replace(parse_name(marker), parse_time(at))
    ["UNREPLACE", marker, at] => :unreplace(parse_name(marker), parse_time(at))
    ["DISCARD", marker, at] => :discard(parse_name(marker), parse_time(at))
    ["ALERT", building, stage, settlement, rate, tilt, days] => :alert(
      parse_name(building),
      parse_stage(stage),
      Thresholds {
        settlement: parse_threshold(settlement, "settlement"),
        rate: parse_threshold(rate, "rate"),
        tilt: parse_threshold(tilt, "tilt"),
        days: parse_days(days),
      },
    )
    ["UNALERT", building, stage] => :unalert(parse_name(building), parse_stage(stage))
    ["RETIRE", name] => :retire(parse_name(name))
    else => none
  }
}

fn parse_query(words: [Str]) -> Query? {
  match words {
    ["STATUS"] => :status
    ["REFERENCES"] => :references
    ["ROUNDS"] => :rounds(none)
    ["ROUNDS", before] => :rounds(parse_time(before))
    ["READINGS", at] => :readings(parse_time(at))
    ["STAGES"] => :stages
    ["ALERTS", building] => :alerts(parse_name(building))
    ["REPORT", building] => :report(parse_name(building))
    ["SHOW", building] => :show(parse_name(building), none)
    ["SHOW", building, at] => :show(parse_name(building), parse_time(at))
    ["FORECAST", building] => :forecast(parse_name(building))
    ["HISTORY", marker] => :history(parse_name(marker), none)
    ["HISTORY", marker, before] => :history(parse_name(marker), parse_time(before))
    else => none
  }
}

table usage(command: Str) -> Str? {
  "ROUND"      => "ROUND time point=height ..."
  "REFERENCE"  => "REFERENCE name level"
  "BUILDING"   => "BUILDING name settlement=mm rate=mm/day tilt=mm/m"
  "MARKER"     => "MARKER name building"
  "WALL"       => "WALL name marker@meters marker@meters ..."
  "STAGE"      => "STAGE name start depth"
  "REPLACE"    => "REPLACE marker time"
  "UNREPLACE"  => "UNREPLACE marker time"
  "DISCARD"    => "DISCARD marker time"
  "ALERT"      => "ALERT building stage settlement=mm rate=mm tilt=mm days=n"
  "UNALERT"    => "UNALERT building stage"
  "RETIRE"     => "RETIRE name"
  "STATUS"     => "STATUS"
  "REFERENCES" => "REFERENCES"
  "ROUNDS"     => "ROUNDS [before]"
  "READINGS"   => "READINGS time"
  "STAGES"     => "STAGES"
  "ALERTS"     => "ALERTS building"
  "REPORT"     => "REPORT building"
  "SHOW"       => "SHOW building [time]"
  "FORECAST"   => "FORECAST building"
  "HISTORY"    => "HISTORY marker [before]"
  else         => none
}

fn parse_name(word: Str) -> Name { Name.of(word) else fail reject(:bad, "name") }

fn parse_stage(word: Str) -> Text {
  if word == no_stage { no_stage } else { parse_name(word) }
}

fn parse_height(word: Str, point: Str) -> Height {
  if Mm.read(word) is some(mm) and Height.of(mm) is some(height) { return height }
  fail reject(:bad, "height of {point}")
}

fn parse_limit(word: Str, label: Str) -> Limit {
  number = word.strip_prefix("{label}=") else fail reject(:bad, label)
  if Mm.read(number) is some(mm) and Limit.of(mm) is some(limit) { return limit }
  fail reject(:bad, label)
}

fn parse_threshold(word: Str, label: Str) -> Limit? {
  if word == "{label}=-" { none } else { parse_limit(word, label) }
}

fn parse_days(word: Str) -> Days? {
  if word == "days=-" { return none }
  if word.strip_prefix("days=")?.to_int() is some(n) and Days.of(n) is some(days) { return days }
  fail reject(:bad, "days")
}

fn parse_time(word: Str) -> Moment { time.parse(word) else fail reject(:bad, "time") }

fn parse_reading(word: Str) -> Reading {
  (name, height) = word.cut('=')
  point = parse_name(name)
  Reading { point, height: parse_height(height else "", point) }
}

fn parse_station(word: Str) -> Station {
  (name, place) = word.cut('@')
  marker = parse_name(name)
  Station { marker, distance: parse_meters(place else "", "distance of {marker}") }
}

fn parse_meters(word: Str, what: Str) -> Distance {
  if Meters.read(word) is some(meters) and Distance.of(meters) is some(distance) { return distance }
  fail reject(:bad, what)
}
