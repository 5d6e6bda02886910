// Plays a history on both the server and the model in model.tests, and compares them after each
// step. generated.tests draws the histories.
import json { Json }
import time
import server/scenarios { TestClient, wait }
import /src/main { with_server }
import /src/model {
  Cyclone, Entry, Fix, Level, model_rulebooks, moment_at, Owed, Purpose, Rules, Season,
}
import ./rulebooks { advisory, coastal }
import ./steps {
  acknowledge, bulletin, cancel, correct, excuse, final, issue, lift, log_in, log_position,
  new_staff, offer, position, post_storm, reopen, restart, revoke, warn,
}

pub type Step =
  | pass(Pause)
  | replace_rules(Edition)
  | crash
  | move(Which, Strength, Place, Sector, ago: Delay)
  | warn(Which, Zone, Level?)
  | issue(Which, TypeId, Purpose, ago: Delay)
  | correct(Which)
  | offer(Which)
  | cancel(Which)
  | acknowledge(Which, ago: Delay)
  | hand_over(Which)  // an offer, and an acknowledgement that gives no time
  | reopen(Which, Strength)
  | excuse(Which, TypeId, Kind, Reach)
  | revoke(Which, Age)

pub type Edition = Int where 0 <= it < 3
pub type Zone = north | south
pub type TypeId = advisory | coastal
pub type Kind = routine | special

pub table Which | season: Str {
  alfred        | "2026-27"
  bianca        | "2026-27"
  carl          | "2027-28"
}

pub table Pause | minutes: Int {
  brief         | 10
  short         | 25
  medium        | 140
  long          | 420
  overnight     | 1_500
}

pub table Strength | wind_kt: Int {
  weak             | 40
  strong           | 64
  severe           | 90
}

pub table Place | land_km: Int {
  far           | 900
  near          | 300
  ashore        | 0
}

pub table Sector | longitude: Int {
  home           | 150
  east           | 170
  west           | 90
}

pub table Delay | minutes: Int {
  prompt        | 0
  slow          | 15
  forgotten     | 200
}

// An excuse's range, in minutes from now.
pub table Reach | first: Int | last: Int {
  everything    | -100_000   | 100_000
  earlier       | -500       | -120
  lately        | -130       | -1
  around        | -30        | 20
  ahead         | 0          | 45
}

pub type Age = Int where 0 <= it < 4  // how many excuses came after the one that's revoked

// The server and the model, side by side. `paths` and `storms` are in the order of `Which`.
data History {
  ann: TestClient,
  chief: TestClient,
  paths: List<Text> = [],
  now: Int = 540,
  rules: Rules,
  storms: List<Cyclone> = [],
}

fn History.new(edition: Edition) -> History {
  var history = History {
    ann: new_staff("ann", "forecaster"),
    chief: log_in("chief"),
    rules: json.decode<Rules>(model_rulebooks[edition]),
  }

  expect history.chief.put("/rulebook", model_rulebooks[edition]).status() == 200
  fix = Fix { observed_at: 540, logged_at: 540, wind_kt: 40, land_km: 900, longitude: 150 }
  for which in Which.all {
    opened = post_storm(history.ann, which.name, position_of(fix), which.season)
    history.paths.push("/storms/{opened.text_at("id")}")

    var storm = Cyclone { name: which.name, season: which.season, fix }
    storm.open(fix, history.rules)
    history.storms.push(storm)
  }

  history
}

fn position_of(fix: Fix) -> json.Writer {
  position(fix.wind_kt, fix.land_km, fix.longitude)
    .put("observed_at", "{moment_at(fix.observed_at)}")
}

// Takes one step on both the server and the model.
fn History.take_step(edit self, step: Step) {
  match step {
    :pass(pause) => {
      wait(pause.minutes * 1m)
      for minute in @now..@now + pause.minutes {
        for edit storm in @storms { storm.tick(minute) }
      }

      @now += pause.minutes
    }
    :replace_rules(edition) => {
      expect @chief.put("/rulebook", model_rulebooks[edition]).status() == 200
      was = replace(edit @rules, json.decode<Rules>(model_rulebooks[edition]))
      for edit storm in @storms { storm.replace_rules(was, @rules, @now) }
    }
    :crash => restart()
    :move(which, strength, place, sector, ago) => @move(Int(which), Fix {
      observed_at: @now - ago.minutes,
      logged_at: @now,
      wind_kt: strength.wind_kt,
      land_km: place.land_km,
      longitude: sector.longitude,
    })
    :warn(which, zone, level) => @warn(Int(which), zone.name, level)
    :issue(which, type_id, purpose, ago) => {
      @issue(Int(which), type_id.name, purpose, @now - ago.minutes)
    }
    :correct(which) => {
      number = @storms[Int(which)].number
      reply = correct(@ann, @paths[Int(which)], number)
      expect reply.status() == if number > 0 { 201 } else { 404 }
    }
    :offer(which) => @offer(Int(which))
    :cancel(which) => @cancel(Int(which))
    :acknowledge(which, ago) => @acknowledge(Int(which), @now - ago.minutes)
    :hand_over(which) => {
      @offer(Int(which))
      @acknowledge(Int(which), none)
    }
    :reopen(which, strength) => @reopen(Int(which), strength.wind_kt)
    :excuse(which, type_id, kind, reach) => @excuse(Int(which), type_id.name, kind.name, reach)
    :revoke(which, age) => @revoke(Int(which), @storms[Int(which)].excuse_count - age)
  }
}

fn History.move(edit self, index: Int, fix: Fix) {
  edit storm = @storms[index]
  reply = log_position(@ann, @paths[index], position_of(fix))
  expect reply.status() == if storm.is_open { 201 } else { 409 }
  if storm.is_open { storm.move_to(fix, @rules) }
}

fn History.warn(edit self, index: Int, zone: Str, level: Level?) {
  edit storm = @storms[index]
  reply = match level {
    some(new) => warn(@ann, @paths[index], new, zone)
    none => lift(@ann, @paths[index], zone)
  }

  is_unknown = level is none and not storm.warnings.has(zone)
  expect reply.status() == if not storm.is_open { 409 } else if is_unknown { 404 } else { 200 }
  if storm.is_open { storm.warn(zone, level, @rules, @now) }
}

fn History.issue(edit self, index: Int, type_id: Str, purpose: Purpose, at: Int) {
  body = match purpose {
    :routine => bulletin(type_id)
    :special => bulletin(type_id).put("kind", "special")
    :both => bulletin(type_id).put("also_special", true)
    :final_for_series => final(type_id, "series")
    :final_for_storm => final(type_id, "storm")
  }

  reply = issue(@ann, @paths[index], body.put("issued_at", "{moment_at(at)}"))
  if @storms[index].issue(type_id, purpose, at, @now, @rules) {
    expect reply.int_at("number") == @storms[index].number
  } else {
    expect reply.status() == 409
  }
}

fn History.offer(edit self, index: Int) {
  is_accepted = @storms[index].offer(@now)
  expect offer(@ann, @paths[index], "nadi").status() == if is_accepted { 201 } else { 409 }
}

fn History.cancel(edit self, index: Int) {
  edit storm = @storms[index]
  reply = cancel(@ann, @paths[index], storm.handover_count)
  refusal = if storm.handover_count == 0 { 404 } else { 409 }
  expect reply.status() == if storm.offered_at is none { refusal } else { 200 }
  storm.offered_at = none
}

fn History.acknowledge(edit self, index: Int, at: Int?) {
  number = @storms[index].handover_count
  reply = acknowledge(@ann, @paths[index], number, at.map(minute => "{moment_at(minute)}"))
  if @storms[index].acknowledge(at else @now, @now) is some(code) {
    expect reply.text_at("error") == code
  } else {
    expect time.parse(reply.text_at("handovers.{number - 1}.accepted_at"))
      == moment_at(at else @now)
    expect time.parse(reply.text_at("handovers.{number - 1}.answered_at")) == moment_at(@now)
  }
}

fn History.reopen(edit self, index: Int, wind_kt: Int) {
  edit storm = @storms[index]
  fix = Fix { ..storm.fix, observed_at: @now, logged_at: @now, wind_kt }
  reply = reopen(@ann, @paths[index], position_of(fix))
  expect reply.status() == if storm.is_open { 409 } else { 200 }
  if not storm.is_open { storm.open(fix, @rules) }
}

fn History.excuse(edit self, index: Int, type_id: Str, kind: Str, reach: Reach) {
  (first, last) = (@now + reach.first, @now + reach.last)
  body = bulletin(type_id)
    .put("kind", kind)
    .put("reason", "An outage.")
    .put("due", "{moment_at(first)}")
    .put("last_due", "{moment_at(last)}")
  reply = excuse(@chief, @paths[index], body)
  count = @storms[index].excuse(type_id, kind, first, last, @now)
  if count == 0 {
    expect reply.text_at("error") == "nothing_to_excuse"
  } else {
    expect reply.int_at("count") == count and reply.int_at("number") == @storms[index].excuse_count
  }
}

fn History.revoke(edit self, index: Int, number: Int) {
  reply = revoke(@chief, @paths[index], number)
  if @storms[index].revoke(number, @now) is some(code) {
    expect reply.text_at("error") == code
  } else {
    expect reply.status() == 200
  }
}

data ShownDesk is Json { desk: Text, deadlines: List<Owed> }
data ShownDesks is Json { desks: List<ShownDesk> }
data ShownStorm is Json { last_number: Int, in_area_of: Text?, deadlines: List<Owed> }

// Turns a list into lines of text that can be compared, whatever its order.
fn sorted_lines<T: Json>(items: [T]) -> List<Text> { items.map(item => json.encode(item)).sorted() }

fn History.compare_deadlines(self) {
  for index, storm in @storms {
    shown = json.decode<ShownStorm>(@ann.get(@paths[index]).body)
    expect shown.last_number == storm.number and shown.in_area_of == storm.area(@rules)
    expect sorted_lines(shown.deadlines) == sorted_lines(storm.owed(@now))
  }

  desks = json.decode<ShownDesks>(@ann.get("/desks").body).desks
  expect sorted_lines(desks.flat_map(desk => desk.deadlines))
    == sorted_lines(@storms.flat_map(storm => storm.owed(@now)))
  for desk in desks {
    expect desk.deadlines.all(owed => owed.desk == desk.desk)
    expect desk.deadlines.map(owed => owed.due).is_sorted()
  }
}

// Splits a run of deadlines into one entry for each.
fn one_by_one(run: Entry) -> List<Entry> {
  expect run.count >= 1
  length = (run.last_due else run.due) - run.due
  List.filled_by(run.count, index => {
    Entry { ..run, due: run.due + length * index / max(run.count - 1, 1), count: 1, last_due: none }
  })
}

fn History.compare_record(self, season: Str) {
  var modeled = Season {}
  for storm in @storms {
    if storm.season == season { modeled.add_storm(storm, @now) }
  }

  shown = json.decode<Season>(@ann.get("/seasons/{season}/record?limit=1000").body)
  expect shown.totals == modeled.totals and shown.by_desk == modeled.by_desk
  expect sorted_lines(shown.lapses.flat_map(one_by_one)) == sorted_lines(modeled.lapses)
  expect shown.lapses.map(lapse => lapse.due).is_sorted()
}

pub fn compare_with_model(edition: Edition, steps: [Step]) {
  with_server(() => {
    var history = History(edition)
    for step in steps {
      history.take_step(step)
      history.compare_deadlines()
      for season in ["2026-27", "2027-28"] { history.compare_record(season) }
    }
  })
}
