// A slow, plain version of one storm under one rulebook, written from README.md. It steps through
// every minute, lists every deadline, and calls nothing of the server's. Minutes count from 00:00
// on the first day.

pub const model_rulebook = `
  {"bulletin_types": [
    {"id": "advisory", "desk": "public", "every_minutes": 360,
      "faster": [
        {"when": {"min_wind_kt": 64}, "every_minutes": 240},
        {"when": {"min_warning": "warning"}, "every_minutes": 40}],
      "special": {"within_minutes": 45, "on_landfall": true, "on_new_warning": true}},
    {"id": "coastal", "desk": "marine", "starts_when": {"max_land_km": 300}, "every_minutes": 180,
      "offset_minutes": 10, "faster": [{"when": {"min_wind_kt": 64}, "every_minutes": 60}]}],
  "neighbors": [{"id": "nadi", "area": []}]}
  `

data Line { interval: Int, offset: Int, next: Int, passed: List<Int> = [], last_met: Int = 0 }

fn Line.slot_after(self, start: Int) -> Int {
  var minute = start + 1
  while (minute - @offset) % @interval != 0 { minute += 1 }
  minute
}

pub data Model {
  now: Int,
  opened_at: Int,
  is_open: Bool = true,
  wind_kt: Int = 40,
  land_km: Int = 900,
  is_warned: Bool = false,
  lines: Map<Text, Line> = Map(),
  special: (Int, Int)? = none,  // when it's due, and when it was last called for
  number: Int = 0,
  on_time: Int = 0,
  late: Int = 0,
  missed: Int = 0,
}

pub fn Model.tick(edit self) {
  for _, edit line in @lines {
    if line.next == @now {
      line.passed.push(line.next)
      line.next = line.slot_after(line.next)
    }
  }

  @now += 1
}

pub fn Model.retime(edit self, is_sudden: Bool) {
  is_strong = @wind_kt >= 64
  @set_interval("advisory", if @is_warned { 40 } else if is_strong { 240 } else { 360 }, 0)
  if @land_km <= 300 or @lines.has("coastal") {
    @set_interval("coastal", if is_strong { 60 } else { 180 }, 10)
  }

  if is_sudden { @special = (@special?.0 else (@now + 45), @now) }
}

fn Model.set_interval(edit self, type_id: Str, interval: Int, offset: Int) {
  edit line = @lines.get_or_insert(type_id, Line { interval, offset, next: Int.max_value() })
  if interval != line.interval { line.last_met = min(line.last_met, @now + interval / 2) }
  line.interval = interval
  line.next = min(line.next, line.slot_after(max(@now, line.last_met)))
}

fn Model.score(edit self, due: Int, at: Int) {
  if at <= due { @on_time += 1 } else { @late += 1 }
}

pub fn Model.issue_routine(edit self, type_id: Str, at: Int) {
  var line = copy (@lines.get(type_id) else panic("it's owed"))
  owed = line.passed + [line.next]
  upcoming = owed.first_where(due => due >= at) else panic("`next` is never in the past")
  overdue = owed.last_where(due => due < at)
  is_early =
    upcoming - at <= min(30, line.interval / 2) and upcoming - at <= at - (overdue else -1_000)
  met = if is_early { upcoming } else { overdue else return }

  @score(met, at)
  @missed += owed.count(due => due < met)
  line.passed.retain(due => due > met)
  if met == line.next { line.next = line.slot_after(met) }
  line.last_met = met
  @lines[type_id] = line
}

pub fn Model.issue_special(edit self, at: Int) {
  (due, called_at) = @special else return
  if at < called_at { return }
  @score(due, at)
  @special = none
}

pub fn Model.close(edit self) {
  @missed = @missing()
  @lines = Map()
  @special = none
  @is_open = false
  @is_warned = false
}

pub fn Model.missing(self) -> Int {
  is_special_overdue = @special is some((due, _)) and due < @now
  @missed + @lines.values().sum(line => line.passed.size) + if is_special_overdue { 1 } else { 0 }
}

// Returns each deadline as in "special advisory 09:45", in alphabetical order.
pub fn Model.deadlines(self) -> List<Text> {
  var listed =
    @lines.map((type_id, line) => "{type_id} {clock(line.passed.first() else line.next)}")
  if @special is some((due, _)) { listed.push("special advisory {clock(due)}") }
  listed.sorted()
}

fn clock(minute: Int) -> Text {
  "{(minute / 60 % 24).zero_pad(2)}:{(minute % 60).zero_pad(2)}"
}
