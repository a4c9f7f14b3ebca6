import random
import ./job { RecoveryTest, Roll }
import ./samples {
  measured_swatch, roll_with, small_job, stretchy_roll, stretchy_swatch, with_entry, without_entry,
}

// A small job of one roll, as a supervisor would type it.
const navy_file = `
  {"table_length_m": 4, "spreading_tension_n_per_m": 10, "tolerance_mm": 4, "max_stack_layers": 3,
    "max_wait_hours": 12, "rolls": [
    {"name": "navy", "weight_gsm": 180, "layers": 2, "recovery_tests": [
      {"tension_n_per_m": 20, "stretched_mm": 530, "relaxed_mm": 500, "readings": [
        {"minutes": 1, "mm": 515}, {"minutes": 10, "mm": 512}, {"minutes": 60, "mm": 507.5},
        {"minutes": 240, "mm": 503.5}, {"minutes": 1440, "mm": 500.5}]}]}], "pieces": [
    {"name": "front", "start_m": 0.2, "length_m": 0.7},
    {"name": "back", "start_m": 1.6, "length_m": 0.75}]}
  `

const navy_tests = "rolls.0.recovery_tests"

// Only a whole job can be written as JSON, so these two take their part out of one.
fn json_of_roll(roll: Roll) -> Text {
  json.parse(json.encode(small_job([roll]))).at("rolls").item(0).json()
}

fn form_of(swatch: RecoveryTest) -> Text {
  json.parse(json_of_roll(roll_with("any", 1, [swatch]))).at("recovery_tests").item(0).json()
}

const stretchy_form = form_of(stretchy_swatch)

fn refusal_of(source: Str) -> Text {
  _ = read(source) catch refusal { return refusal.message() }
  "accepted"
}

fn refusal_with(path: Str, entry: Str) -> Text { refusal_of(with_entry(navy_file, path, entry)) }

fn refusal_with_twice(path: Str, first: Str, second: Str) -> Text {
  name = path.cut_last('.').1 else path
  refusal_with(path, "{first}, {json.quote(name)}: {second}")
}

// The job with other rolls, each of which is in JSON.
fn file_with(rolls: [Text]) -> Text { with_entry(navy_file, "rolls", "[{rolls.join(", ")}]") }

// A roll in JSON. `forms` is what's written in its list of tests.
fn roll_entry(name: Str, forms: Str = stretchy_form) -> Text {
  with_entry(json_of_roll(stretchy_roll(name, 1)), "recovery_tests", "[{forms}]")
}

fn untested_roll_entry(name: Str) -> Text { roll_entry(name, "") }

test "a job is read, with defaults for what it leaves out" {
  job = read(navy_file)
  expect job.rolls[0].layers == 2 and job.rolls[0].recovery_tests[0].readings.size == 5
  expect job.pieces.map(piece => piece.name) == ["front", "back"]
  expect (job.table_friction, job.layer_friction, job.minutes_per_layer) == (0.3, 0.6, 1.0)
  expect job == small_job([stretchy_roll("navy", 2)])
}

test "every roll without a test is named, whether its list is empty, null or missing" {
  bare = `{"name": "gray", "weight_gsm": 180, "layers": 1}`
  expect refusal_of(file_with([bare])) == `no recovery test for roll "gray"`
  expect refusal_with(navy_tests, "null") == `no recovery test for roll "navy"`
  expect refusal_of(file_with([untested_roll_entry("red"), roll_entry("navy"), bare]))
    == `no recovery test for rolls "red", "gray"`
}

test "a roll that hasn't been measured at all is named as having no test" {
  unmeasured = `{"name": "red", "layers": 3}`
  expect refusal_of(file_with([roll_entry("navy"), unmeasured]))
    == `no recovery test for roll "red"`
}

test "a blank that's left where a test should be is no test" {
  blank = each("[\{}]", "[null]", "\{}", `""`, `"to do"`, "false")
  expect refusal_with(navy_tests, blank) == `no recovery test for roll "navy"`
}

test "a test that's incomplete or outside its list is refused for that" {
  expect refusal_of(without_entry(navy_file, "{navy_tests}.0.relaxed_mm"))
    == `roll "navy": "rolls[0].recovery_tests[0].relaxed_mm": is needed`
  expect refusal_with(navy_tests, stretchy_form)
    == `roll "navy": "rolls[0].recovery_tests": must be a list`
}

test "a test that can't be right is refused by its roll's name" {
  start = `recovery test 1 of roll "navy": `
  expect refusal_with("{navy_tests}.0.stretched_mm", "500")
    == start + "stretched_mm has to be more than relaxed_mm"
  expect refusal_with("{navy_tests}.0.readings.0.mm", "531")
    == start + "a reading is longer than stretched_mm"
  expect refusal_with("{navy_tests}.0.readings.4.mm", "499")
    == start + "a reading is shorter than relaxed_mm"

  empty = measured_swatch(530.0, [])
  expect refusal_with(navy_tests, "[{stretchy_form}, {form_of(empty)}]")
    == `recovery test 2 of roll "navy": it needs at least three readings`
}

test "a piece may reach the end of the table, but not pass it" {
  expect refusal_with("pieces.1.start_m", "3.25") == "accepted"
  expect refusal_with("pieces.1.start_m", "3.251") == `piece "back" runs past the end of the table`
}

test "names have to tell rolls and pieces apart" {
  expect refusal_with("pieces.1.name", `"Front"`) == `two pieces are named "Front"`
  expect refusal_of(file_with([roll_entry("a"), roll_entry("a")])) == `two rolls are named "a"`
}

test "a job needs rolls and pieces" {
  expect refusal_of(file_with([])) == "the job has no rolls"
  expect read(with_entry(navy_file, "pieces", "[]")) fails :no_pieces
}

test "a misspelled field or a number out of range is refused by its path" {
  expect refusal_with("max_wait", "12").contains("max_wait")
  expect refusal_with("rolls.0.layers", "0").contains("rolls[0].layers")
  expect refusal_with("rolls.0.weight_gsm", each("-1", "1e999", `"NaN"`))
    .contains("rolls[0].weight_gsm")
}

test "damaged input is read or refused" (position: u16, new_byte: u8?) {
  var input = copy navy_file.bytes
  index = Int(position) % input.size
  if new_byte is some(byte) { input[index] = byte } else { input.truncate(index) }
  _ = read(input) catch refusal { expect not refusal.message().is_empty() }
}

test "the refusal names just the rolls that have no test" (is_tested: [Bool; 5]) {
  var rolls = List<Text>(), names = List<Text>()
  for index, has_test in is_tested {
    rolls.push(if has_test { roll_entry("r{index}") } else { untested_roll_entry("r{index}") })
    if not has_test { names.push("\"r{index}\"") }
  }

  expect refusal_of(file_with(rolls)) == match names.size {
    0 => "accepted"
    1 => "no recovery test for roll {names[0]}"
    else => "no recovery test for rolls {names.join(", ")}"
  }
}

// Removes, misspells or spoils one field, at any depth. Rolls keep their names and their tests.
fn spoil(edit tree: json.Tree, edit rng: random.Rng) {
  match edit tree {
    :list(items) => {
      if not items.is_empty() { spoil(edit items[rng.below(items.size)], edit rng) }
    }
    :object(fields) => {
      name = Text(rng.choice(fields.names) else return)
      var value = tree.remove(name) else panic("it has that field")
      if name is "rolls" | "recovery_tests" | "name" or value is :list(_) and rng.below(2) == 0 {
        spoil(edit value, edit rng)
        _ = tree.put(name, value)
      } else {
        junk = rng.choice(["null", "-1", "1e99", `"ten"`, "[1]"]) else panic("there's junk")
        match rng.below(3) {
          0 => {}
          1 => _ = tree.put("{name}x", value)
          else => _ = tree.put(name, json.decode<json.Tree>(junk))
        }
      }
    }
    else => {}
  }
}

test "an untested roll is named whatever else is wrong with the job" (seed: u32) {
  var rng = random.new(seed), rolls: List<Text> = [roll_entry("navy"), roll_entry("gray")]
  rolls.insert(rng.below(3), untested_roll_entry("red"))

  var entered = json.decode<json.Tree>(with_room(file_with(rolls)))
  for _ in 0..rng.between(1, 4) { spoil(edit entered, edit rng) }
  expect refusal_of(entered.json()) == `no recovery test for roll "red"`
}

test "a test needs three readings, which may be at its stretched or relaxed length" {
  two = measured_swatch(530.0, [(1.0, 530.0), (60.0, 500.0)])
  three = measured_swatch(530.0, [(1.0, 530.0), (60.0, 500.0), (9.0, 510.0)])
  expect refusal_with("{navy_tests}.0", form_of(three)) == "accepted"
  expect refusal_with("{navy_tests}.0", form_of(two))
    == `recovery test 1 of roll "navy": it needs at least three readings`
}

test "rolls' names that differ only in case or surrounding spaces are the same" {
  other = each("Navy", " navy ")
  expect refusal_of(file_with([roll_entry("navy"), roll_entry(other)]))
    == "two rolls are named \"{other}\""
}

test "a number that's too fine or given twice is refused, and not rounded or chosen" {
  expect refusal_with("tolerance_mm", "3.96").contains("tolerance_mm")
  expect refusal_with_twice("tolerance_mm", "4", "40").contains("tolerance_mm")
  expect refusal_with_twice("{navy_tests}.0.readings.1.mm", "512", "521")
    .ends_with(`readings[1].mm": appears twice`)
  expect refusal_with("pieces.1.length_m", "0.7504").contains("pieces[1].length_m")
}

test "the longest wait is two days unless it's given" {
  expect read(navy_file).max_wait_hours == 12
  expect read(without_entry(navy_file, "max_wait_hours")).max_wait_hours == 48
}

fn with_room(source: Str) -> Text {
  with_entry(
    source,
    "room",
    `{"tables": 2, "cut_minutes": 30, "opens": "08:00", "closes": "17:00"}`,
  )
}

fn with_room_entry(name: Str, entry: Str) -> Text {
  with_entry(with_room(navy_file), "room.{name}", entry)
}

fn refusal_of_room(name: Str, entry: Str) -> Text { refusal_of(with_room_entry(name, entry)) }

test "a room is optional, and so is its start" {
  expect read(navy_file).room is none and read(with_entry(navy_file, "room", "null")).room is none
  expect read(with_room(navy_file)).room is some(given)
    and (given.tables, given.cut_minutes, given.opens.minute, given.closes.minute)
      == (2, 30, 480, 1020)
    and given.start is none
}

test "a room's numbers are whole, from 1 to 1000" {
  field = each("tables", "cut_minutes")
  expect refusal_of_room(field, each("1", "1000")) == "accepted"
  expect refusal_of_room(field, each("0", "1001", "1.5", `"2"`, "null"))
    .starts_with("\"room.{field}\": ")
}

test "a room's times are HH:MM, from 00:00 to 23:59" {
  all_day = with_entry(with_room_entry("opens", `"00:00"`), "room.closes", `"23:59"`)
  expect refusal_of(all_day) == "accepted"

  time = each("24:00", "16:60", "9:00", "17:0", "1700", "17:00:00", "+9:00", " 9:00", "")
  expect refusal_of_room("closes", json.quote(time))
    == `"room.closes": must be a time from 00:00 to 23:59`
}

test "a room opens before it closes, and work starts while it's open" {
  expect refusal_of_room("closes", each(`"08:00"`, `"07:59"`))
    == `"room": opens has to be before closes`

  (start, is_good) = each(("07:59", false), ("08:00", true), ("16:59", true), ("17:00", false))
  expect refusal_of_room("start", json.quote(start))
    == if is_good {
      "accepted"
    } else {
      `"room": start has to be at or after opens, and before closes`
    }
}

test "a room with a field that's missing or unknown is refused" {
  expect refusal_of(without_entry(with_room(navy_file), "room.tables")).contains("room")
  expect refusal_of_room("cutters", "2").contains("room")
}

test "days off are whole numbers from 1 to 366, in any order" {
  expect read(with_room_entry("days_off", "[366, 1, 7]")).room?.days_off == Set.of([1, 7, 366])
  expect refusal_of_room("days_off", each("[]", "null")) == "accepted"
}

test "a day off that isn't from 1 to 366, or is given twice, is refused by the field's name" {
  days = each("[0]", "[367]", "[-1]", "[2.5]", `["2"]`, "[2, null]", "[[2]]", "2", "[2, 3, 2]")
  expect refusal_of_room("days_off", days).starts_with(`"room.days_off`)
}

// Nulls, lists and objects, with `filling` in one place among them. The names look like values.
fn any_form(edit rng: random.Rng, depth: Int, filling: Str) -> Text {
  if depth == 0 { return filling }

  var parts: List<Text> = [any_form(edit rng, depth - 1, filling)]
  for _ in 0..rng.below(3) {
    blank = rng.choice(["null", "[]", "\{}"]) else panic("there are blanks")
    parts.push(any_form(edit rng, rng.below(depth), blank))
  }

  rng.shuffle(edit parts)
  if rng.below(2) == 0 { return "[{parts.join(", ")}]" }

  var names = [`"mm"`, `"true"`, `"1"`, `"a\": 2"`, `"b\\"`, `""`]
  rng.shuffle(edit names)
  "\{{List.filled_by(parts.size, at => "{names[at]}\n : {parts[at]}").join(",")}}"
}

test "a form is a blank just when nothing is filled in, however it's nested" (seed: u32) {
  var rng = random.new(seed)
  filling = each("null", "[ ]", "\{}", "0", "true", "false", `""`, `"null"`, `":"`, `"\\"`)
  levels = each(0, 500)
  nested = "[".repeat(levels) + any_form(edit rng, rng.below(4), filling) + "]".repeat(levels)
  refusal = refusal_with("{navy_tests}.0", "\{\"readings\": {nested}}")
  if filling is "null" | "[ ]" | "\{}" {
    expect refusal == `no recovery test for roll "navy"`
  } else {
    expect refusal.starts_with(`roll "navy": "rolls[0].recovery_tests[0]`)
  }
}

test "whatever is wrong in a roll's tests, the reason is given with its name" (seed: u32) {
  var rng = random.new(seed), swatch = json.decode<json.Tree>(stretchy_form)
  spoil(edit swatch, edit rng)

  // There are enough rolls for a place in the order to have two digits.
  var rolls = List.filled_by(12, at => roll_entry("r{at}"))
  at = rng.below(rolls.size)
  rolls[at] = roll_entry("r{at}", each(swatch.json(), "{stretchy_form}, {swatch.json()}"))

  // A later mistake mustn't hide the name.
  source = file_with(rolls + each(List<Text>(), ["7"], [`{"name": "a", "name": "b"}`]))
  expect json.decode_strict<Job>(source) fails _
  _ = json.decode_strict<Job>(source) catch reason {
    expect refusal_of(source) == "roll \"r{at}\": {reason}"
  }
}

test "a blank beside a real test, or a field that's given twice, is refused by its roll's name" {
  start = `roll "navy": "rolls[0].recovery_tests`
  expect refusal_with(navy_tests, "[\{\"readings\": null}, {stretchy_form}]")
    == start + `[0].readings": is null`
  expect refusal_with_twice("{navy_tests}.0.readings.1.mm", "512", "null")
    == start + `[0].readings[1].mm": appears twice`
  expect refusal_with_twice(navy_tests, "[{stretchy_form}]", "[]") == start + `": appears twice`
}

test "a mistake outside the tests, or in a roll with no name, is refused by its path alone" {
  expect refusal_with("rolls.0.layers", "null") == `"rolls[0].layers": is null`
  expect refusal_with("rolls.0.recovery_tests_2", "[]").starts_with(`"rolls[0]": `)

  nameless = without_entry(navy_file, "rolls.0.name")
  expect refusal_of(with_entry(nameless, "{navy_tests}.0.readings.1.mm", "null"))
    == `"rolls[0].recovery_tests[0].readings[1].mm": is null`
}
