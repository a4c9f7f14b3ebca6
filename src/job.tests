import random
import ./samples { day_room, jersey_test, job_json, roll_json, with_days_off, with_room }

fn refusal_of(source: Str) -> Text {
  _ = read(source) catch refusal { return refusal.message() }
  "accepted"
}

fn refusal_with(before: Str, after: Str) -> Text {
  refusal_of(job_json([roll_json("navy", 2)]).replace(before, after))
}

test "a job is read, with defaults for what it leaves out" {
  job = read(job_json([roll_json("navy", 2)]))
  expect job.rolls[0].layers == 2 and job.rolls[0].recovery_tests[0].readings.size == 5
  expect job.pieces.map(piece => piece.name) == ["front", "back"]
  expect (job.table_friction, job.layer_friction, job.minutes_per_layer) == (0.3, 0.6, 1.0)
}

test "every roll without a test is named, whether its list is empty, null or missing" {
  bare = `{"name": "gray", "weight_gsm": 180, "layers": 1}`
  expect refusal_of(job_json([bare])) == `no recovery test for roll "gray"`
  expect refusal_with("[{jersey_test}]", "null") == `no recovery test for roll "navy"`
  expect refusal_of(job_json([roll_json("red", 1, ""), roll_json("navy", 2), bare]))
    == `no recovery test for rolls "red", "gray"`
}

test "a roll that hasn't been measured at all is named too" {
  unmeasured = `{"name": "red", "layers": 3}`
  expect refusal_of(job_json([roll_json("navy", 2), unmeasured]))
    == `no recovery test for roll "red"`
}

test "a blank that's left where a test should be is no test" {
  blank = each("[\{}]", "[null]", "\{}", `""`, `"to do"`, "false")
  expect refusal_with("[{jersey_test}]", blank) == `no recovery test for roll "navy"`
}

test "a test that's incomplete or outside its list is refused for that" {
  expect refusal_with(`"relaxed_mm": 500,`, "")
    == `roll "navy": "rolls[0].recovery_tests[0].relaxed_mm": is needed`
  expect refusal_with("[{jersey_test}]", jersey_test)
    == `roll "navy": "rolls[0].recovery_tests": must be a list`
}

test "a test that can't be right is refused by its roll's name" {
  start = `recovery test 1 of roll "navy": `
  expect refusal_with("530", "500") == start + "stretched_mm has to be more than relaxed_mm"
  expect refusal_with("515", "531") == start + "a reading is longer than stretched_mm"
  expect refusal_with("500.5", "499") == start + "a reading is shorter than relaxed_mm"

  empty = `{"tension_n_per_m": 20, "stretched_mm": 530, "relaxed_mm": 500, "readings": []}`
  expect refusal_with(jersey_test, "{jersey_test}, {empty}")
    == `recovery test 2 of roll "navy": it needs at least three readings`
}

test "a piece may reach the end of the table, but not pass it" {
  expect refusal_with("1.6", "3.25") == "accepted"
  expect refusal_with("1.6", "3.251") == `piece "back" runs past the end of the table`
}

test "names have to tell rolls and pieces apart" {
  expect refusal_with("back", "Front") == `two pieces are named "Front"`
  expect refusal_of(job_json([roll_json("a", 1), roll_json("a", 1)])) == `two rolls are named "a"`
}

test "a job needs rolls and pieces" {
  expect refusal_of(job_json([])) == "the job has no rolls"
  expect check_pieces([], 4) fails :no_pieces
}

test "a misspelled field or a number out of range is refused by its path" {
  expect refusal_with("max_wait_hours", "max_wait").contains("max_wait")
  expect refusal_with(`"layers": 2`, `"layers": 0`).contains("rolls[0].layers")
  expect refusal_with("180", each("-1", "1e999", `"NaN"`)).contains("rolls[0].weight_gsm")
}

test "damaged input is read or refused" (position: u16, new_byte: u8?) {
  var input = job_json([roll_json("navy", 2)]).into_bytes()
  index = Int(position) % input.size
  if new_byte is some(byte) { input[index] = byte } else { input.truncate(index) }
  _ = read(input) catch refusal { expect not refusal.message().is_empty() }
}

test "the refusal names just the rolls that have no test" (is_tested: [Bool; 5]) {
  var rolls = List<Text>(), names = List<Text>()
  for index, has_test in is_tested {
    rolls.push(roll_json("r{index}", 1, if has_test { jersey_test } else { "" }))
    if not has_test { names.push("\"r{index}\"") }
  }

  expect refusal_of(job_json(rolls)) == match names.size {
    0 => "accepted"
    1 => "no recovery test for roll {names[0]}"
    else => "no recovery test for rolls {names.join(", ")}"
  }
}

// Removes, misspells or spoils one field, at any depth. Rolls keep their names and their tests.
fn spoil(edit tree: json.Tree, edit rng: random.Rng) {
  match edit tree {
    :list(items) => {
      if not items.is_empty() { spoil(edit items[rng.below(items.size)], edit rng) }
    }
    :object(fields) => {
      name = Text(rng.choice(fields.names) else return)
      var value = tree.remove(name) else panic("it has that field")
      if name is "rolls" | "recovery_tests" | "name" or value is :list(_) and rng.below(2) == 0 {
        spoil(edit value, edit rng)
        _ = tree.put(name, value)
      } else {
        junk = rng.choice(["null", "-1", "1e99", `"ten"`, "[1]"]) else panic("there's junk")
        match rng.below(3) {
          0 => {}
          1 => _ = tree.put("{name}x", value)
          else => _ = tree.put(name, json.decode<json.Tree>(junk))
        }
      }
    }
    else => {}
  }
}

test "an untested roll is named whatever else is wrong with the job" (seed: u32) {
  var rng = random.new(seed), rolls: List<Text> = [roll_json("navy", 2), roll_json("gray", 1)]
  rolls.insert(rng.below(3), roll_json("red", 1, ""))

  var entered = json.decode<json.Tree>(with_room(job_json(rolls)))
  for _ in 0..rng.between(1, 4) { spoil(edit entered, edit rng) }
  expect refusal_of(entered.json()) == `no recovery test for roll "red"`
}

test "a test needs three readings, which may be at its stretched or relaxed length" {
  swatch = `
    {"tension_n_per_m": 20, "stretched_mm": 530, "relaxed_mm": 500, "readings": [
      {"minutes": 1, "mm": 530}, {"minutes": 60, "mm": 500}MORE]}
    `

  expect refusal_with(jersey_test, swatch.replace("MORE", `, {"minutes": 9, "mm": 510}`))
    == "accepted"
  expect refusal_with(jersey_test, swatch.replace("MORE", ""))
    == `recovery test 1 of roll "navy": it needs at least three readings`
}

test "rolls' names that differ only in case or surrounding spaces are the same" {
  other = each("Navy", " navy ")
  expect refusal_of(job_json([roll_json("navy", 1), roll_json(other, 1)]))
    == "two rolls are named \"{other}\""
}

test "a number that's too fine or given twice is refused, and not rounded or chosen" {
  expect refusal_with(
    `"tolerance_mm": 4`,
    each(`"tolerance_mm": 3.96`, `"tolerance_mm": 4, "tolerance_mm": 40`),
  ).contains("tolerance_mm")
  expect refusal_with(`"mm": 512`, `"mm": 512, "mm": 521`)
    .ends_with(`readings[1].mm": appears twice`)
  expect refusal_with("0.75", "0.7504").contains("pieces[1].length_m")
}

test "the longest wait is two days unless it's given" {
  source = job_json([roll_json("navy", 1)])
  expect read(source).max_wait_hours == 12
  expect read(source.replace(`"max_wait_hours": 12,`, "")).max_wait_hours == 48
}

fn refusal_of_room(before: Str, after: Str) -> Text {
  refusal_of(with_room(job_json([roll_json("navy", 1)]), day_room.replace(before, after)))
}

test "a room is optional, and so is its start" {
  source = job_json([roll_json("navy", 1)])
  expect read(source).room is none and read(with_room(source, "null")).room is none
  expect read(with_room(source)).room is some(given)
    and (given.tables, given.cut_minutes, given.opens.minute, given.closes.minute)
      == (2, 30, 480, 1020)
    and given.start is none
}

test "a room's numbers are whole, from 1 to 1000" {
  (field, given) = each(("tables", 2), ("cut_minutes", 30))
  entry = "\"{field}\": {given}"
  expect refusal_of_room(entry, "\"{field}\": {each(1, 1000)}") == "accepted"
  expect refusal_of_room(entry, "\"{field}\": {each("0", "1001", "1.5", `"2"`, "null")}")
    .starts_with("\"room.{field}\": ")
}

test "a room's times are HH:MM, from 00:00 to 23:59" {
  expect refusal_of_room(`"08:00", "closes": "17:00"`, `"00:00", "closes": "23:59"`) == "accepted"
  time = each("24:00", "16:60", "9:00", "17:0", "1700", "17:00:00", "+9:00", " 9:00", "")
  expect refusal_of_room("17:00", time) == `"room.closes": must be a time from 00:00 to 23:59`
}

test "a room opens before it closes, and work starts while it's open" {
  expect refusal_of_room("17:00", each("08:00", "07:59")) == `"room": opens has to be before closes`

  (start, is_good) = each(("07:59", false), ("08:00", true), ("16:59", true), ("17:00", false))
  expect refusal_of_room(`"opens"`, "\"start\": \"{start}\", \"opens\"")
    == if is_good {
      "accepted"
    } else {
      `"room": start has to be at or after opens, and before closes`
    }
}

test "a room with a field that's missing or unknown is refused" {
  expect refusal_of_room(`"tables": 2,`, each("", `"tables": 2, "cutters": 2,`)).contains("room")
}

fn job_with_days_off(days: Str) -> Text {
  with_days_off(with_room(job_json([roll_json("navy", 1)])), days)
}

test "days off are whole numbers from 1 to 366, in any order" {
  expect read(job_with_days_off("[366, 1, 7]")).room?.days_off == Set.of([1, 7, 366])
  expect refusal_of(job_with_days_off(each("[]", "null"))) == "accepted"
}

test "any other entry, or a day that's given twice, is refused by the field's name" {
  days = each("[0]", "[367]", "[-1]", "[2.5]", `["2"]`, "[2, null]", "[[2]]", "2", "[2, 3, 2]")
  expect refusal_of(job_with_days_off(days)).starts_with(`"room.days_off`)
}

// Nulls, lists and objects, with `filling` in one place among them. The names look like values.
fn any_form(edit rng: random.Rng, depth: Int, filling: Str) -> Text {
  if depth == 0 { return filling }

  var parts: List<Text> = [any_form(edit rng, depth - 1, filling)]
  for _ in 0..rng.below(3) {
    blank = rng.choice(["null", "[]", "\{}"]) else panic("there are blanks")
    parts.push(any_form(edit rng, rng.below(depth), blank))
  }

  rng.shuffle(edit parts)
  if rng.below(2) == 0 { return "[{parts.join(", ")}]" }

  var names = [`"mm"`, `"true"`, `"1"`, `"a\": 2"`, `"b\\"`, `""`]
  rng.shuffle(edit names)
  "\{{List.filled_by(parts.size, at => "{names[at]}\n : {parts[at]}").join(",")}}"
}

test "a form is a blank just when nothing is filled in, however it's nested" (seed: u32) {
  var rng = random.new(seed)
  filling = each("null", "[ ]", "\{}", "0", "true", "false", `""`, `"null"`, `":"`, `"\\"`)
  levels = each(0, 500)
  nested = "[".repeat(levels) + any_form(edit rng, rng.below(4), filling) + "]".repeat(levels)
  refusal = refusal_with(jersey_test, "\{\"readings\": {nested}}")
  if filling is "null" | "[ ]" | "\{}" {
    expect refusal == `no recovery test for roll "navy"`
  } else {
    expect refusal.starts_with(`roll "navy": "rolls[0].recovery_tests[0]`)
  }
}

test "whatever is wrong in a roll's tests, the reason is given with its name" (seed: u32) {
  var rng = random.new(seed), swatch = json.decode<json.Tree>(jersey_test)
  spoil(edit swatch, edit rng)

  // There are enough rolls for a place in the order to have two digits.
  var rolls = List.filled_by(12, at => roll_json("r{at}", 1))
  at = rng.below(rolls.size)
  rolls[at] = roll_json("r{at}", 1, each(swatch.json(), "{jersey_test}, {swatch.json()}"))

  // A later mistake mustn't hide the name.
  source = job_json(rolls + each(List<Text>(), ["7"], [`{"name": "a", "name": "b"}`]))
  expect json.decode_strict<Job>(source) fails _
  _ = json.decode_strict<Job>(source) catch reason {
    expect refusal_of(source) == "roll \"r{at}\": {reason}"
  }
}

test "a blank beside a real test, or a field that's given twice, is refused by name too" {
  (before, after, reason) = each(
    (jersey_test, `{"readings": null}, ` + jersey_test, `[0].readings": is null`),
    (`"mm": 512`, `"mm": 512, "mm": null`, `[0].readings[1].mm": appears twice`),
    (jersey_test + "]", jersey_test + `], "recovery_tests": []`, `": appears twice`),
  )

  expect refusal_with(before, after) == `roll "navy": "rolls[0].recovery_tests` + reason
}

test "a mistake outside the tests, or in a roll with no name, is refused by its path alone" {
  expect refusal_with(`"layers": 2`, `"layers": null`) == `"rolls[0].layers": is null`
  expect refusal_with(`"layers"`, `"recovery_tests_2": [], "layers"`).starts_with(`"rolls[0]": `)

  nameless = job_json([roll_json("navy", 2).replace(`"name": "navy",`, "")])
  expect refusal_of(nameless.replace("512", "null"))
    == `"rolls[0].recovery_tests[0].readings[1].mm": is null`
}
