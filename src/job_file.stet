// Reads a job from its file. A refusal over a roll's tests names the roll.
import json { Json }
import ./job { Job, Name, Refusal }

// As much of a job as it takes to name the rolls that have no test. The rest may hold anything.
// The tests are left as text, since a Tree has a limit on its depth.
data Listing { rolls: List<ListedRoll> }
data ListedRoll { name: Name, recovery_tests: json.RawJson? = none }

Listing is Json

pub fn read(source: [u8]) -> Job {
  // The job is just what the source holds.
  claim if succeeds { identical(result, json.decode_strict<Job>(source)) }

  // A roll with no test is refused by its name, whatever else is wrong with the job.
  claim if json.decode<Listing>(source) returns listed {
    every roll in listed.rolls {
      if roll.is_untested() { fails :untested(names) and names.has(roll.name) }
    }
  }

  // If not even this can be read, the strict reader says why more exactly.
  listing = json.decode<Listing>(source) catch _ { Listing { rolls: [] } }
  untested = untested_rolls(listing.rolls)
  if not untested.is_empty() { fail Refusal.untested(untested) }

  job = json.decode_strict<Job>(source) catch e {
    roll = roll_with_tests_at(source, e.path) else fail Refusal.unreadable("{e}")
    fail Refusal.unreadable_test(roll, "{e}")
  }

  job.check()
  job
}

// The name of the roll in whose tests this path lies. It's read by itself, since anything else in
// the job may be wrong too.
fn roll_with_tests_at(source: [u8], path: Str) -> Name? {
  ["rolls", index, "", "recovery_tests", ..] =
    path.split_in(ascii_set("[].")).list() else return none
  options = json.Options { allow_duplicates: true, keep_deeper_raw: true }
  entered = json.parse_with(source, options) catch _ { return none }
  Name.of(Text(try entered.at("rolls").item(try index.to_int()).at("name").as_text()))
}

fn untested_rolls(rolls: [ListedRoll]) -> List<Text> {
  claim every roll in rolls {
    if roll.is_untested() { result.has(roll.name) }
  }

  claim every name in result {
    any roll in rolls { roll.name == name and roll.is_untested() }
  }

  rolls.filter(roll => roll.is_untested()).map(roll => roll.name)
}

fn ListedRoll.is_untested(self) -> Bool {
  claim if @recovery_tests is none { result }
  claim if @recovery_tests is some(given) and given.text() == "null" { result }
  claim if @recovery_tests is some(given) and items_of(given) is some([]) { result }

  given = @recovery_tests else return true
  not (items_of(given) else [given]).any(swatch => is_attempt(swatch))
}

// This is none if the entry isn't a list.
fn items_of(entry: json.RawJson) -> List<json.RawJson>? {
  if entry.text().starts_with("[") {
    json.try_decode<List<json.RawJson>>(entry.text())
  } else {
    none
  }
}

// An object with anything filled in is an attempt at a test. Its mistakes get their own refusals.
fn is_attempt(entry: json.RawJson) -> Bool { entry.text().starts_with("\{") and has_value(entry) }

// Whether there's a number, a text, a true or a false, at any depth.
fn has_value(entry: json.RawJson) -> Bool {
  // Without the escapes, every other part is outside the quotes. A name has a colon after it.
  parts = entry.text().replace(`\\`, "").replace(`\"`, "").split('"').list()
  for index in 0..parts.size by 2 {
    if index > 0 and not parts[index].trim_start().starts_with(":") { return true }
    if parts[index].find_in(ascii_set("0123456789tf")) is not none { return true }
  }

  false
}
