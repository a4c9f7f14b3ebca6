// Reads a job from its file. The job comes from a strict reading. A refusal over a roll's tests has
// to name the roll whatever else is wrong, so the names come from a loose one.
import json { Json }
import scan
import ./job { Job, Name, Refusal }

// This takes any JSON, and parses it only as far down as the rolls' names.
const loosely = json.Options { allow_duplicates: true, max_depth: 3, keep_deeper_raw: true }

// As much of a job as it takes to name the rolls that have no test. The rest may hold anything.
// The tests are left as text, since a Tree has a limit on its depth.
data Listing { rolls: List<ListedRoll> }
data ListedRoll { name: Name, recovery_tests: json.RawJson? = none }

Listing is Json

pub fn read(source: [u8]) -> Job {
  // The job is just what the source holds.
  claim if succeeds { identical(result, json.decode_strict<Job>(source)) }

  // A roll with no test is refused by its name, whatever else is wrong with the job. The options
  // are repeated here, so that a stricter `loosely` couldn't narrow this claim unnoticed.
  spec any_json = json.Options { allow_duplicates: true, max_depth: 3, keep_deeper_raw: true }
  claim if json.parse_with(source, any_json) returns file
      and file.root().decode<Listing>() returns listed {
    every roll in listed.rolls {
      if roll.is_untested() { fails :untested(names) and names.has(roll.name) }
    }
  }

  // If the file isn't JSON or its rolls can't be listed, the strict reading says why.
  entered: json.Doc? = json.parse_with(source, loosely) catch _ { none }
  if entered is some(file) {
    listing = file.root().decode<Listing>() catch _ { Listing { rolls: [] } }
    untested = untested_rolls(listing.rolls)
    if not untested.is_empty() { fail Refusal.untested(untested) }
  }

  job = json.decode_strict<Job>(source) catch e {
    if entered is some(file) and roll_with_tests_at(file, e.path) is some(roll) {
      fail Refusal.unreadable_test(roll, "{e}")
    }

    fail Refusal.unreadable("{e}")
  }

  job.check()
  job
}

// The name of the roll in whose tests a path such as rolls[2].recovery_tests[0].readings lies.
fn roll_with_tests_at(file: json.Doc, path: Str) -> Name? {
  (index, some(within_roll)) = (try path.strip_prefix("rolls[")).cut_text("].") else return none
  field = within_roll.split_in(ascii_set("[.")).first()
  if field != "recovery_tests" { return none }

  Name.of(Text(try file.at("rolls").item(try index.to_int()).at("name").as_text()))
}

fn untested_rolls(rolls: [ListedRoll]) -> List<Text> {
  claim every roll in rolls {
    if roll.is_untested() { result.has(roll.name) }
  }

  claim every name in result {
    any roll in rolls { roll.name == name and roll.is_untested() }
  }

  rolls.filter(roll => roll.is_untested()).map(roll => roll.name)
}

fn ListedRoll.is_untested(self) -> Bool {
  // Tests that are missing, null or an empty list are no tests.
  claim if @recovery_tests is none { result }
  claim if @recovery_tests is some(given) and given.text() is "null" | "[]" { result }
  claim if @recovery_tests is some(given) and given.decode<List<json.RawJson>>() returns [] {
    result
  }

  given = @recovery_tests else return true
  if not given.text().has('{') { return true }  // Only an object can be a test.

  // A test that was left outside its list is an attempt too.
  entries: List<json.RawJson> = given.decode<List<json.RawJson>>() catch _ { [given] }
  not entries.any(entry => is_attempt(entry))
}

// An object with anything filled in is an attempt at a test. Its mistakes get their own refusals.
fn is_attempt(entry: json.RawJson) -> Bool {
  entry.text().starts_with("\{") and is_filled_in(entry)
}

const punctuation_and_spaces = ascii_set("\{}[], \t\r\n")

// A blank form has nothing but punctuation, the names of fields and nulls. It may be nested more
// deeply than a parser goes, so this reads it a token at a time.
fn is_filled_in(form: json.RawJson) -> Bool {
  var tokens = scan.new(form.text())
  loop {
    tokens.skip_while(punctuation_and_spaces)
    if tokens.is_at_end() { return false }
    if not (tokens.eat("null") or eat_field_name(edit tokens)) { return true }
  }
}

// A field's name is a quoted text with a colon after it.
fn eat_field_name(edit tokens: scan.Scanner) -> Bool {
  if not tokens.eat(`"`) { return false }
  while not tokens.eat(`"`) {
    // The character after a backslash doesn't end the text, even if it's a quote.
    _ = tokens.eat(`\`)
    _ = tokens.next() else panic("a text in JSON has a closing quote")
  }

  tokens.eat_token(":")
}
