// Jobs that several modules' tests share.
import random
import ./room { Day }

pub const jersey_test = `
  {"tension_n_per_m": 20, "stretched_mm": 530, "relaxed_mm": 500, "readings": [
    {"minutes": 1, "mm": 515}, {"minutes": 10, "mm": 512}, {"minutes": 60, "mm": 507.5},
    {"minutes": 240, "mm": 503.5}, {"minutes": 1440, "mm": 500.5}]}
  `

pub const stable_test = `
  {"tension_n_per_m": 20, "stretched_mm": 505, "relaxed_mm": 500, "readings": [
    {"minutes": 1, "mm": 501}, {"minutes": 30, "mm": 500.4}, {"minutes": 1440, "mm": 500}]}
  `

pub fn roll_json(name: Str, layers: Int, recovery_test: Str = jersey_test) -> Text {
  `{"name": "NAME", "weight_gsm": 180, "layers": LAYERS, "recovery_tests": [TEST]}`
    .replace("NAME", name)
    .replace("LAYERS", "{layers}")
    .replace("TEST", recovery_test)
}

const job_template = `
  {"table_length_m": 4, "spreading_tension_n_per_m": 10, "tolerance_mm": 4, "max_stack_layers": 3,
    "max_wait_hours": 12, "rolls": [ROLLS], "pieces": [
    {"name": "front", "start_m": 0.2, "length_m": 0.7},
    {"name": "back", "start_m": 1.6, "length_m": 0.75}]}
  `

pub const day_room = `{"tables": 2, "cut_minutes": 30, "opens": "08:00", "closes": "17:00"}`

pub fn with_room(job: Str, room: Str = day_room) -> Text {
  job.replace(`"rolls"`, "\"room\": {room}, \"rolls\"")
}

pub fn job_json(rolls: [Text]) -> Text { job_template.replace("ROLLS", rolls.join(", ")) }

// `job` may also be just a room. `days` is in JSON.
pub fn with_days_off(job: Str, days: Str) -> Text {
  job.replace(`"opens"`, "\"days_off\": {days}, \"opens\"")
}

// Up to four of the first week's days, in any order.
pub fn any_days_off(edit rng: random.Rng) -> Set<Day> {
  var days = Set<Day>()
  for _ in 0..rng.between(1, 4) { _ = days.add(rng.between(1, 7)) }
  days
}

// The end of this layer creeps in from under the front. So the front is off by 2.8 mm after 4 h,
// but by 4.0 after the longest wait of 12 h, 5.0 after 24 h, 5.5 after 48 h and 5.6 after 64 h.
pub fn creeping_job(tolerance_mm: Str) -> Text {
  job_json([roll_json("navy", 1)])
    .replace(`"start_m": 0.2`, "\"tolerance_mm\": {tolerance_mm}, \"start_m\": 0.05")
}
