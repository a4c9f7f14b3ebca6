// The job that a supervisor enters, and the reasons for refusing one.
//
// The ranges are far wider than any cutting room needs. They keep the model's arithmetic finite.
import json { Json }
import unicode
import ./room { Room }

pub type Meters = Decimal(3)
pub type Millimeters = Decimal(1)
pub type Tolerance = Millimeters where 0.1 <= it <= 1000
pub type LayerCount = Int where 1 <= it <= 100_000

pub type Name = Text where not it.is_blank(), "can't be blank"
type Position = Meters where 0 <= it <= 1000
type Length = Meters where 0.001 <= it <= 1000
type Tension = F64 where 0.001 <= it <= 100_000.0
type Friction = F64 where 0.001 <= it <= 10.0
type Weight = F64 where 1.0 <= it <= 10_000.0
pub type Minutes = F64 where 0.01 <= it <= 1_000_000.0
pub type Hours = Int where 1 <= it <= 10_000
type Gauge = F64 where 1.0 <= it <= 100_000.0

// The distance between a swatch's marks, some minutes after its load was taken off.
pub data Reading { minutes: Minutes, mm: Gauge }

pub data RecoveryTest {
  tension_n_per_m: Tension,
  stretched_mm: Gauge,
  relaxed_mm: Gauge,
  readings: List<Reading>,
}

type RecoveryTests = List<RecoveryTest> where not it.is_empty()

pub data Roll { name: Name, weight_gsm: Weight, layers: LayerCount, recovery_tests: RecoveryTests }

pub data Piece { name: Name, start_m: Position, length_m: Length, tolerance_mm: Tolerance? = none }

pub data Job {
  table_length_m: Length,
  spreading_tension_n_per_m: Tension,
  tolerance_mm: Tolerance,
  max_stack_layers: LayerCount,
  max_wait_hours: Hours = 48,
  minutes_per_layer: Minutes = 1.0,
  table_friction: Friction = 0.3,
  layer_friction: Friction = 0.6,
  rolls: List<Roll>,
  pieces: List<Piece>,
  room: Room? = none,
}

pub Job is Json

// In minutes.
pub fn Job.longest_wait(self) -> Int {
  claim result == 60 * @max_wait_hours

  @max_wait_hours * 60
}

// The number of layers that's ordered of each roll.
pub fn Job.roll_layers(self) -> List<Size> {
  claim result.size == @rolls.size and every index, roll in @rolls { result[index] == roll.layers }

  @rolls.map(roll => Size(roll.layers))
}

pub spec fn layers_of(rolls: [Roll]) -> Int { rolls.sum(roll => roll.layers) }

// Where the roll at this index begins, among the layers of the order.
pub fn Job.first_layer_of(self, roll: Size) -> Size {
  claim result == layers_of(@rolls[..roll])

  @rolls[..roll].sum(earlier => earlier.layers)
}

// The highest stack that could be made of this roll alone.
pub fn Job.greatest_height(self, roll: Roll) -> LayerCount {
  claim result == min(roll.layers, @max_stack_layers)

  min(roll.layers, @max_stack_layers)
}

pub table TestFault | message: Str {
  too_few_readings  | "it needs at least three readings"
  no_stretch        | "stretched_mm has to be more than relaxed_mm"
  reading_too_long  | "a reading is longer than stretched_mm"
  reading_too_short | "a reading is shorter than relaxed_mm"
}

pub type Refusal =
  | unreadable(Text)
  | unreadable_test(roll: Text, reason: Text)
  | untested(rolls: List<Text>)
  | bad_test(roll: Text, number: Int, fault: TestFault)
  | overstretched(roll: Text)
  | no_rolls
  | no_pieces
  | repeated_roll(Text)
  | repeated_piece(Text)
  | off_table(piece: Text)
  | no_room

pub fn Refusal.message(self) -> Text {
  match self {
    :unreadable(reason) => reason
    :unreadable_test(roll, reason) => "roll {json.quote(roll)}: {reason}"
    :untested(rolls) => {
      noun = if rolls.size == 1 { "roll" } else { "rolls" }
      "no recovery test for {noun} {rolls.map(name => json.quote(name)).join(", ")}"
    }
    :bad_test(roll, number, fault) =>
      "recovery test {number} of roll {json.quote(roll)}: {fault.message}"
    :overstretched(roll) =>
      "the spreading tension would more than double the length of roll {json.quote(roll)}"
    :no_rolls => "the job has no rolls"
    :no_pieces => "the job has no pieces"
    :repeated_roll(name) => "two rolls are named {json.quote(name)}"
    :repeated_piece(name) => "two pieces are named {json.quote(name)}"
    :off_table(piece) => "piece {json.quote(piece)} runs past the end of the table"
    :no_room => "--schedule needs the job to have a room"
  }
}

// Refuses a job whose fields are each in range, but make no sense together.
pub fn Job.check(self) {
  check_rolls(@rolls)
  check_pieces(@pieces, @table_length_m)
}

fn check_rolls(rolls: [Roll]) {
  if rolls.is_empty() { fail Refusal.no_rolls }

  var names = Set<Text>()
  for roll in rolls {
    if not names.add(unicode.name_key(roll.name)) { fail Refusal.repeated_roll(roll.name) }
    for index, swatch in roll.recovery_tests {
      if swatch.fault() is some(fault) { fail Refusal.bad_test(roll.name, index + 1, fault) }
    }
  }
}

fn RecoveryTest.fault(self) -> TestFault? {
  if @readings.size < 3 { return :too_few_readings }
  if @stretched_mm <= @relaxed_mm { return :no_stretch }
  if @readings.any(reading => reading.mm > @stretched_mm) { return :reading_too_long }
  if @readings.any(reading => reading.mm < @relaxed_mm) { return :reading_too_short }
  none
}

// Pieces may overlap along the table, since they can lie side by side across it.
fn check_pieces(pieces: [Piece], table_length_m: Length) {
  if pieces.is_empty() { fail Refusal.no_pieces }

  var names = Set<Text>()
  for piece in pieces {
    if not names.add(unicode.name_key(piece.name)) { fail Refusal.repeated_piece(piece.name) }
    if piece.start_m + piece.length_m > table_length_m { fail Refusal.off_table(piece.name) }
  }
}
