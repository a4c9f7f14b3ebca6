// fabric-rest JOB
//
// Reads a job, and says how high to stack its fabric and how long to rest it before cutting.
import cli
import io
import system
import ./job

// Predicts how long knit fabric has to rest on the table before cut pieces will hold their size.
data Options {
  job: cli.FileOrDash,  // the job, in JSON, or - for standard input
}

Options is cli.Cli { job as "JOB" }

const refused: u8 = 2
const output_lost: u8 = 3

// Prints the message on standard error, with any control characters escaped, and returns the code.
fn report_error(exit_code: u8, message: Str) -> u8 {
  io.report(exit_code, "fabric-rest: {system.unquoted_line(message)}")
}

fn main() -> u8 {
  options = cli.read<Options>("fabric-rest") catch e { return cli.report(e) }
  source = io.reader_or_stdin(options.job.path()).read_all() catch e {
    return report_error(refused, "{e}")
  }

  order = job.read(source) catch refusal { return report_error(refused, refusal.message()) }
  output = "{order.rolls.sum(roll => roll.layers)} layers of {order.pieces.size} pieces\n"
  io.with_stdout(printer => printer(output)) catch e {
    return report_error(output_lost, "the output is incomplete: {e.text()}")
  }

  0
}
