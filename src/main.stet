// fabric-rest [--csv] [--schedule] JOB
//
// Reads a job, and says how high to stack its fabric and how long to rest it before cutting.
import cli
import io
import system
import unix { Stderr }
import ./advice
import ./friction
import ./job
import ./job_file
import ./model { Model }
import ./plan
import ./report
import ./safety
import ./schedule
import ./timetable

// Predicts how long knit fabric has to rest on the table before cut pieces will hold their size.
data Options {
  job: cli.FileOrDash,  // the job, in JSON, or - for standard input
  csv: Bool,            // print a row for each cut piece, and put the advice on standard error
  schedule: Bool,       // book each stack on the room's tables, with a rest of its own
}

Options is cli.Cli { job as "JOB" }

const nothing_works: u8 = 1
const refused: u8 = 2
const output_lost: u8 = 3
const simulation_failed: u8 = 4

// Prints the message on standard error, with any control characters escaped, and returns the code.
fn report_error(exit_code: u8, message: Str) -> u8 {
  io.report(exit_code, "fabric-rest: {system.unquoted_line(message)}")
}

fn write_advice(text: Str) {
  if Stderr.write(text) is :failed(reason) { fail io.Error { path: "standard error", reason } }
}

fn print_plan(model: Model, as_csv: Bool) -> u8 {
  // What's printed first is the plan that was made for this model, and the exit code is 0 just when
  // that has a wait, which is then safe.
  claim if succeeds {
    any plan.recommend(planned) returned chosen {
      identical(planned, model)
        and (result == 0) == (chosen.ready is not none)
        and (result != 0 or safety.is_safe(model, chosen.split, chosen.shown_cut().minutes))
        and if as_csv {
          any Stderr.write(text) returned :done { advice.announces(text, chosen) }
        } else {
          io.printed() is some(text) and advice.announces(text, chosen)
        }
    }
  }

  // Nothing is printed until there's a plan.
  claim before io.with_stdout(_) { plan.recommend returned _ }
  claim before Stderr.write(_) { plan.recommend returned _ }
  claim never uses Stdout except [io.with_stdout]

  // There's no exit code for success if any output was lost, on either stream.
  claim if succeeds { io.with_stdout returned _ and io.with_stdout never failed _ }
  claim if succeeds {
    every Stderr.write(_) returned outcome { outcome is :done }
  }

  chosen = plan.recommend(model)
  summary = advice.summary(model, chosen)
  if as_csv { write_advice("{summary}\n") }

  output = if as_csv {
    report.spreadsheet(model, chosen)
  } else {
    "{summary}\n\n{report.text(model, chosen)}"
  }

  io.with_stdout(printer => printer(output))
  if chosen.ready is none { nothing_works } else { 0 }
}

// Prints a schedule or says that none fits, and returns the exit code. If no split is safe, it
// prints nothing and returns none.
fn print_schedule(model: Model, as_csv: Bool) -> u8? {
  // One schedule is sought, for this model and its room. The exit code is 0 just when it's found,
  // and then it's what is printed.
  claim schedule.choose.calls.size <= 1
  claim before schedule.choose(given, room) { identical(given, model) and model.job.room == room }
  claim if succeeds {
    any schedule.choose(_, _) returned outcome {
      match outcome {
        :booked(_) => result == 0
        :none_fits => result == nothing_works
        :none_safe => result is none and io.with_stdout never called and Stderr.write never called
      }
    }
  }

  claim before timetable.text(given, chosen) {
    identical(given, model)
      and any schedule.choose(_, _) returned :booked(found) { found == chosen }
  }

  claim if succeeds and result == 0 {
    any timetable.text(_, _) returned text {
      if as_csv {
        any Stderr.write(written) returned :done { written == text.bytes }
      } else {
        io.printed() == text.bytes
      }
    }
  }

  // Nothing is printed for a job that has no room.
  claim before io.with_stdout(_) { schedule.choose returned _ }
  claim before Stderr.write(_) { schedule.choose returned _ }
  claim never uses Stdout except [io.with_stdout]

  // There's no exit code for success if any output was lost, on either stream.
  claim if succeeds and result is not none {
    io.with_stdout returned _ and io.with_stdout never failed _
  }

  claim if succeeds {
    every Stderr.write(_) returned outcome { outcome is :done }
  }

  room = model.job.room else fail job.Refusal.no_room
  (summary, rows, exit_code) = match schedule.choose(model, room) {
    :booked(chosen) => (
      timetable.text(model, chosen),
      if as_csv { report.scheduled_spreadsheet(model, chosen) } else { "" },
      u8(0),
    )
    :none_fits => (Text(timetable.none_fits), "", nothing_works)
    :none_safe => return none
  }

  if as_csv { write_advice(summary) }
  io.with_stdout(printer => printer(if as_csv { rows } else { summary }))
  exit_code
}

fn run(source: [u8], as_csv: Bool, as_schedule: Bool) -> u8 {
  // Only these two print, and only for the job that was read, so nothing is if that's refused.
  claim before print_plan(model, csv) {
    job_file.read returned _ and identical(model.job, job_file.read(source)) and csv == as_csv
  }

  claim before print_schedule(model, csv) {
    job_file.read returned _ and identical(model.job, job_file.read(source)) and csv == as_csv
  }

  claim never uses Stdout except [print_plan, print_schedule]
  claim never uses Stderr except [print_plan, print_schedule]

  // There's one answer, and the exit code is that answer's.
  claim print_plan.calls.size <= 1 and print_schedule.calls.size <= if as_schedule { 1 } else { 0 }
  claim before print_plan(_, _) { not as_schedule or print_schedule returned none }
  claim if succeeds {
    (any print_plan(_, _) returned code { result == code })
      or any print_schedule(_, _) returned code { code == result }
  }

  model = Model(job_file.read(source))
  if as_schedule and print_schedule(model, as_csv) is some(exit_code) { return exit_code }
  print_plan(model, as_csv)
}

fn main() -> u8 {
  // The exit code is the one that `run` gives. Without one, only a request for help ends with 0.
  claim every run(_, _, _) returned code { result == code }
  claim if result == 0 { run returned 0 or cli.report called }

  // There's one run, on the input as it was read, and nothing else prints a report.
  claim run.calls.size <= 1
  claim before run(source, _, _) { last io.Reader.read_all returned input and input == source }
  claim never uses Stdout except [run, cli.read, cli.report]

  options = cli.read<Options>("fabric-rest") catch e { return cli.report(e) }
  source = io.reader_or_stdin(options.job.path()).read_all() catch e {
    return report_error(refused, "{e}")
  }

  run(source, options.csv, options.schedule) catch e {
    match e {
      job.Refusal(refusal) => report_error(refused, refusal.message())
      io.Error(reason) => report_error(output_lost, "the output is incomplete: {reason.text()}")
      friction.Unbalanced(_) =>
        report_error(simulation_failed, "the simulation couldn't balance the forces in a stack")
    }
  }
}
