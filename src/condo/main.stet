// The command, which reads a case from a file and prints what the library makes of it.
import cli
import condo { Case, Problem }
import io
import json { Json }
import system
import time { Date }
import ./report

// Reassesses past condominium charges, and schedules the catch-ups and refunds.
data Options {
  json: Bool,  // print JSON and not tables
  command: Command,
}

type Command =
  | corrections(file: cli.File)            // show each difference, and whose it is
  | schedule(file: cli.File, ScheduleDay)  // show the installments and the refunds

data ScheduleDay {
  on: Date,  // the day to draw it up for, such as 2026-08-15
}

Options is cli.Cli { command as "COMMAND" }
ScheduleDay is cli.Cli { on as "--on DATE" }

fn read_case(file: cli.File) -> Case { Case.from_json(io.read(file.path())) }

fn json_text<T: Json>(value: T) -> Text { json.pretty(json.encode(value)) + "\n" }

fn answer(options: Options) -> Text {
  match options.command {
    :corrections(file) => {
      corrections = read_case(file).corrections()
      if options.json { json_text(corrections) } else { report.corrections_text(corrections) }
    }
    :schedule(file, day) => {
      schedule = read_case(file).schedule(day.on)
      if options.json { json_text(schedule) } else { report.schedule_text(schedule) }
    }
  }
}

fn complain(exit_code: u8, message: Str) -> u8 {
  io.report(exit_code, "condo: {system.unquoted_line(message)}")
}

fn main() -> u8 {
  options = cli.read<Options>("condo") catch e { return cli.report(e) }
  output = answer(options) catch e {
    return match e {
      Problem(refusal) => complain(1, "{refusal}")
      json.Error(mistake) => complain(1, "{mistake}")
      io.Error(reason) => complain(2, "{reason}")
    }
  }

  io.with_stdout(add => add(output)) catch e { return complain(3, "the output is incomplete: {e}") }
  0
}
