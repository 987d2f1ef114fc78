import cli
import io
import system
import ./assembly { Labeled }
import ./counter { Interval, Method, Sampling }
import ./cpu
import ./events { Event, EventChoice }
import ./explanation
import ./isa
import ./places
import ./report
import ./session
import ./spreadsheet
import ./summary

// Runs a program on an emulated processor, and sets its sampled profile beside the truth.
type Command =
  // profile a byte program, or assembly if it's named *.asm
  | run(program: cli.File, RunOptions, OutputOptions)
  // say where PLACE's blame came from and went: an address, a range such as 4-9, or a label
  | explain(program: cli.File, place: Text, RunOptions)
  | assemble(source: cli.File, AssembleOptions)  // turn assembly into a byte program

data RunOptions {
  events: EventChoice,              // sample this event, and repeat for more (default: all)
  period: Interval = 1000,          // events between overflows
  skid: u32 = 3,                    // instructions by which an interrupt is late
  jitter: u32 = 0,                  // add up to N to each skid, at random
  slice: Interval = 100_000,        // cycles between rotations of the counters
  method: Method = :plain,          // whose profile to show
  top: Size = 8,                    // instructions to list for each event
  trials: session.TrialCount = 10,  // how often to try each method, which explain ignores
  seed: Int = 1,                    // for all random choices
  limit: Size?,                     // stop after N instructions
}

// These are apart from RunOptions so that `explain` refuses them.
data OutputOptions {
  csv: Bool,  // print only the profiles, as CSV with a row for every instruction
}

data AssembleOptions {
  out: cli.File,  // where to save the bytes, which can't be named *.asm
}

Command is cli.Cli
RunOptions is cli.Cli { events as "-e --event", method as "--method" }
OutputOptions is cli.Cli
AssembleOptions is cli.Cli { out as "-o --out" }

// No command writes to a file that's named as assembly, or over a program that it has loaded.
// This has its own test of the name, so that a slip in has_assembly_name can't change both.
claim before io.save(out, _, _) {
  not out.display().ends_with(".asm")
    and every load(source, _) returned _ { io.is_same_file(source.path(), out) returned false }
}

claim never uses files except [files.read, io.save]

const program_faulted: u8 = 1
const could_not_run: u8 = 2

fn main() -> u8 {
  command = cli.read<Command>("skid") catch e { return cli.report(e) }
  match command {
    :run(file, options, output) => run(file, options, output)
    :explain(file, place, options) => explain(file, place, options)
    :assemble(source, options) => assemble(source, options.out)
  }
}

fn run(file: cli.File, options: RunOptions, output: OutputOptions) -> u8 {
  program = load(file, has_assembly_name(file)).program catch e { return refuse("{e}") }
  if output.csv {
    outcome = session.run(program, plan_for(:shown_trial, options))
    print_report(spreadsheet.render(program, outcome), outcome.stop)
  } else {
    outcome = session.run(program, plan_for(:every_trial(options.trials), options))
    print_report(report.render(program, outcome, options.top), outcome.stop)
  }
}

fn explain(file: cli.File, place_text: Str, options: RunOptions) -> u8 {
  Labeled { program, labels } = load(file, has_assembly_name(file)) catch e { return refuse("{e}") }
  place = places.parse(place_text, program, labels) catch problem {
    return refuse("`{system.unquoted_line(place_text)}` {problem.message}")
  }

  outcome = session.run(program, plan_for(:traced_trial(place), options))
  print_report(explanation.render(program, outcome, options.top), outcome.stop)
}

// Returns the exit code.
fn print_report(text: Str, stop: cpu.Stop?) -> u8 {
  io.with_stdout(add => add(text)) catch e { return refuse("{e}") }

  if stop is none | some(:halted) { return 0 }
  io.report(program_faulted, "skid: the program {system.unquoted_line(summary.ending(stop))}")
}

fn plan_for(kind: session.Kind, options: RunOptions) -> session.Plan {
  RunOptions { method, period, skid, jitter, seed, limit, .. } = options
  session.Plan {
    kind,
    events: if options.events.is_empty() { copy Event.all } else { options.events },
    slice_cycles: options.slice,
    sampling: Sampling { method, period, skid, jitter, seed },
    limit,
  }
}

fn assemble(source: cli.File, out: cli.File) -> u8 {
  if has_assembly_name(out) {
    return refuse("--out ends in .asm, which is for assembly and not for bytes")
  }

  {
    program = load(source, is_assembly: true).program
    if io.is_same_file(source.path(), out.path()) {
      return refuse("--out would overwrite the source")
    }

    io.save(out.path(), isa.encode(program))
  } catch e {
    return refuse("{e}")
  }

  0
}

type LoadError { message: LogLine }

LoadError is Shown {
  fn text(self) -> LogLine { @message }
}

fn has_assembly_name(file: cli.File) -> Bool { file.path().display().ends_with(".asm") }

fn load(file: cli.File, is_assembly: Bool) -> Labeled {
  {
    if is_assembly {
      assembly.assemble(io.read_text(file.path()))
    } else {
      Labeled { program: isa.decode(read_program_bytes(file.path())), labels: Map() }
    }
  } catch e {
    fail LoadError {
      message: if e is io.Error(cause) { "{file}: {cause.reason}" } else { "{file}: {e}" },
    }
  }
}

fn read_program_bytes(path: Path) -> List<u8> {
  max_bytes = isa.max_instructions * isa.instruction_bytes
  io.read(path, max_bytes) catch io.Error { reason: :too_large, .. } {
    fail isa.BadProgram.too_long
  }
}

fn refuse(message: LogLine) -> u8 { io.report(could_not_run, "skid: {message}") }
