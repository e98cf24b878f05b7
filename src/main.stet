import cli
import io
import system
import ./branches
import ./description
import ./report

type Traffic = F64 where branches.least_traffic <= it <= 1e6, "must be 0.000001 to 1000000"

// Finds the traffic at which a job system with timeouts and retries collapses and recovers.
data Options {
  file: cli.FileOrDash,    // the system's description in JSON, or - for standard input
  traffic: Traffic = 1.0,  // the level to examine and make safe, as a multiple of the job rates
}

Options is cli.Cli { file as "FILE", traffic as "-t --traffic MULTIPLE" }

fn read_input(file: cli.FileOrDash) -> List<u8> { io.reader_or_stdin(file.path()).read_all() }

fn main() -> u8 {
  options = cli.read<Options>("retrystorm") catch e { return cli.report(e) }
  run(options)
}

fn run(options: Options) -> u8 {
  // A run that succeeds has printed just the report on what it read, at the level it was given.
  claim if result == 0 {
    any read_input(_) returned source {
      description.parse(source) returns described
        and io.printed() == report.write(described, options.traffic)
    }
  }

  source = read_input(options.file) catch e { return io.report(2, "retrystorm: {e}") }
  described = description.parse(source) catch mistake {
    return io.report(1, "retrystorm: {system.unquoted_line(mistake.message)}")
  }

  io.with_stdout(print => print(report.write(described, options.traffic))) catch e {
    return io.report(3, "retrystorm: the report is incomplete: {e}")
  }

  0
}
