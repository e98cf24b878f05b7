import cli
import io
import system
import ./description
import ./report
import ./sweep

type Traffic = F64 where sweep.least_traffic <= it <= 1e6, "must be 0.000001 to 1000000"

// Finds the traffic at which a job system with timeouts and retries collapses and recovers.
data Options {
  file: cli.FileOrDash,    // the system's description in JSON, or - for standard input
  traffic: Traffic = 1.0,  // the level to examine and make safe, as a multiple of the job rates
}

Options is cli.Cli { file as "FILE", traffic as "-t --traffic MULTIPLE" }

fn read_input(file: cli.FileOrDash) -> List<u8> { io.reader_or_stdin(file.path()).read_all() }

fn main() -> u8 {
  options = cli.read<Options>("retrystorm") catch e { return cli.report(e) }
  source = read_input(options.file) catch e { return io.report(2, "retrystorm: {e}") }
  described = description.parse(source) catch mistake {
    return io.report(1, "retrystorm: {system.unquoted_line(mistake.message)}")
  }

  io.with_stdout(print => print(report.write(described, options.traffic))) catch e {
    return io.report(3, "retrystorm: the report is incomplete: {e}")
  }

  0
}
