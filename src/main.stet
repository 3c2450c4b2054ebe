// reefer [FILE]
//
// Reads a job from the named file, or from standard input if there's none, and prints a loading
// plan. It exits with 1 if any pallet is left behind, 2 if the job can't be read, and 3 if the plan
// can't be written.
import cli
import io
import system
import ./job { Job }
import ./report
import ./search

// Plans the walls and the load of a refrigerated trailer.
data Options {
  file: cli.File?,  // the job, in JSON (standard input if it's left out)
}

Options is cli.Cli { file as "FILE" }

fn read_job(file: cli.File?) -> Job { job.read(io.reader_or_stdin(file?.path()).read_all()) }

fn report_error(exit_code: u8, message: Str) -> u8 {
  io.report(exit_code, "reefer: {system.unquoted_line(message)}")
}

fn main() -> u8 {
  options = cli.read<Options>("reefer") catch e { return cli.report(e) }
  given = read_job(options.file) catch e { return report_error(2, "{e}") }
  found = search.run(Frozen.of(given))
  io.write_stdout(report.text(found)) catch e {
    return report_error(3, "the output is incomplete: {e}")
  }

  if found.outcome.plan.loading.left_behind.any(count => count > 0) { 1 } else { 0 }
}
