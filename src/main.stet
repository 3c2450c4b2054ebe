// reefer [FILE]
//
// Reads a job from the named file, or from standard input if there's none.
import cli
import io
import system
import ./job { Job }

// Plans the walls and the load of a refrigerated trailer.
data Options { file: cli.File? }

Options is cli.Cli { file as "FILE" }

fn read_job(file: cli.File?) -> Job { job.read(io.reader_or_stdin(file?.path()).read_all()) }

fn report_error(exit_code: u8, message: Str) -> u8 {
  io.report(exit_code, "reefer: {system.unquoted_line(message)}")
}

fn main() -> u8 {
  options = cli.read<Options>("reefer") catch e { return cli.report(e) }
  given = read_job(options.file) catch e { return report_error(2, "{e}") }
  io.write_stdout("{given.goods.sum(goods => goods.pallets)} pallets\n") catch e {
    return report_error(3, "the output is incomplete: {e}")
  }

  0
}
