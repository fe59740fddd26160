import cli
import io
import system
import ./job_file
import ./report
import ./revised_job
import ./zone_search

const out_of_tolerance: u8 = 1
const bad_input: u8 = 2
const output_lost: u8 = 3

// Simulates a cutting table along the path in the file JOB, or on standard input, and lowers the
// feed where the tool strays too far. Exits with 1 if a segment is still out of tolerance.
data Options {
  job: cli.FileOrDash?,
  revised: Bool,  // print the job with its new feeds, in place of the table
}

Options is cli.Cli { job as "JOB" }

fn report_error(exit_code: u8, message: Str) -> u8 {
  io.report(exit_code, "contour: {system.unquoted_line(message)}")
}

fn main() -> u8 {
  claim every run_job(_) returned exit_code { result == exit_code }

  options = cli.read<Options>("contour") catch e { return cli.report(e) }
  run_job(options)
}

fn run_job(options: Options) -> u8 {
  claim before zone_search.revise(given) {
    last job_file.parse(_) returned job and identical(given, job)
  }

  claim after job_file.parse(_) returned _ { zone_search.revise called }

  // Unless the output is lost, the exit code is 1 if any row is out of tolerance and otherwise 0.
  claim if result != 3 {
    every zone_search.revise(job) returned revised {
      has_failure = revised.after.outcome.errors.any(error => error > job.tolerance)
      result == (if has_failure { 1 } else { 0 })
    }
  }

  // The output is then the report of that revision. With --revised it's the input with that
  // revision's feeds, and the failure lines go to standard error.
  claim if result != 3 {
    every job_file.parse(input) returned job {
      revised = zone_search.revise(job)
      if options.revised {
        io.printed() == revised_job.rewrite(input, revised)
          and Stderr.write.calls.flat_map(call => call.args.bytes)
            == report.failure_lines(job, revised.after).bytes
      } else {
        io.printed() == report.describe(job, revised).bytes
      }
    }
  }

  input = (io.reader_or_stdin(options.job?.path()).read_all()) catch e {
    return report_error(bad_input, "{e}")
  }

  job = job_file.parse(input) catch mistake {
    place = if mistake.line_number is some(number) { "line {number}: " } else { "" }
    return report_error(bad_input, place + mistake.message)
  }

  revised = zone_search.revise(job)
  output = if options.revised {
    revised_job.rewrite(input, revised)
  } else {
    report.describe(job, revised).into_bytes()
  }

  io.with_stdout(add => add(output)) catch e {
    return report_error(output_lost, "the output is incomplete: {e.text()}")
  }

  // If these lines are lost, the job is still whole, and the exit code still tells of a failure.
  if options.revised { _ = Stderr.write(report.failure_lines(job, revised.after)) }

  failures = revised.after.offenders(job)
  prove every i, error in revised.after.outcome.errors {
    failures.has(i) == (error > job.tolerance)
  }

  prove if failures.first() is some(first) { failures.has(first) }
  if failures.is_empty() { 0 } else { out_of_tolerance }
}
