// Runs the command: reads a job, and prints its table or the reason that there's none.
import cli
import io
import system
import ./c_source
import ./options { Options, bit_count_beyond_limit, read_job }
import ./refusal { describe_bad_input, describe_impossible }
import ./report
import ./search

// Each one holds the message for the user.
type Failure = no_table(Text) | bad_input(Text) | lost_output(Text)

fn run(options: Options) {
  claim if fails :no_table(_) { search.find failed _ }

  job = read_job(options) catch fault { fail Failure.bad_input(describe_bad_input(fault)) }
  found = search.find(job) catch reason { fail Failure.no_table(describe_impossible(reason, job)) }

  output = if options.c_prefix is some(prefix) {
    c_source.file(found.smallest(), prefix)
  } else {
    report.full(found)
  }

  io.with_stdout(print => print(output)) catch e { fail Failure.lost_output("{e}") }
}

fn report_error(exit_code: u8, message: Str) -> u8 {
  io.report(exit_code, "fixtab: {system.unquoted_line(message)}")
}

fn main() -> u8 {
  options = cli.read<Options>("fixtab", reject_repeats: true) catch e {
    fault = bit_count_beyond_limit(e) else return cli.report(e)
    return report_error(2, describe_bad_input(fault))
  }

  run(options) catch failure {
    return match failure {
      :no_table(message) => report_error(1, message)
      :bad_input(message) => report_error(2, message)
      :lost_output(message) => report_error(3, "the output is incomplete: {message}")
    }
  }

  0
}
