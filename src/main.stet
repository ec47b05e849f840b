// The command: reads the codes, prints a report on each, and compares them.
import cli
import io
import printf
import system
import ./bias { Mix, are_mixes_for, or_even }
import ./chance { Rate }
import ./code_file
import ./comparison
import ./report
import ./study { Study }

// Counts the errors that defeat small quantum codes. Each FILE, or else standard input, holds one
// code: a check on each line, written in I, X, Y and Z over at most ten positions. Noise hits each
// position at the given rate, by X, Y or Z alike unless there's a mix. With --mix 1:1:100 it makes
// a hundred Zs to each X or Y. Corrections are chosen for the first mix, and tried under every mix.
// With --likeliest, each is the likeliest error that differs from the usual correction by a product
// of checks, under the first mix and at the --tune rate or low noise. No other error is shown, even
// if it's likelier, so the table corrects the same errors as the usual one, without the option.
data Options {
  files: List<cli.File>,
  rates: List<Rate>,  // compare the codes at this noise rate
  mixes: List<Mix>,   // split the hits among X, Y and Z in these proportions
  tune: Rate?,        // choose the corrections for this noise rate, and not for low noise
  likeliest: Bool,    // show the likeliest error that does what each usual correction does
  brief: Bool,        // leave out the tables of corrections
}

Options is cli.Cli {
  files as "FILE",
  rates as "-p --rate RATE",
  mixes as "-m --mix X:Y:Z",
  tune as "-t --tune RATE",
  likeliest as "-l --likeliest",
  brief as "-b --brief"
}

type Failure = refused(Text) | read_failed(Text) | write_failed(Text)

// Reads standard input if there's no file.
fn read_study(file: cli.File?, tune: Rate?, mixes: [Mix], is_likeliest: Bool) -> Study {
  claim if succeeds { result.is_for(tune, mixes, is_likeliest) }
  claim if succeeds {
    any io.Reader.read_all(_, _) returned input {
      any code_file.parse(text) returned stabilizer {
        text == input.utf8_lossy() and identical(result.table.code, stabilizer)
      }
    }
  }

  // Nothing is refused here that `parse` accepts.
  claim if fails Failure(why) { (why is :refused(_)) == code_file.parse failed _ }
  claim if code_file.parse returned _ { succeeds }

  name = printf.replace_control_chars(file?.text() else "(standard input)")
  input = io.reader_or_stdin(file?.path()).read_all() catch e { fail Failure.read_failed("{e}") }
  stabilizer = code_file.parse(input.utf8_lossy()) catch e {
    fail Failure.refused("{name}: {e.message()}")
  }

  Study(name, stabilizer, tune, mixes, is_likeliest)
}

fn output(studies: [Study], rates: [Rate], mixes: [Mix], is_brief: Bool) -> Text {
  proved require every study in studies { study.has_mixes(mixes) }

  // No code, rate or mix is left out, or has another put in its place.
  claim every study in studies {
    any report.sections(shown, lists_corrections) returned _ {
      identical(shown, study) and lists_corrections == not is_brief
    }
  }

  claim every at in 0..mixes.size {
    any comparison.sections(compared, shown_rates, shown_mixes, index) returned _ {
      identical(compared, studies) and shown_rates == rates and shown_mixes == mixes and index == at
    }
  }

  reports = studies.flat_map(study => report.sections(study, not is_brief))
  comparisons = List.filled_by(mixes.size, at => comparison.sections(studies, rates, mixes, at))
  (reports + comparisons.flatten()).join("\n")
}

// Reads the files in order, or standard input if there are none.
fn read_studies(files: [cli.File], tune: Rate?, mixes: [Mix], is_likeliest: Bool) -> List<Study> {
  claim fails == read_study failed _
  claim if succeeds { result.size == max(files.size, 1) }

  claim if succeeds {
    every study in result { study.is_for(tune, mixes, is_likeliest) }
  }

  claim if succeeds {
    every at, study in result {
      any read_study(file, _, _, _) returned found {
        file == files.get(at) and identical(found, study)
      }
    }
  }

  if files.is_empty() { return [read_study(none, tune, mixes, is_likeliest)] }
  files.map(file => read_study(file, tune, mixes, is_likeliest))
}

// Prints nothing unless every code is accepted.
fn run(options: Options) {
  claim never uses Stdout except [io.with_stdout]
  claim before io.with_stdout(_) { read_study never failed }
  claim if fails { read_studies failed _ or io.with_stdout failed _ }
  claim if succeeds {
    any read_studies(files, tune, studied, is_likeliest) returned found {
      any output(studies, rates, compared, is_brief) returned text {
        files == options.files
          and tune == options.tune
          and is_likeliest == options.likeliest
          and identical(studies, found)
          and rates == options.rates
          and are_mixes_for(options.mixes, studied)
          and compared == studied
          and is_brief == options.brief
          and io.printed() == text
      }
    }
  }

  mixes = or_even(options.mixes)
  found = read_studies(options.files, options.tune, mixes, options.likeliest)
  text = output(found, options.rates, mixes, options.brief)
  io.with_stdout(add => add(text)) catch e {
    fail Failure.write_failed("the output is incomplete: {e.text()}")
  }
}

fn report_error(exit_code: u8, message: Str) -> u8 {
  io.report(exit_code, "survive: {system.unquoted_line(message)}")
}

fn main() -> u8 {
  claim never uses Stdout except [cli.read, cli.report, run]
  claim after cli.read(_, _, _, _, _) returned _ { run called }
  claim if run failed _ { result != 0 }
  claim if run returned _ { result == 0 }
  claim before run(options) {
    any cli.read<Options>(_, _, _, _, _) returned given { identical(given, options) }
  }

  options = cli.read<Options>("survive") catch e { return cli.report(e) }
  run(options) catch failure {
    return match failure {
      :refused(message) => report_error(1, message)
      :read_failed(message) => report_error(2, message)
      :write_failed(message) => report_error(3, message)
    }
  }

  0
}
