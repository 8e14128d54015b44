// The command line. This is the only module that reads or prints anything.
import cli
import io
import printf
import ./audit
import ./glossary { Glossary, Wording }
import ./glossary_file
import ./problems { Problem, Refusal }
import ./translation

// Translates block lessons between Cree syllabics, Roman spelling and English.
type Command =
  | translate(Translate)       // print a lesson in another wording
  | check(glossary: cli.File)  // list missing translations, and phrases with two readings

data Translate {
  glossary: cli.File,       // the teachers' glossary, as CSV
  lesson: cli.FileOrDash?,  // the lesson, or else standard input
  from: Wording,            // the wording that the lesson is in
  to: Wording,              // the wording to print it in
}

Command is cli.Cli

Translate is cli.Cli {
  glossary as "GLOSSARY", lesson as "LESSON", from as "--from", to as "--to"
}

// The failure that ends a run, once its reason has been printed.
table Stop       | exit_code: u8 {
  found_problems | 1
  bad_input      | 2
  lost_output    | 3
}

fn main() -> u8 {
  command = cli.read<Command>("lessons") catch e { return cli.report(e) }
  {
    match command {
      :translate(options) => translate(options)
      :check(file) => check(file)
    }
  } catch stop {
    return stop.exit_code
  }

  0
}

fn translate(options: Translate) {
  glossary = load_glossary(options.glossary)
  file = options.lesson?.file()
  output = translation.translate(
    glossary,
    options.from,
    options.to,
    read_text(file),
  ) catch Refusal(refusal) {
    report(file, refusal.problems)
    fail Stop.found_problems
  }

  print(output)
}

fn check(file: cli.File) {
  problems = audit.problems(load_glossary(file))
  print(problems.map(problem => locate(file, problem) + "\n").join(""))
  if not problems.is_empty() { fail Stop.found_problems }
}

fn load_glossary(file: cli.File) -> Glossary {
  glossary_file.parse(read_text(file)) catch Refusal(refusal) {
    report(file, refusal.problems)
    fail Stop.bad_input
  }
}

// Reads standard input if there's no file.
fn read_text(file: cli.File?) -> Text {
  bytes = io.reader_or_stdin(file?.path()).read_all() catch e {
    io.print_error("lessons: {e}")
    fail Stop.bad_input
  }

  bytes.into_text() else {
    io.print_error("lessons: {name_of(file)} isn't UTF-8 text. Save it again as UTF-8.")
    fail Stop.bad_input
  }
}

fn print(text: Str) {
  io.with_stdout(add => add(text)) catch e {
    io.print_error("lessons: the output is incomplete: {e}")
    fail Stop.lost_output
  }
}

fn report(file: cli.File?, problems: [Problem]) {
  for problem in problems { io.print_error(locate(file, problem)) }
}

fn locate(file: cli.File?, problem: Problem) -> Text {
  printf.replace_control_chars("{name_of(file)}:{problem.line}: {problem.message}")
}

fn name_of(file: cli.File?) -> Text {
  if file is some(named) { named.text() } else { "standard input" }
}
