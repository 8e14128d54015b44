// The command line. This is the only module that reads or prints anything.
import cli
import io
import printf
import ./audit
import ./columns { Column, Wording }
import ./glossary { Glossary }
import ./glossary_file
import ./handout
import ./problems { Problem, Refusal }
import ./translation
import ./messages

// Translates block lessons between Cree syllabics, Roman spelling and English.
type Command =
  | translate(Translate)       // print a lesson in another wording
  | check(glossary: cli.File)  // list missing translations, and phrases with two readings

data Translate {
  glossary: cli.File,       // the teachers' glossary, as CSV
  lesson: cli.FileOrDash?,  // the lesson, or else standard input
  from: Column,             // the wording that the lesson is in: syllabics, roman or english
  to: Column,               // the wording to print it in, with any label, as in roman:macrons
  show_original: Bool,      // add each block as it was typed, in a comment under its translation
}

Command is cli.Cli

Translate is cli.Cli {
  glossary as "GLOSSARY", lesson as "LESSON", from as "--from NAME", to as "--to NAME"
}

// The failure that ends a run, once its reason has been printed.
table Stop       | exit_code: u8 {
  found_problems | 1
  bad_input      | 2
  lost_output    | 3
}

fn main() -> u8 {
  command = cli.read<Command>("lessons") catch e { return cli.report(e) }
  {
    match command {
      :translate(options) => translate(options)
      :check(file) => check(file)
    }
  } catch stop {
    return stop.exit_code
  }

  0
}

fn translate(options: Translate) {
  // All that's printed is the translation that was asked for, or its handout.
  claim if succeeds and not options.show_original {
    any translation.translate(loaded, from, to, lesson) returned translated {
      are_inputs(options, loaded, from, to, lesson) and io.printed() == translated.bytes
    }
  }

  claim if succeeds and options.show_original {
    any handout.translate(loaded, from, to, lesson) returned shown {
      are_inputs(options, loaded, from, to, lesson) and io.printed() == shown.bytes
    }
  }

  // A refused lesson prints no part of a translation.
  claim before print(_) {
    if options.show_original {
      handout.translate returned _
    } else {
      translation.translate returned _
    }
  }

  claim never uses Stdout except [print]

  glossary = load_glossary(options.glossary)
  require_column(glossary, options.from)
  require_column(glossary, options.to)

  file = options.lesson?.file()
  lesson = read_text(file)
  output = {
    if options.show_original {
      handout.translate(glossary, options.from.wording, options.to, lesson)
    } else {
      translation.translate(glossary, options.from.wording, options.to, lesson)
    }
  } catch Refusal(refusal) {
    report(file, refusal.problems)
    fail Stop.found_problems
  }

  print(output)
}

// Whether these are the glossary and the lesson that were read from the files that the options
// name, and the direction that they ask for, with labels that the glossary has.
spec fn are_inputs(
  options: Translate,
  glossary: Glossary,
  from: Wording,
  to: Column,
  lesson: Str,
) -> Bool {
  from == options.from.wording
    and to == options.to
    and glossary.columns.has(options.from)
    and glossary.columns.has(options.to)
    and (any load_glossary(named) returned loaded {
      identical(named, options.glossary) and identical(loaded, glossary)
    })
    and any read_text(named) returned text {
      text == lesson and identical(named, options.lesson?.file())
    }
}

fn require_column(glossary: Glossary, column: Column) {
  claim succeeds == glossary.columns.has(column)

  if glossary.columns.has(column) { return }
  io.print_error(
    printf.replace_control_chars("lessons: {messages.unknown_label(glossary, column)}")
  )
  fail Stop.bad_input
}

fn check(file: cli.File) {
  claim before audit.problems(checked) {
    any load_glossary(named) returned loaded {
      identical(named, file) and identical(loaded, checked)
    }
  }

  // Every problem is printed, and the check only passes if there are none.
  claim before print(text) {
    any audit.problems(_) returned found { text == listing(file, found) }
  }

  claim if succeeds {
    any audit.problems(_) returned found { found.is_empty() }
  }

  claim if fails :found_problems {
    print returned _ and any audit.problems(_) returned found { not found.is_empty() }
  }

  claim print.calls.size <= 1
  claim never uses Stdout except [print]

  problems = audit.problems(load_glossary(file))
  print(listing(file, problems))
  if not problems.is_empty() { fail Stop.found_problems }
}

fn load_glossary(file: cli.File) -> Glossary {
  claim if succeeds {
    any glossary_file.parse(text) returned parsed {
      identical(result, parsed) and any read_text(named) returned contents {
        contents == text and identical(named, some(file))
      }
    }
  }

  glossary_file.parse(read_text(file)) catch Refusal(refusal) {
    report(file, refusal.problems)
    fail Stop.bad_input
  }
}

// Reads standard input if there's no file.
fn read_text(file: cli.File?) -> Text {
  claim if succeeds {
    any io.Reader.read_all returned contents { result.bytes == contents }
  }

  bytes = io.reader_or_stdin(file?.path()).read_all() catch e {
    io.print_error("lessons: {e}")
    fail Stop.bad_input
  }

  bytes.into_text() else {
    io.print_error("lessons: {name_of(file)} isn't UTF-8 text. Save it again as UTF-8.")
    fail Stop.bad_input
  }
}

fn print(text: Str) {
  claim if succeeds { io.printed() == text.bytes }

  io.with_stdout(add => add(text)) catch e {
    io.print_error("lessons: the output is incomplete: {e}")
    fail Stop.lost_output
  }
}

fn report(file: cli.File?, problems: [Problem]) {
  for problem in problems { io.print_error(locate(file, problem)) }
}

fn listing(file: cli.File, problems: [Problem]) -> Text {
  problems.map(problem => locate(file, problem) + "\n").join("")
}

fn locate(file: cli.File?, problem: Problem) -> Text {
  printf.replace_control_chars("{name_of(file)}:{problem.line}: {problem.message}")
}

fn name_of(file: cli.File?) -> Text {
  if file is some(named) { named.text() } else { "standard input" }
}
