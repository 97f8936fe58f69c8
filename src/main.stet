// tokencheck [--all] [--tables | --accept] [FILE]
import cli
import io
import system
import ./automaton { Automaton }
import ./definition
import ./fusions
import ./normalization
import ./overlaps
import ./report { Report }
import ./spellings
import ./tables
import ./ucd { Categories, Ucd }

// Checks a language's token design for overlaps, normalization surprises and tokens that fuse.
data Options {
  file: cli.FileOrDash?,  // the design, or standard input if there's none
  all: Bool,              // list every character that has a problem
  tables: Bool,           // print only the range tables, as JSON
  accept: Bool,           // print only the lines that would accept what's still reported
} where not (tables and accept), "--accept and --tables can't be used together"

Options is cli.Cli { file as "FILE" }

type Failure { exit_code: u8, message: Text }

fn read_design(options: Options) -> Text {
  path = if options.file is some(file) { file.path() } else { none }
  bytes = io.reader_or_stdin(path).read_all() catch e {
    fail Failure { exit_code: 2, message: "{e}" }
  }

  bytes.into_text() else fail Failure { exit_code: 2, message: "the design isn't UTF-8" }
}

fn print(text: Str) {
  io.with_stdout(add => add(text)) catch e {
    fail Failure { exit_code: 3, message: "the output is incomplete: {e}" }
  }
}

fn run(options: Options) -> u8 {
  text = read_design(options)
  design = definition.parse(text, Categories.load()) catch e {
    place = if e.line is some(line) { "line {line}: " } else { "" }
    fail Failure { exit_code: 2, message: place + e.message }
  }

  classes = design.classes().map(((_, class)) => class)
  if options.tables {
    print(tables.as_json(Ucd.version(), classes) + "\n")
    return 0
  }

  automaton = Automaton.of(design)
  findings = overlaps.find(design)
    + design.forms.flat_map(form => normalization.find(design, automaton, form))
    + design.forms.flat_map(form => spellings.find(design, automaton, form))
    + fusions.find(design, automaton)

  checked = Report.of(findings, design.accepts)
  if options.accept {
    print(report.as_accept_lines(design.accepts.proposals(checked.problems)))
    return 0
  }

  print(checked.as_text(design, options.all) + tables.as_text(classes))
  if checked.problems.is_empty() { 0 } else { 1 }
}

fn main() -> u8 {
  options = cli.read<Options>("tokencheck") catch e { return cli.report(e) }
  run(options) catch e {
    io.report(e.exit_code, "tokencheck: {system.unquoted_line(e.message)}")
  }
}
