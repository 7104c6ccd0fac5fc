// Parses a definition's templates, conditions and loops, and says where any mistake is.

import scan { Scanner }
import ./compiled { CompiledFile, Repetition }
import ./definition { DefinitionError, FileTemplate }
import ./expression { Expression, Variable }
import ./expression_parser { Scope, max_nesting, parse_condition, parse_loop }
import ./template { Template }
import ./template_parser { parse_contents, parse_template }

const too_deep: Text = "the nesting has reached the limit of {max_nesting}"

pub fn compile_file(file: FileTemplate, take scope: Scope, place: Str) -> CompiledFile {
  repetition = compile_repetition(file.each, file.when, edit scope, place)
  CompiledFile {
    repetition,
    path: compile_template(file.path, scope, "{place}.path"),
    contents: locate_failure("{place}.contents", () => parse_contents(file.contents, scope)),
  }
}

// Adds the loops' names to the scope.
pub fn compile_repetition(sources: [Text], when: Str, edit scope: Scope, place: Str) -> Repetition {
  if sources.size >= max_nesting {
    fail DefinitionError { place: "{place}.each", reason: too_deep }
  }

  var loops = List<Variable>()
  for at, source in sources {
    loops.push(
      parse_whole(source, "{place}.each[{at}]", (edit input) => parse_loop(edit input, edit scope))
    )
  }

  Repetition { loops, condition: compile_condition(when, scope, "{place}.when") }
}

pub fn compile_condition(source: Str, scope: Scope, place: Str) -> Expression {
  parse_whole(source, place, (edit input) => parse_condition(edit input, scope))
}

pub fn compile_template(source: Str, scope: Scope, place: Str) -> Template {
  locate_failure(place, () => parse_template(source, scope))
}

fn parse_whole<T: Owned>(
  source: Str,
  place: Str,
  parse: fn(edit Scanner) -> T fails scan.ParseError | TooDeep,
) -> T {
  locate_failure(place, () => {
    var input = scan.new(source)
    parsed = parse(edit input)
    input.expect_end()
    parsed
  })
}

// Runs a parser, and adds the place of its source to any failure.
fn locate_failure<T: Owned>(place: Str, parse: fn() -> T fails scan.ParseError | TooDeep) -> T {
  parse() catch failure {
    reason = match failure {
      scan.ParseError(error) => "line {error.line}, column {error.column}: {error.message}"
      TooDeep(_) => too_deep
    }

    fail DefinitionError { place, reason }
  }
}
