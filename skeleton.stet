// Expands a project's skeleton: a tree of templated paths and contents, made up of optional
// features that can contribute to each other's files. It returns the files, and never touches the
// disk.
//
//     for file in Skeleton.new(definition).expand(answers) { save(file.path, file.contents()) }

pub module

import ./src/answers
import ./src/assembly { assemble }
import ./src/compiled { CompiledFeature, are_named_apart, refer_to_each_other }
import ./src/compiler { are_compiled, compile }
import ./src/definition
import ./src/expansion { render_features }
import ./src/keys { has_one_text_per_key, overrides_only_as_told }
import ./src/layout { can_be_saved }
import ./src/output
import ./src/overrides { have_no_idle_override }
import ./src/path_keys { caseless, visible_part }
import ./src/path_safety { keeps_out_of_git, stays_inside }
import ./src/problem

// What an author writes.
pub type Definition = definition.Definition
pub type Question = answers.Question
pub type Kind = answers.Kind
pub type Feature = definition.Feature
pub type FileTemplate = definition.FileTemplate
pub type Snippet = definition.Snippet
pub type DefinitionError = definition.DefinitionError

// What a user answers.
pub type Answers = answers.Answers
pub type Value = answers.Value

// What comes of it.
pub type File = output.File
pub type Line = output.Line

// Why nothing came of it.
pub type Problem = problem.Problem
pub type PathFault = problem.PathFault
pub type FileOrigin = problem.FileOrigin
pub type SnippetOrigin = problem.SnippetOrigin
pub type SlotAddress = problem.SlotAddress

// A definition that has been checked, and can be expanded any number of times.
pub type Skeleton { pub readonly questions: List<Question>, features: List<CompiledFeature> }
  claim refer_to_each_other(@features)
  // Otherwise a template could get another question's answer, or another feature's flag.
  claim answers.have_distinct_names(@questions) and are_named_apart(@features)

// Checks the syntax, names and kinds in every template, including those that few answers reach.
pub fn Skeleton.new(source: Definition) -> Skeleton fails DefinitionError {
  claim if succeeds { identical(result.questions, source.questions) }
  claim if succeeds { are_compiled(result.features, source.features) }
  claim if succeeds { have_no_idle_override(source.features) }

  Skeleton { questions: source.questions, features: compile(source) }
}

// Returns all of the project's files, or fails and returns none of them.
pub fn Skeleton.expand(self, given: Answers) -> List<File> fails Problem {
  claim if succeeds { answers.is_acceptable(:record(@questions), :record(given)) }
  claim if succeeds { can_be_saved(result.map(file => file.path)) }

  // The next three follow from that one. But can_be_saved is the rule that the code is held to, and
  // changes with it. These are the harms, which have to be ruled out even if that rule is relaxed.
  claim if succeeds {
    every file in result { stays_inside(file.path) and keeps_out_of_git(file.path) }
  }

  claim if succeeds {
    every file in result {
      stays_inside(visible_part(file.path)) and keeps_out_of_git(visible_part(file.path))
    }
  }

  claim if succeeds {
    every i in 0..result.size {
      every j in 0..i { caseless(result[i].path) != caseless(result[j].path) }
    }
  }

  // Once the answers, the selection and the keys are accepted, a project is refused just if its
  // parts don't fit together, and is otherwise made of exactly those parts.
  claim if answers.complete(@questions, given) returns completed
      and render_features(@features, completed) returns parts {
    succeeds == parts.fits_together()
      and if succeeds {
        parts.is_assembled_as(result)
          and parts.loses_no_line(result)
          and parts.credits_no_stranger(result)
          and has_one_text_per_key(parts.contributions)
          and overrides_only_as_told(parts.contributions)
      }
  } else {
    fails
  }

  assemble(render_features(@features, answers.complete(@questions, given)))
}
