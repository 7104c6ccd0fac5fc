// The expressions inside a template's tags, and their values. Their names and kinds are checked as
// they're parsed, so evaluating one can't fail.

import ./answers { Kind, Question, Value }
import ./spellings { Spelling }

pub type Expression =
  | literal(Value)
  | variable(Variable)
  | filled(SlotTest)
  | filtered(Expression, List<Filter>)
  | equal(Expression, Expression)
  | member(item: Expression, list: Variable)
  | negated(Expression)
  | all_of(List<Expression>)
  | any_of(List<Expression>)

// A position in the Bindings, and the steps to follow from there.
pub data Variable { position: Size, steps: List<Step> = [] }

pub type Step =
  | field(Text)
  // To the item that a loop has reached, whose index is at this position in the Bindings.
  | item(Size)

// A `filled(slot)`, at this offset in its source. Its flag is in a record at this position in the
// Bindings.
pub data SlotTest { slot: Text, offset: Size, position: Size }

pub type Filter = spell(Spelling) | replace(Text, Text) | join(Text)

// The values of the names that are in scope, in the order that the parser was given those names.
// A loop's name only has its item's index, since the item may be too large to copy each time.
pub type Bindings = List<Value>

pub fn Expression.evaluate(self, bindings: Bindings) -> Value {
  match self {
    :literal(value) => value
    :variable(variable) => variable.value(bindings)
    :filled(SlotTest { slot, position, .. }) => {
      :record(flags) =
        bindings[position] else panic("a file's contents are given their slots' flags")
      flags[slot]
    }
    :filtered(input, filters) => {
      var value = input.evaluate(bindings)
      for filter in filters { value = :text(filter.apply(value)) }
      value
    }
    :equal(left, right) => :flag(left.evaluate(bindings) == right.evaluate(bindings))
    :member(item, list) => :flag(list.items(bindings).has(item.evaluate(bindings)))
    :negated(inner) => :flag(not inner.holds(bindings))
    :all_of(terms) => :flag(terms.all(term => term.holds(bindings)))
    :any_of(terms) => :flag(terms.any(term => term.holds(bindings)))
  }
}

pub fn Expression.holds(self, bindings: Bindings) -> Bool {
  // Evaluating a variable would copy it, and it may be a long list.
  if self is :variable(variable) { return is_true(variable.value(bindings)) }
  is_true(@evaluate(bindings))
}

pub fn Expression.print(self, bindings: Bindings) -> Text { printed(@evaluate(bindings)) }

pub fn Expression.slot_tests(self) -> List<SlotTest> {
  match self {
    :literal(_) | :variable(_) => []
    :filled(slot_test) => [slot_test]
    :filtered(inner, _) | :member(inner, _) | :negated(inner) => inner.slot_tests()
    :equal(left, right) => left.slot_tests() + right.slot_tests()
    :all_of(terms) | :any_of(terms) => terms.flat_map(term => term.slot_tests())
  }
}

// Calls visit for each item of this list, with the two names that parse_loop declared.
pub fn Variable.bind_each<E>(self, edit bindings: Bindings, visit: fn(edit Bindings) fails E)
    fails E {
  claim identical(bindings, old bindings)

  outer_size = bindings.size
  count = @items(bindings).size
  for at in 0..count {
    bindings.push(:number(at))
    bindings.push(loop_value(at, count))
    visit(edit bindings)
    bindings.truncate(outer_size)
  }
}

pub const loop_kind: Kind = :record([
  Question { name: "index", kind: :number },
  Question { name: "first", kind: :flag },
  Question { name: "last", kind: :flag },
])

fn loop_value(at: Int, count: Int) -> Value {
  :record(Map.of_pairs([
    ("index", :number(at + 1)),
    ("first", :flag(at == 0)),
    ("last", :flag(at == count - 1)),
  ]))
}

fn Variable.items(self, bindings: Bindings) -> [Value] {
  from bindings

  :list(items) = @value(bindings) else panic("the parser saw that this is a list")
  items
}

fn Variable.value(self, bindings: Bindings) -> read Value {
  from bindings

  var value: read Value = bindings[@position]
  for step in @steps {
    match step {
      :field(name) => {
        :record(fields) = value else panic("the parser saw that this is a record")
        value = fields[name]
      }
      :item(position) => {
        :list(items) = value else panic("the parser saw that this is a list")
        :number(at) = bindings[position] else panic("a loop binds its name to an index")
        value = items[at]
      }
    }
  }

  value
}

fn Filter.apply(self, value: Value) -> Text {
  match (self, value) {
    (:spell(spelling), :text(text)) => spelling.apply(text)
    (:replace(part, replacement), :text(text)) => text.replace(part, replacement)
    (:join(separator), :list(items)) => items.map(item => printed(item)).join(separator)
    else => panic("the parser saw that the filter suits its input")
  }
}

fn is_true(value: Value) -> Bool {
  match value {
    :flag(flag) => flag
    :text(text) => not text.is_empty()
    :list(items) => not items.is_empty()
    :number(_) | :record(_) => panic("the parser saw that this is a condition")
  }
}

fn printed(value: Value) -> Text {
  match value {
    :text(text) => text
    :flag(flag) => "{flag}"
    :number(number) => "{number}"
    :list(_) | :record(_) => panic("the parser saw that this can be printed")
  }
}
