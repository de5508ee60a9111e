// Finds the rules that can be regrouped, as `1 + (2 + 3)` can to `(1 + 2) + 3`. An operator may be
// written on the name that it joins, as in `E = E + E`, or have a name of its own, as in `E = Sum`
// and `Sum = E + E`.

part of grammar

// It's empty for a grammar that hasn't been tidied.
data Operators { left_recursive: Set<Size> = Set(), right_recursive: Set<Size> = Set() }

fn operators_in(start: Str, rules: [Rule]) -> Operators {
  claim are_operators(start, rules, result)

  (by_name, users) = (rules_by_name(rules), rules_by_mention(rules))
  var operators = Operators {}
  for index, rule in rules {
    invariant are_operators(start, rules, operators)

    if rule.begins_with(rule.name)
        or (rule.body is [:name(inner)]
          and by_name.get(inner) is some(cases)
          and cases.all(each => rules[each].begins_with(rule.name))) {
      operators.left_recursive.add(index)
    }

    some(:name(last)) = rule.body.last() else continue
    if last == rule.name
        or (rule.body.size > 1
          and rule.name != start
          and users.get(rule.name) is some(uses)
          and uses.all(each => rules[each].is_case_of(last))) {
      operators.right_recursive.add(index)
    }
  }

  operators
}

// Its body begins with the name, and goes on.
internal fn Rule.begins_with(self, name: Str) -> Bool {
  @body.size > 1 and @body[0] is :name(first) and first == name
}

internal fn Rule.is_case_of(self, name: Str) -> Bool { @name == name and @body.size == 1 }

// For each name, the rules whose bodies have it.
fn rules_by_mention(rules: [Rule]) -> Map<Text, List<Size>> {
  claim lists_mentions(result, rules, rules.size)

  var users = Map<Text, List<Size>>()
  for index, rule in rules {
    invariant lists_mentions(users, rules, index)

    for at, symbol in rule.body {
      invariant lists_mentions(users, rules, index) and are_listed(users, rule.body[..at], index)

      if symbol is :name(name) { users.get_or_insert(name, []).push(index) }
    }
  }

  users
}

// The claims above are written in terms of these definitions.

// Every tree that it makes begins with a smaller one of the same name, at most two levels down.
internal spec fn is_left_recursive(rules: [Rule], index: Size) -> Bool {
  rule = rules.get(index) else return false
  rule.begins_with(rule.name)
    or (rule.body is [:name(inner)] and every other in rules {
      if other.name == inner { other.begins_with(rule.name) }
    })
}

// It ends with its own name, or with that of the only parent that its trees can have.
internal spec fn is_right_recursive(start: Text, rules: [Rule], index: Size) -> Bool {
  rule = rules.get(index) else return false
  some(:name(last)) = rule.body.last() else return false
  last == rule.name
    or (rule.body.size > 1 and rule.name != start and every other in rules {
      if other.body.has(:name(rule.name)) { other.is_case_of(last) }
    })
}

spec fn are_operators(start: Text, rules: [Rule], operators: Operators) -> Bool {
  (every index in operators.left_recursive { is_left_recursive(rules, index) })
    and every index in operators.right_recursive { is_right_recursive(start, rules, index) }
}

spec fn are_listed(users: Map<Text, List<Size>>, body: [Symbol], index: Int) -> Bool {
  every symbol in body {
    if symbol is :name(name) {
      users.get(name) is some(uses) and any each in uses { each == index }
    }
  }
}

spec fn lists_mentions(users: Map<Text, List<Size>>, rules: [Rule], count: Int) -> Bool {
  (every _, uses in users { are_below(uses, rules.size) })
    and every index, rule in rules { index >= count or are_listed(users, rule.body, index) }
}
