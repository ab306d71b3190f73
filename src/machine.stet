// Describes a machine, and chooses among the variants of a setting for it.

// Case doesn't matter in a host name, so these and the conditions are all in lower case.
pub data Machine { host: Text, os: Text, arch: Text }

// What a line asks of a machine. A line with no conditions matches every machine.
pub data Conditions { host: Text? = none, os: Text? = none, arch: Text? = none }

// A `variant` line of the list, without its path.
pub data Variant { name: Text, conditions: Conditions, line: Int }

pub type Choice = no_match | winner(Variant) | tie(Variant, Variant)

pub fn Conditions.match_machine(self, machine: Machine) -> Bool {
  claim result
    == ((@host is none or @host == machine.host)
      and (@os is none or @os == machine.os)
      and (@arch is none or @arch == machine.arch))

  allows(@host, machine.host) and allows(@os, machine.os) and allows(@arch, machine.arch)
}

fn allows(wanted: Text?, actual: Str) -> Bool {
  if wanted is some(value) { value == actual } else { true }
}

// The number of conditions.
pub fn Conditions.specificity(self) -> Int {
  claim result == weight(@host) + weight(@os) + weight(@arch)

  [@host is not none, @os is not none, @arch is not none].count(is_set => is_set)
}

spec fn weight(condition: Text?) -> Int {
  if condition is none { 0 } else { 1 }
}

// Whether `variant` is a line that matches, and no line that matches is more specific.
spec fn is_best(variant: Variant, variants: [Variant], machine: Machine) -> Bool {
  variants.has(variant) and variant.conditions.match_machine(machine) and every other in variants {
    if other.conditions.match_machine(machine) {
      other.conditions.specificity() <= variant.conditions.specificity()
    }
  }
}

// Several lines may name one variant, so it takes two different names to make a tie.
pub fn choose(variants: [Variant], machine: Machine) -> Choice {
  claim (result is :no_match)
    == every variant in variants { not variant.conditions.match_machine(machine) }
  claim if result is :winner(winner) { is_best(winner, variants, machine) }
  claim if result is :tie(a, b) {
    a.name != b.name and is_best(a, variants, machine) and is_best(b, variants, machine)
  }

  // The order of the lines never settles which variant a machine gets.
  claim if result is :winner(winner) {
    every other in variants {
      if other.name != winner.name and other.conditions.match_machine(machine) {
        other.conditions.specificity() < winner.conditions.specificity()
      }
    }
  }

  matching = variants.filter(variant => variant.conditions.match_machine(machine))
  best = matching.max_by(variant => variant.conditions.specificity()) else return :no_match
  rival = matching.first_where(other => {
    other.name != best.name and other.conditions.specificity() == best.conditions.specificity()
  })

  if rival is some(other) { :tie(best, other) } else { :winner(best) }
}
