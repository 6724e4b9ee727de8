import ../rules/plan { Name }
import ../rules/sample { first_plan }

// Each is a name followed by some numbers, which she might have typed herself.
type Stem = lower | upper | spaced | other
type Number = one_of_one | one_of_two | two_of_two
data Typed { stem: Stem, numbers: List<Number> }

fn Typed.name(self) -> Name {
  var name: Text = match @stem {
    :lower => "spring fair"
    :upper => "Spring Fair"
    :spaced => "spring  fair"
    :other => "Band"
  }

  for number in @numbers[..min(@numbers.size, 2)] {
    name.add(match number {
      :one_of_one => " (1 of 1)"
      :one_of_two => " (1 of 2)"
      :two_of_two => " (2 of 2)"
    })
  }

  Name(name)
}

fn plan_with(names: [Name]) -> Plan {
  Plan {
    ..first_plan,
    sections: List.filled_by(names.size, id => Section {
      ..first_plan.sections[0],
      id,
      name: names[id],
    }),
  }
}

test "no name means two sections, before or after her edit" (
  typed: List<Typed>,
  new: Typed,
  id: u8,
) {
  plan = plan_with(typed.map(one => one.name()))
  added = Section { ..first_plan.sections[0], id: -1, name: new.name() }
  wanted: List<Change> = each([:add(added)], [:rename(Int(id) % max(1, typed.size), new.name())])
  names = Names(plan, wanted: wanted)
  var meant = Map<Text, Int>()
  for section in plan.sections + applied(plan, wanted).sections {
    read = names.of(section).lower_ascii().replace("  ", " ")
    expect meant.get_or_insert(read, section.id) == section.id
  }
}

fn names_after(names: [Name], wanted: [Change]) -> List<Text> {
  plan = plan_with(names)
  applied(plan, wanted).sections.map(section => Names(plan, wanted: wanted).of(section))
}

test "a name that only changes its capitals keeps its number" {
  expect names_after(["Dance", "Dance"], [:rename(0, "DANCE")])
    == ["DANCE (1 of 2)", "Dance (2 of 2)"]
}

test "a name that looks like a number is left alone, unless another section reads that way" {
  expect names_after(["Band", "Band (1 of 1)", "Art (1 of 2)", "Art (2 of 2)"], [])
    == ["Band", "Band (1 of 1)", "Art (1 of 2)", "Art (2 of 2)"]
  expect names_after(["Art (1 of 2)", "Art", "Art"], [])
    == ["Art (1 of 2) (1 of 1)", "Art (1 of 2)", "Art (2 of 2)"]
}
