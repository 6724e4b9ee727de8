import unicode
import ../rules/calendar { day }
import ../rules/examples { Edit, edited }
import ../rules/fixes
import ../rules/goal { Goal }
import ../rules/plan { Name, Section }
import ../rules/sample { first_plan }

test "each kind of change says just what it does" {
  band = Section { id: 20, name: "Band", pages: 1, ink: :black, photos_on: 0 }
  wanted: List<Change> = [
    :copies(1200), :budget(21_000), :delivery(:june_21), :add(band), :move(4, none),
    :rename(4, "Formal"), :ink(4, :black), :photos(4, day("2027-04-10")),
  ]
  expect describe_all(first_plan, wanted, Names(first_plan, wanted: wanted)) == [
    "Order 1,200 copies instead of 400",
    "Change the budget from $19,500 to $21,000",
    "Move delivery from May 31 to Jun 21, after school is out",
    "Add Band, with 1 page",
    "Put Prom last",
    "Rename Prom to Formal",
    "Print Formal in black & white",
    "Expect the photographs for Formal on Apr 10",
  ]
}

test "no change in a fix goes unmentioned" (edits: List<Edit>, wanted: Edit) {
  plan = edited(edits)
  goal = Goal.choosing(plan, [wanted.change(plan)])
  names = Names(plan, wanted: goal.wanted)
  for fix in fixes.find(goal) {
    expect describe_all(goal.plan_asked_for(), fix, names).size == fix.size
  }
}

fn changes_to(id: Int) -> List<Change> {
  [:remove(id), :resize(id, 1), :ink(id, :black), :photos(id, 0), :move(id, none), :move(0, id)]
}

test "fixes to different sections never read the same, whatever they're called" {
  var sections = List<Section>()
  for id in 0..4 {
    // The first two look alike, though their accents are typed differently.
    name: Name = each("Caf\u{e9}", "Cafe\u{301}", "Band")
    sections.push(Section { ..first_plan.sections[0], id, name })
  }

  plan = Plan { ..first_plan, sections }
  names = Names(plan)
  var sentences = Set<Text>()
  for change in [1, 2, 3].flat_map(changes_to) {
    expect sentences.add(unicode.nfc(describe_all(plan, [change], names)[0]))
  }

  // A section is called the same all through a fix, though its namesakes move or go.
  for earlier in changes_to(1) {
    for change in changes_to(2) {
      expect describe_all(plan, [earlier, change], names)[1]
        == describe_all(plan, [change], names)[0]
    }
  }
}
