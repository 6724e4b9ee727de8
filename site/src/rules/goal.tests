import ./examples { softcover }
import ./sample { first_plan }

test "a date that no deadline could meet may still be entered" {
  expect not Goal.choosing(first_plan, [:photos(1, 358)]).is_blocked()
}

test "a fix may leave out the first or the last section, but not displace it" {
  goal = Goal { base: first_plan }
  displacing: List<Change> = [:move(1, 3), :move(2, 1), :move(13, 12), :move(12, none)]
  for change in displacing { expect not goal.is_respected_by([change]) }
  expect goal.is_respected_by([:move(12, 2), :move(2, 13)])
    and goal.is_respected_by([:remove(1), :remove(13)])
}

test "a fix may not shorten or recolor a section that she's adding, even to save money" {
  ads = Section { id: 20, name: "Senior ads", pages: 20, ink: :color, photos_on: 0 }
  goal = Goal { base: Plan { ..softcover, signatures: 11 }, wanted: [:add(ads), :move(20, 13)] }
  extra: Change = each(:resize(20, 4), :ink(20, :black))
  expect not goal.is_respected_by([extra])
    and goal.is_respected_by([:resize(5, 4), :ink(5, :black)])
}
