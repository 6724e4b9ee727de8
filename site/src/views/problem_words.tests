import ../rules/blockers
import ../rules/examples { softcover }
import ../rules/sample { first_plan }

fn explain_first(plan: Plan) -> List<Text> {
  problem = problems.find(plan)[0]
  behind = blockers.behind(plan, problem.rule).map(decision => decided(plan, decision, Names(plan)))
  [headline(plan, problem, Names(plan)), reason(plan, problem), behind.join(", ")]
}

test "a thin book and a small order are explained" {
  expect explain_first(Plan { ..first_plan, signatures: 7, sections: [] }) == [
    "The book is too thin for its binding",
    "Its spine is 6.3 mm, and a hardcover book's must be at least 7.0 mm.",
    "112 pages, 80 lb gloss, Hardcover",
  ]
  expect explain_first(Plan { ..first_plan, copies: 150 }) == [
    "The order is too small for its binding",
    "A hardcover book needs a run of at least 200 copies.",
    "150 copies, Hardcover",
  ]
}

test "a book that's too long or too dear names its longest sections" {
  expect explain_first(Plan { ..first_plan, signatures: 9 })[2]
    == "144 pages, Underclass at 26 pages, Seniors at 22 pages, Student life at 16 pages"
  expect explain_first(Plan { ..softcover, budget: 100 })[2]
    == "$100 budget, 400 copies, 160 pages, 80 lb gloss, Softcover, Week of May 31, Seniors in color, Student life in color, Spring sports in color"
}
