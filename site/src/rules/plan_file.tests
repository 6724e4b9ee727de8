import ./changes { Change, applied }
import ./examples { Edit, Stage, crowded, edited, first_sent, sent_without, softcover, under_way }
import ./plan { Name, Section, Sending }
import ./sample { first_plan }

test "any plan opens as itself where nothing is sent, and one undo reverses that" (
  here: List<Edit>,
  there: List<Edit>,
  first: Stage,
  later: List<Stage>,
) {
  for saved in [edited(there), under_way(first, later), crowded(0)] {
    var editor = Editor(edited(here))
    is_same = saved == editor.plan
    expect open(edit editor, write(saved)) == (if is_same { :same_plan } else { :opened })
    expect editor.plan == saved and editor.can_undo() == not is_same
    editor.undo()
    expect editor.plan == edited(here) and not editor.can_undo()
  }
}

// She may keep a file for longer than the page stays as it is, so this is written out.
const first_format = `{"signatures":5,"paper":"matte","binding":"softcover","copies":400,"delivery":"may_31","budget":9000,"sections":[{"id":7,"name":"Prom","pages":20,"ink":"color","photos_on":41}],"sent":[{"on":205,"signatures":[1,3]}]}`

test "a file in the first format still opens, however it's spaced" {
  var editor = Editor(first_plan)
  expect open(edit editor, each(Text(first_format), json.pretty(first_format) + "\r\n")) == :opened
  expect editor.plan == Plan {
    signatures: 5,
    paper: :matte,
    binding: :softcover,
    copies: 400,
    delivery: :may_31,
    budget: 9000,
    sections: [Section { id: 7, name: "Prom", pages: 20, ink: :color, photos_on: 41 }],
    sent: [Sending { on: 205, signatures: [1, 3] }],
  }
}

// Opens the text with a step to undo and one to redo, and checks that neither is disturbed.
fn declined(current: Book, text: Str) -> Opening {
  var editor = Editor(crowded(0))
  for book in [current, crowded(1)] { editor.switch_to(book) }
  editor.undo()
  before = copy editor
  answer = open(edit editor, text)
  expect editor == before
  answer
}

test "opening a file of the current plan adds no step, and leaves Redo as it was" {
  current: Book = each(first_plan, first_sent(), sent_without(softcover, [[], [], [], []]))
  expect declined(current, json.pretty(write(current))) == :same_plan
}

test "a file that's cut short, or is some other JSON, isn't a plan" {
  whole = write(first_sent())
  for size in 0..whole.size { expect declined(first_plan, whole[..size]) == :not_a_plan }
  others: List<Text> = [
    "null",
    "\{}",
    "[".repeat(100_000),
    whole + whole,
    Editor(softcover).history_text(),
    whole.replace("gloss", "vellum"),
    whole.replace(`"copies":400`, `"copies":4000`),
  ]
  for text in others { expect declined(first_plan, text) == :not_a_plan }
}

test "a file is refused if it holds a book that the page couldn't have made" {
  opening = first_plan.sections[0]
  for spoiled in [
    applied(first_plan, [:resize(5, 27)]),
    Plan { ..first_plan, binding: :stapled },
    Plan { ..first_plan, copies: 199 },
    Plan { ..first_plan, sections: [opening, opening] },
    Plan { ..first_plan, sections: List.filled_by(31, id => Section { ..opening, id }) },
    Plan { ..softcover, sent: first_sent().sent + first_sent().sent },
  ] {
    expect declined(first_plan, json.encode(spoiled)) == :not_a_book
  }
}

test "a file is refused if a name is only spaces, of any kind, or is a character too long" {
  name = each(Text(" \t\n"), "\u{85}", "\u{feff}", "\u{a0}", "\u{2028}", "é".repeat(41))
  expect declined(first_plan, json.encode(applied(first_plan, [:rename(4, Name(name))])))
    == :not_a_book
}

test "a file can't take a sending back, or record it differently" {
  later_week: Book = Plan { ..softcover, delivery: :june_7 }
  for older in [softcover, sent_without(softcover, [[7]]), sent_without(later_week, [[]])] {
    expect declined(first_sent(), write(older)) == :changes_what_is_sent
  }

  expect declined(sent_without(softcover, [[], []]), write(first_sent())) == :changes_what_is_sent
  expect declined(sent_without(softcover, [[1, 5, 6, 7]]), write(softcover))
    == :changes_what_is_sent
}

test "a file can't change a sent page, the paper or the copies, even if it has sent more" {
  change: Change = each(:resize(4, 8), :ink(7, :color), :paper(:matte), :copies(450))
  changed: Book = applied(first_sent(), [change])
  for book in [changed, sent_without(changed, [[]])] {
    expect declined(first_sent(), write(book)) == :changes_what_is_sent
  }
}

test "a file opens over any earlier stage of its own plan" (first: Stage, later: List<Stage>) {
  latest = under_way(first, later)
  for count in 0..=min(later.size, 3) {
    var editor = Editor(under_way(first, later[..count]))
    expect open(edit editor, write(latest)) is :opened | :same_plan and editor.plan == latest
  }
}
