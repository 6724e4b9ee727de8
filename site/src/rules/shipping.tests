import json
import ./bill
import ./book { is_book, read_book }
import ./calendar { day }
import ./changes { applied }
import ./editor { Editor }
import ./examples { Edit, deadlines, edited, first_sent, numbers_in, sent_without, softcover }
import ./problems { Problem }
import ./sample { first_plan }

fn loads(plan: Plan) -> List<List<Int>> {
  Shipment.all.map(shipment => numbers(load(fold(plan), shipment)))
}

test "a shipment that's sent whole changes no promise and no cost" {
  expect first_sent().sent == [Sending { on: day("2027-02-22"), signatures: [1, 5, 6, 7] }]
  expect loads(first_sent()) == loads(softcover)
  expect problems.is_ready(first_sent()) and bill.cost_of(first_sent()) == 15_220_00
}

test "an unsent signature takes the earliest open shipment, with the final one's limit and fee" {
  expect loads(sent_without(softcover, [[7]])) == [[1, 5, 6], [4, 7, 8], [9, 10], [2, 3]]
  behind = sent_without(softcover, [[7], [7], [7, 9]])
  expect loads(behind) == [[1, 5, 6], [4, 8], [10], [2, 3, 7, 9]]
  expect bill.cost_of(behind) == 15_570_00
  expect problems.find(behind) == [Problem { rule: :final_shipment, excess: 1 }]
  expect holdups(behind, []) == [:too_many(4)] and after_sending(behind, []) is none
}

test "the final shipment can't leave a signature behind or take a late one, but may be over budget" {
  plan = sent_without(softcover, [[], [], []])
  expect holdups(plan, [3]) == [:left_behind([3])]
  expect holdups(applied(plan, [:photos(4, day("2027-05-09"))]), []) == [:late([2, 3])]
  expect holdups(applied(plan, [:photos(4, day("2027-05-08")), :budget(0)]), []).is_empty()
  expect after_sending(sent_without(plan, [[]]), []) is none
}

test "a sent page is never late, but its section's unsent pages can be" {
  faculty = applied(first_sent(), [:photos(8, day("2027-05-20"))])
  expect problems.is_ready(faculty) and loads(faculty) == loads(softcover)

  underclass = applied(faculty, [:photos(7, day("2027-05-20"))])
  expect problems.find(underclass) == [Problem { rule: :deadline(7), excess: 12 }]
  expect numbers(fold(underclass).filter(signature => signature.is_late)) == [4]
  expect bill.cost_of(underclass) == 15_395_00
}

test "another delivery week moves only the open deadlines" {
  plan = sent_without(Plan { ..softcover, delivery: :june_21 }, [[]])
  expect loads(plan)[0] == [1, 5, 6, 7, 8]
  expect deadlines(applied(plan, [:delivery(:may_31)])) == ["Mar 15", "Mar 22", "Apr 19", "May 10"]
  expect not is_book(applied(plan, [:delivery(:may_24)]))
}

test "a shipment isn't reopened if it would then be due before the one ahead of it went" {
  first = sent_without(Plan { ..softcover, delivery: :june_21 }, [[]])
  second = sent_without(Plan { ..first, delivery: :may_31 }, [[]])
  var editor = Editor(Plan { ..second, delivery: :may_24 })
  expect not editor.reopen() and not editor.can_undo()
  editor.switch_to(second)
  expect editor.reopen() and deadlines(editor.plan) == ["Mar 15", "Mar 22", "Apr 19", "May 10"]
}

test "a shipment isn't sent from a plan that has changed since she saw it" {
  var editor = Editor(softcover)
  expect not editor.send(first_plan, []) and not editor.reopen() and editor.plan == softcover
}

test "each sending is one step, and reopening takes back just that" (
  edits: List<Edit>,
  unfinished: [u16; 4],
) {
  var editor = Editor(edited(edits))
  for bits in unfinished {
    before = copy editor.plan
    is_sent = editor.send(before, numbers_in(bits))
    expect is_sent == holdups(before, numbers_in(bits)).is_empty()
    if not is_sent { return }

    after = copy editor.plan
    expect read_book(json.encode(after)) == after
    expect loads(after).flat_map(numbers => copy numbers).sorted() == every_number(after)
    expect fold(after).all(signature => signature.is_sent != after.is_open(signature.shipment))
    expect editor.reopen() and editor.plan == before
    editor.undo()
    editor.undo()
    expect editor.plan == before
    editor.redo()
  }
}

test "each shipment may have gone on its earliest day, but not a week before" {
  tightest = Plan { ..first_plan, delivery: :may_17, paper: :silk, copies: 601, sections: [] }
  all = sent_without(tightest, [[], [], [], []])
  expect deadlines(all) == ["Jan 11", "Feb 8", "Mar 8", "Mar 29"]
    and read_book(json.encode(all)) == all

  var early: Plan = sent_without(tightest, [[], [], []])
  early.sent[each(0..3)].on -= 7
  expect read_book(json.encode(early)) is none
}

test "a saved record that she couldn't have made is refused" {
  (first, all) = (first_sent().sent[0], sent_without(softcover, [[], [], [], []]).sent)
  spoiled: List<List<Sending>> = [
    [Sending { ..first, signatures: [1, 11] }],
    [Sending { ..first, signatures: [0] }],
    [Sending { ..first, signatures: [1, 1] }],
    [Sending { ..first, on: day("2027-02-23") }],
    [Sending { ..first, on: day("2027-03-22") }],
    [first, Sending { on: first.on, signatures: [] }],
    [first, Sending { ..all[1], signatures: [1] }],
    all[..3] + [Sending { ..all[3], signatures: [2] }],
    all[..3] + [Sending { ..all[3], on: day("2027-05-17") }],
    all[..2]
      + [Sending { ..all[2], signatures: [] }, Sending { ..all[3], signatures: [2, 3, 9, 10] }],
    all + [Sending { on: day("2027-05-17"), signatures: [] }],
  ]
  for sent in spoiled {
    expect read_book(json.encode(Plan { ..softcover, sent })) is none
  }
}
