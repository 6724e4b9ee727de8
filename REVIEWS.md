# Reviews

## 2027-01-08, at dd59a5d

I found two small bugs, and no wrong cost, deadline or verdict.

**What I tried,** on the built page in Chromium:
- The ticket's seven cases, through the browser's file chooser and downloads. Also files in UTF-16, with a byte-order mark, with the plan twice over, and with a history in place of a plan.
- 415 generated plans, of up to 30 sections and three sent shipments, against a model written for this review. The costs, deadlines and blocked choices agreed. Each of 2,726 fixes freed what it was meant to, at the price shown, with the harmless ones first. Those that I accepted did what their words said, and one Undo reversed them. No press took over 1.5 s.
- Two tabs, a frozen tab, storage that's full, blocked, spoiled or cleared, a history of 1,000 steps, double clicks, dragging, Ctrl+Z inside dialogs, putting a pin back, and phones from 320 pixels wide.

### Bugs

**1. In the fix dialog, one numbered name can mean two different sections.**
- Input: choose Softcover, and rename both Prom and Spring musical to "Spring events". Edit the first of them: set it to 14 pages, with the place "Before Underclass", and save.
- Right answer: "Spring events (1 of 2)" means one section throughout the dialog. README.md says that namesakes are numbered from the front, and she approves a fix by its words.
- What it did: it says "You asked: Grow Spring events (1 of 2) from 6 to 14 pages. Put Spring events (1 of 2) just before Underclass", and offers "Leave Spring events (1 of 2) out of the book". Accepting that keeps the section that she asked about, and drops the other, which is second in her list. With the first shipment sent and 8 pages in place of 14, "Cut Spring events (1 of 2) from 6 to 4 pages" also cuts the other one. Undo takes either back.

**2. A file opens with a shipment sent on a day when none could have been.** It takes an edit by hand.
- Input: choose Softcover, and save to a file. Change `"sent":[]` to `"sent":[{"on":2,"signatures":[2,3]}]`, and open it in a fresh browser.
- Right answer: it's refused by name, as the ticket and README.md say of a book that the page couldn't have made. A shipment's date is its deadline, and no choices give a deadline before Jan 11, 2027.
- What it did: it opens, Schedule says "Sent Aug 3, 2026", and the plan is ready at $14,870. `"on":156`, which is Jan 4, opens too. The test "the largest and the oddest books open, draw, and save as they were" expects the first of these records to open.

### For the owner to decide

- **Her newest file can be refused** (README.md's open question). Send the first shipment at school, and open that file at home. At school, reopen it, send it without signature 7, and save. Home refuses that file until she presses Start over. It then opens, but one Undo gives the example, and it takes two to get her plan back.
- **"The planner found no changes that would do it" can be shown when one change would.** Choose Softcover, send the first shipment with only signature 1, and date Student life Aug 2, 2027. Make it ready… offers nothing, yet cutting Student life to 3 pages makes the plan ready at $15,045. README.md owned only to missing fixes of several changes. None of the 732 empty dialogs among the generated plans had such a miss.
- **Clearing the browser's data also wipes an open tab.** It goes to the example at once, with no notice and nothing to undo, so she can't then save her plan to a file. An unreadable saved plan, by contrast, leaves the open one alone.
- **A file's unknown fields are ignored without a word.** If `"sent"` is mistyped as `"Sent"`, the file opens with nothing sent, and the printed pages are free to change.
- **The form's Place list doesn't number namesakes.** Two sections called Divider give "Before Divider" twice.

### Gaps in the checks

I planted both of these slips in a copy, and all 148 claims were still proved. The committed page has neither.
- Skipping every move in a fix or an edit. README.md called it proved that a move puts its section where it says.
- Letting a fix change the size or ink of the section that she's adding. All 268 tests passed with this one too.
