# Reviews

The four bugs below have since been fixed, and a fix is now proved to keep the size and ink of a section that she's adding. The points that the owner has settled are in README.md.

## 2027-01-08, at dd59a5d

I found two small bugs, and no wrong cost, deadline or verdict.

**What I tried,** on the built page in Chromium:
- The ticket's seven cases, through the browser's file chooser and downloads. Also files in UTF-16, with a byte-order mark, with the plan twice over, and with a history in place of a plan.
- 415 generated plans, of up to 30 sections and three sent shipments, against a model written for this review. The costs, deadlines and blocked choices agreed. Each of 2,726 fixes freed what it was meant to, at the price shown, with the harmless ones first. Those that I accepted did what their words said, and one Undo reversed them. No press took over 1.5 s.
- Two tabs, a frozen tab, storage that's full, blocked, spoiled or cleared, a history of 1,000 steps, double clicks, dragging, Ctrl+Z inside dialogs, putting a pin back, and phones from 320 pixels wide.

### Bugs

**1. In the fix dialog, one numbered name can mean two different sections.**
- Input: choose Softcover, and rename both Prom and Spring musical to "Spring events". Edit the first of them: set it to 14 pages, with the place "Before Underclass", and save.
- Right answer: "Spring events (1 of 2)" means one section throughout the dialog. README.md says that namesakes are numbered from the front, and she approves a fix by its words.
- What it did: it says "You asked: Grow Spring events (1 of 2) from 6 to 14 pages. Put Spring events (1 of 2) just before Underclass", and offers "Leave Spring events (1 of 2) out of the book". Accepting that keeps the section that she asked about, and drops the other, which is second in her list. With the first shipment sent and 8 pages in place of 14, "Cut Spring events (1 of 2) from 6 to 4 pages" also cuts the other one. Undo takes either back.

**2. A file opens with a shipment sent on a day when none could have been.** It takes an edit by hand.
- Input: choose Softcover, and save to a file. Change `"sent":[]` to `"sent":[{"on":2,"signatures":[2,3]}]`, and open it in a fresh browser.
- Right answer: it's refused by name, as the ticket and README.md say of a book that the page couldn't have made. A shipment's date is its deadline, and no choices give a deadline before Jan 11, 2027.
- What it did: it opens, Schedule says "Sent Aug 3, 2026", and the plan is ready at $14,870. `"on":156`, which is Jan 4, opens too. The test "the largest and the oddest books open, draw, and save as they were" expects the first of these records to open.

### For the owner to decide

- **"The planner found no changes that would do it" can be shown when one change would.** Choose Softcover, send the first shipment with only signature 1, and date Student life Aug 2, 2027. Make it ready… offers nothing, yet cutting Student life to 3 pages makes the plan ready at $15,045. README.md owned only to missing fixes of several changes. None of the 732 empty dialogs among the generated plans had such a miss.

### Gaps in the checks

I planted both of these slips in a copy, and all 148 claims were still proved. The committed page has neither.
- Skipping every move in a fix or an edit. README.md called it proved that a move puts its section where it says.
- Letting a fix change the size or ink of the section that she's adding. All 268 tests passed with this one too.

## 2027-01-08, second review, at a42bf67

I found two more small bugs, both where the page moves under her finger or pointer. The program hasn't changed since the review above, so its findings still stand.

**What I tried,** on the built page in Chromium, looking where that review didn't:
- Mouse, touch and key events: repeated taps, pressing a control with a number still unconfirmed, a held Enter, the browser's own text undo, and a Cyrillic keyboard. Also Undo or another tab's change in the middle of a drag, and Back after another tab's change.
- Bad numbers and dates in every field, dark mode, and forced colors.
- Files with huge ids, deep nesting, a repeated key, Latin-1, or markup in a name. Also a folder, a 3 GB file, a canceled chooser, and a form opened during a slow read. Each file was opened, or refused by name.
- 676 generated plans at the limits of copies, budget and section length, with 10,555 dialogs and 17,353 fixes. With nothing sent, every dialog offered a fix. No fix changed the same thing twice, or the size or ink of a section being added. No press took over 0.4 s. I didn't check their costs against a model again.

### Bugs

**1. On a phone, tapping − twice in one spot can shorten two different sections.**
- Input: open the example at 390 × 800. Scroll down until the Sections heading is about 320 pixels from the top, with the map's last row still showing above it. Tap the − of Seniors, and tap the same spot again 0.6 s later.
- Right answer: Seniors has 20 pages, and no other section changes, as happens on a laptop or when she has scrolled further. SPEC.md says that her choices never change without her approval.
- What it did: the list jumped up 33 pixels after the first tap, and the second took a page from Spring musical. That left Seniors at 21 and Spring musical at 5, with no notice. Undo takes it back, if she sees it. A second tap within 0.3 s was dropped instead.
- It also happens at 768 × 1024, and with a mouse in a narrow window. At 360 × 640, four taps on Homecoming's + gave two pages to Homecoming and two to Opening.

**2. Pin this plan does nothing if she has just typed a budget that brings a problem.**
- Input: at 1440 × 1000, pin the example and choose Softcover. Type 14000 in Budget, and without pressing Enter, click Pin this plan. Then choose 70 lb matte, and open Compare.
- Right answer: the pinned plan is the $15,220 softcover. The same click does pin when the budget typed is 16000.
- What it did: it took the budget, the button moved down 79 pixels during the click, and nothing was pinned or said. Compare still has the $17,920 example as the pin. With no earlier pin, there's none.
- A click on Send or on the Bill tab is lost in the same way, and so is a tap on Pin this plan on a phone. Pressing again works.
