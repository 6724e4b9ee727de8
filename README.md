# Yearbook Signature Planner

A printer takes a yearbook in sixteen-page *signatures*, and wants some of them before prom has happened. This page helps the teacher in charge find a book that meets the deadlines and the budget. The school, the printer and the prices are invented.

It's written in Stet and runs in the browser, with no server. Stet's pages are experimental, and this one has been tried only in Chromium.

    stet run --watch    # serves the page, and prints its address
    stet test           # runs the tests, some of which need Chromium
    stet prove          # proves the claims

## A question for the owner

**Should opening a file be able to take a sending back?** The ticket for files says to carry on from the file's plan, with no further question. But it doesn't lift the rules that only Reopen, Undo, Redo and Start over take a sending back, and that what's sent stays as it went. So the page keeps those, and refuses a file that lacks one of today's sent shipments or would change what went in them. It tells her to Start over first, after which any plan opens. A browser with nothing sent never refuses a file for this.

## Using it

It opens on a plan that isn't ready. Press **Make it ready…** to see ways to fix that, or work it out yourself.

- **The book** has the pages, paper, binding, copies, delivery week and budget. Each option shows what it would cost. Press a locked one to see the decisions that block it and the changes that would free it.
- **Sections** are dragged into order, sized, and switched between color and black & white. Press one, in the list or on the map, to set the date of its photographs.
- **Spreads** maps every page, with each signature's deadline, ink and cost. **Schedule** shows what to promise for each shipment, **Bill** itemizes the cost, and **Terms** has the printer's rules.
- **Send**, in Schedule, records that a shipment has gone, and the planner works around it from then on. **Reopen** takes back the latest.
- **Pin this plan**, try something else, and see the two under **Compare**.
- **Save to a file** downloads the plan, to keep or carry, and **Open a file…** carries on from one.
- Ctrl+Z undoes and Ctrl+Shift+Z redoes, with ⌘ on a Mac. While she's typing, they undo and redo her text.

The plan, its history and the pin are kept in the browser and shared by its tabs. An open form stays open through another tab's change, unless it's to the form's own section. The list of signatures to send closes at any change. A tab that slept through a change catches up at her next one, and tells her in place of making it.

## The owner's rules and limits

- **Undo outlasts a reload,** or closing the page, for the last 100 steps, and so does Redo. That includes Start over and Go back to it. Undo in any tab takes back the latest change, whichever tab made it. The pin is outside the history, and a displaced one is on offer for ten seconds.
- **Nothing that's wrong with the saved history loses or changes her plan.** One that can't be read, holds a book that the page couldn't have made, or doesn't belong to the saved plan is dropped. A plan that was saved without one opens with nothing to undo. If there's no room for the history, the plan is still saved.
- **Harmless fixes come first,** and then the rest, each group gentlest first. A fix is harmless if it leaves no section out, and the plan after it is in no way worse than the one that she has now: no section is late by more days, the final shipment has no more signatures too many, and the cost is no further over budget. A new problem counts as worse.
- **Sixteen or more blank pages get a warning** in the verdict, whether or not the plan is ready. It isn't a problem, locks no option and has no fix. Even a book with no sections can be ready.
- **A fix may offer to leave out the first or the last section,** since she must approve it.
- **Today's date only gives a warning.** From the day after an open shipment's deadline, by her computer's calendar, the verdict says that the earliest such shipment isn't recorded as sent. It isn't a problem, so a plan can be ready after its deadlines have passed.
- **With no fix to offer,** the dialog says so, and has no heading for fixes.
- **A browser's crash may lose her last minute of work.**

## What has gone to the printer

- **The earliest open shipment can be sent,** even if the plan isn't ready, with any of its signatures or none. It then keeps its date for good, and each unsent signature takes the earliest open shipment that it can meet. The final one goes only with every remaining signature, none late, and within its limit.
- **She can reopen the latest sent shipment.** Sending and reopening are each one step of Undo, and no fix does either. Only Reopen, Undo, Redo and Start over take a sending back.
- **Reopen is refused when the shipment would then be due too early.** A reopened shipment is counted back from delivery again, and has to fall after the day that the one ahead of it went. Schedule tells her to choose a later week or a quicker binding first.
- **Each page of a sent signature stays** the same page of the same section, in the same ink. A blank one stays blank, and in the book.
- **Paper and copies are fixed once any signature is sent,** and page count, binding and delivery once the final shipment is. Until then a change moves only the open deadlines, which must all fall after the last sent shipment's date.
- **Names, photograph dates and the budget stay free.** A sent page is never late, though its section's unsent pages can be.
- **A choice or an edit that breaks these rules is blocked,** and can't be chosen anyway. The page names what's in the way, and offers fixes that keep her edit. If making one other section longer or shorter would free it, such a fix is among them. No fix for anything else changes what's sent.
- **While any shipment is sent, Go back to it keeps today's shipments,** and is refused if the pinned plan would break these rules. With none sent, it restores the pinned plan whole.
- **A plan with nothing sent** has the schedule, bill and fixes that it always had. So has any plan, pin or history that was saved before shipments were recorded.

## Files

- **Save to a file downloads the current plan,** ready or not, as heron-2027-plan.json. That has its shipments, but not the pin or the history. Saving changes nothing, and isn't a step of Undo.
- **A saved file opens in a fresh browser as exactly the same plan.**
- **Opening is one step of Undo,** with no further question. It's kept through a reload, shows in her other tabs, and leaves the pin as it was. The page says which file it opened.
- **A file with the current plan adds no step,** and the page says that they're the same. She can pick the same file twice in a row, and canceling the choice does nothing.
- **A file is refused, by name,** if it can't be read, isn't a plan, or holds a book that the page couldn't have made. That changes nothing: not the plan, its history or the pin.
- **While any shipment is sent, a file has to agree with it,** or it's refused likewise (see the question above). It must have today's sent shipments, with the same dates and signatures, and keep all that they fix. It may have sent more.
- **Both work by keyboard,** and fit on a phone without crowding out Undo and Redo.

## The rules, and what checks them

The rules are in site/src/rules, which has no state or views. desk.stet and pin.stet hold the state, history.stet stores the undo history, and site/src/views draws it. The proofs are about calls that return: they don't rule out a panic, and none says what a view draws.

| Rule | Proved | Only tested |
|-|-|-|
| Every page belongs to exactly one signature. | The signatures hold pages 1 to the last, sixteen each. If the sections fit the book, each page of each one is in its place. | That the map draws them. |
| One late page holds back its signature, and one color page colors it. | Both, though a sent signature is never late. A late one counts toward the final shipment. Any other unsent one gets the earliest open shipment that all its pages can meet, and no promises that she could keep would put fewer in the final one. | Which pages the map blames. |
| Open deadlines are counted back from delivery. | The final one leaves exactly the binding's weeks, a week for silk to dry and a week for over 600 copies. The others are 11, 7 and 3 weeks before it. A sent shipment keeps its date, and all four, sent or open, come in order. Later delivery, fewer copies or giving up silk never brings one forward. | Each binding's weeks, the delivery dates, and writing a day as a date. |
| A plan is ready only when every page can meet its deadline and the cost fits the budget. | It's ready exactly when it can be bound, no section with an unsent page is late, the final shipment has room and the bill's lines fit the budget. A ready plan promises no unsent page before its photographs exist. The bill equals the signatures' costs plus cover, binding and freight. | The prices, the spine's thickness, each binding's limits, and the figures on the screen. |
| Every signature is in exactly one shipment, and no unsent one is promised for a closed shipment. | Both, for any book. Sending closes the earliest open shipment on its deadline, with just the signatures that she left ticked, and changes nothing else. The rules refuse only the final one, exactly when a signature is unticked or late or there are too many. Reopening takes back just the latest. One undo reverses either. | That a sending which those rules allow is always recorded, when a reopening is refused, and what the dialog, the map and Schedule show. |
| No edit, fix or return to the pin changes a sent signature's pages, ink, date or cost. | That, and none of them changes the record of what's sent, except a return to the pin with nothing sent, which restores it whole. Paper and copies stay once a signature is sent, and page count, binding and delivery once the final shipment is. The signatures that are found to be in an edit's way are just those that it would change. | That everything else stays free, against a model on generated plans, and the words for what's in the way. |
| A plan with nothing sent gets the schedule, bill and fixes that it always did. | With nothing sent, the claims on its schedule and its bill are the ones that it always had. | The fixes, and that older saved plans, pins and histories open. |
| The verdict warns of a shipment that isn't recorded as sent. | Given a day, the shipment to warn of is the earliest open one whose deadline was before it, if there is one. Being ready, above, doesn't depend on the day. | Reading her calendar, which is done once a minute, and that the verdict shows it. |
| Sixteen or more blank pages get a warning. | There's a number to warn of exactly when the sections leave 16 or more pages, and it's how many they leave. Being ready, above, doesn't depend on it. | That the verdict shows it, and that it locks no option. |
| A fix, or an edit of hers, does what it lists and nothing else. | Each change sets the value that it names, unless a later one overrides it. Every other option, and every other name, size, ink and date, stays. No section comes or goes unless a change says so, and those that aren't moved keep their order. A single move puts its section where it says. The changes are made whole or not at all, and only to the plan that they were offered for. | That a fix's words match its changes, and that the form's changes match what she entered. |
| Her choices never change without her approval. | Only the controls in views/controls.stet can reach the functions that edit or save the plan or the pin, whatever is added later (see below). Making a choice applies no fix along with it, and accepting applies just the fix that was accepted. No plan is saved until a check for other tabs' changes has passed. | That those controls act only when she uses them, and that each is given the change that its label names. That nothing changes the plan without saving it, after every event of every page test. What's pinned and put back, and noticing and following another tab. |
| One undo reverses an accepted fix entirely, even after a reload or from another tab. | Accepting is one step. Undoing once gives back the same plan, and redoing once gives back the fixed one, even if the history is written out and read back before each. Its text reads back with the last 100 steps to undo and every step to redo. | The buttons, the keys, keeping that text in the browser, and sharing it between tabs. |
| Nothing that's wrong with the saved history loses or changes her plan. | Whatever text is read as a plan's history, it's either refused or leaves that plan as it is. | Which histories are refused, that the plan then opens, and that the plan and the pin get the history's room when storage is full. |
| Unavailable choices name their blockers and offer changes that would free them. | Every fix is checked, on every search, before it's offered. So each clears what it was asked to, doesn't take back her choice, leaves what's sent alone, changes no photograph's date, adds or renames no section, and leaves the first and last sections at the ends unless it drops them. A fix for one problem brings no new one, though it may deepen another. With a shipment sent, if some length of one other section fits the book and passes that check for a blocked choice, such a fix is offered. | Which choices are locked, that the search finds any other fix, that the check has nothing to drop and passes each length that frees an edit, that no fix takes back her move by moving its neighbor, that a fix needs all its changes, and which decisions are named. |
| No harmless fix is listed after one that isn't. | That, and putting them first adds and drops none. A fix counts as harmless exactly when it keeps every section, and leaves no section later, no more signatures too many and no more money over budget than now. So a harmless fix keeps a ready plan ready. | That each group keeps the search's order, and that the dialog draws them in order. |
| A plan that's saved to a file and opened in a fresh browser is exactly the same plan. | The text that's written for any book opens as that book, over any plan with nothing sent. | That the download holds that text under its name, and that the picked file's text is what's opened. That the result is kept through a reload and shared by tabs. |
| A file that's refused changes nothing, and one Undo reverses an opening. | Whatever its text, a file either becomes the plan, and one undo gives back the plan before it, or it leaves the plan and its history as they were. It's called the same just when it holds the current plan, and is refused just when it holds no `Book` or disagrees with what's sent. Only an opening is saved, and no file reaches the pin. No file takes a sending back, or changes a sent signature's pages, ink, date or cost. | A file that can't be read as text, the messages, the keyboard and a phone's layout. That a plan's later stage agrees with what it had sent. Canceling the browser's own chooser, and a dialog that's opened during a slow read, were only tried by hand. |
| A book can be made, has at most 30 sections, no two with the same id, and has a record of shipments that she could have sent. | A change that she accepts for the current plan is made exactly when it leaves such a book, and doesn't clash with what's sent. This is also the type `Book`, which the plan, its history and the pin all have. It's checked at run time when a saved plan, history, pin or file is read. | What she's told when one is refused. |
| Compare shows every difference and no false one. | For any two books, each of the ten figures, and each shipment's sent date and signatures, has one row exactly when it differs. So does each section, if it's in just one book or differs in name, size, ink, date or first page. There are no rows exactly when the books are the same. | The words in the cells, against a model on generated pairs, and that the table draws every row. That a new section doesn't pass for an old one by taking its id. |

The search is greedy, so there may be a gentler fix than those it offers. Once something is sent there may be no fix at all, and it can miss one that takes several changes.

**To add a control,** build it from a view in views/controls.stet. The claims at the top of app.stet make the compiler refuse any other handler, task or timer that could change the plan, the pin or their storage, and package.stet stops code from clicking for her. They can't tell a click from another event inside controls.stet. Nor would they see new code in desk.stet or editor.stet that assigned the plan directly, which is caught only if a test runs it. So read a change to those three files, or to pin.stet or history.stet, with this rule in mind.

## Where the brief was silent

- The planner picks each signature's shipment, and she steers that by the sections' order, sizes and dates.
- An option is locked if it would cause a new problem, and has a warning if it would deepen an old one. She may choose a locked one anyway, unless the book couldn't be made at all, or it would change what's sent.
- Changes to her sections and budget are taken at once, since they're often facts. Only outgrowing the book, or changing a sent page, blocks one. Every fix says which problems it would leave.
- A fix never changes a photograph's date, and never moves the first or the last section.
- A shipment's date is its deadline when it was sent, whatever the day that she records it.
- A shipment that went empty leaves paper and copies free. The verdict says that every page is sent only once the final shipment is, even an empty one, and still lists a cost that's over budget.
- Up to three of the five fixes for a blocked choice just change another section's length, each by as little as will do.
- A budget is whole dollars, with or without a dollar sign. A name that doesn't fit over its pages on the map goes under them, with an arrow.
- Pages that no section uses are printed blank for autographs.
- A late signature counts toward the final shipment. A book has at most 30 sections.
- A saved plan that the page couldn't have made gives way to the example, or to the plan that's already open, and such a pin is left out of Compare. The page says so in both cases.
- A file is held to the same rules as a saved plan, which are those of `Book`. So fields that the page doesn't know are ignored, and a name that was edited by hand is taken as it is, up to 160 bytes.
- A tab that slept through a change catches up and tells her, in place of saving or opening a file. Opening one closes any form or dialog that she began while it was being read.
- Below a laptop's width, the file buttons have a row of their own, which scrolls away while Undo and Redo stay.
- A tab remembers up to 1,000 steps until it's reloaded or follows another tab. The saved history has the last 100, and every step that can be redone.
- When storage is full, the saved history gives way to the plan and the pin, with no notice. Undo then works only in the tab that made the change, until it's reloaded. An open tab also keeps its own history if the saved one is spoiled.
- Extra spaces in a section's name are dropped. Sections may share a name, and fixes and problems then number them from the front, as in "Divider (2 of 3)".
- A fix's changes are made in the order listed, so a later one may move or drop the neighbor that an earlier one names.

## Stet's parts

The page uses the starter's look, data_table, sortable, icons, dialog, toasts, tabs, tooltips, shortcuts and the file button from uploads. It leaves out undo, whose history can't be listed or saved; panes, because the columns have to restack on small screens; zoomable, because the map reflows to fit; diff_view, which compares text and not plans; the rest of uploads, because no file is sent anywhere; and menus, because every option shows its price or its lock without being opened, and two file buttons need none. The map and the timeline are drawings, so they aren't data tables.
