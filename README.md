# Yearbook Signature Planner

A printer takes a yearbook in sixteen-page *signatures*, and wants some of them before prom has happened. This page helps the teacher in charge find a book that meets the deadlines and the budget. The school, the printer and the prices are invented.

It's written in Stet and runs in the browser, with no server. Stet's pages are experimental, and this one has been tried only in Chromium.

    stet run --watch    # serves the page, and prints its address
    stet test           # runs the tests, some of which need Chromium
    stet prove          # proves the claims

## Using it

It opens on a plan that isn't ready. Press **Make it ready…** to see ways to fix that, or work it out yourself.

- **The book** has the pages, paper, binding, copies, delivery week and budget. Each option shows what it would cost. Press a locked one to see the decisions that block it and the changes that would free it.
- **Sections** are dragged into order, sized, and switched between color and black & white. Press one, in the list or on the map, to set the date of its photographs.
- **Spreads** maps every page, with each signature's deadline, ink and cost. **Schedule** shows what to promise for each shipment, **Bill** itemizes the cost, and **Terms** has the printer's rules.
- **Send**, in Schedule, records that a shipment has gone, and the planner works around it from then on. **Reopen** takes back the latest.
- **Pin this plan**, try something else, and see the two under **Compare**.
- **Save to a file** downloads the plan, to keep or carry, and **Open a file…** carries on from one.
- Ctrl+Z undoes and Ctrl+Shift+Z redoes, with ⌘ on a Mac. While she's typing, they undo and redo her text.

The plan, its history and the pin are kept in the browser and shared by its tabs. An open form stays open through another tab's change, unless it's to the form's own section. The list of signatures to send closes at any change. A tab that slept through a change catches up at her next one, and tells her in place of making it.

## The owner's rules and limits

- **Undo outlasts a reload,** or closing the page, for the last 100 steps, and so does Redo. That includes Start over and Go back to it. Undo in any tab takes back the latest change, whichever tab made it. The pin is outside the history, and a displaced one is on offer for ten seconds.
- **Nothing that's wrong with the saved history loses or changes her plan.** One that can't be read, holds a book that the page couldn't have made, or doesn't belong to the saved plan is dropped. A plan that was saved without one opens with nothing to undo. If there's no room for the history, the plan is still saved.
- **Harmless fixes come first,** and then the rest, each group gentlest first. A fix is harmless if it leaves no section out, and the plan after it is in no way worse than the one that she has now: no section is late by more days, the final shipment has no more signatures too many, and the cost is no further over budget. A new problem counts as worse.
- **Sixteen or more blank pages get a warning** in the verdict, whether or not the plan is ready. It isn't a problem, locks no option and has no fix. Even a book with no sections can be ready.
- **A fix may offer to leave out the first or the last section,** since she must approve it.
- **Today's date only gives a warning.** From the day after an open shipment's deadline, by her computer's calendar, the verdict says that the earliest such shipment isn't recorded as sent. It isn't a problem, so a plan can be ready after its deadlines have passed.
- **A fix's preview doesn't warn of a passed deadline.** The verdict does, once she accepts.
- **With no fix to offer,** the dialog says so, and has no heading for fixes.
- **A budget is typed without cents,** and with or without a dollar sign.
- **A browser's crash may lose her last minute of work.**
- **Clearing the browser's data resets open tabs too,** so a file is her only backup.

## Presses and names

- **A section's −, + and color buttons stay under her finger or pointer** after a press that goes through, at any width and however far she has scrolled. The page scrolls to follow the button. If it can't scroll far enough, it gets blank room above or below until the plan next changes.
- **A click or tap that confirms a typed budget or number of copies also does its own job,** once, on the plan with that entry in it. If the entry is blocked, only its dialog opens. If the entry takes the button away, as when it clears the problem that Fix… was for, there's no job left to do.
- **Within one dialog, a name always means the same section, and no two sections share it.** Namesakes are numbered in the order of her list as it is now, as in "Divider (2 of 3)", and one that the edit adds or renames comes after them. That holds in the fixes and their previews, the form's title and its Place list, and the list of signatures to send.

## What has gone to the printer

- **The earliest open shipment can be sent,** even if the plan isn't ready, with any of its signatures or none. It then keeps its date for good, and each unsent signature takes the earliest open shipment that it can meet. The final one goes only with every remaining signature, none late, and within its limit.
- **She can reopen the latest sent shipment.** Sending and reopening are each one step of Undo, and no fix does either. Only Reopen, Undo, Redo and Start over take a sending back.
- **Reopen is refused when the shipment would then be due too early.** A reopened shipment is counted back from delivery again, and has to fall after the day that the one ahead of it went. Schedule tells her to choose a later week or a quicker binding first.
- **Each page of a sent signature stays** the same page of the same section, in the same ink. A blank one stays blank, and in the book.
- **Paper and copies are fixed once any signature is sent,** and page count, binding and delivery once the final shipment is. Until then a change moves only the open deadlines, which must all fall after the last sent shipment's date.
- **Names, photograph dates and the budget stay free.** A sent page is never late, though its section's unsent pages can be.
- **A choice or an edit that breaks these rules is blocked,** and can't be chosen anyway. The page names what's in the way, and offers fixes that keep her edit. If making one other section longer or shorter would free it, such a fix is among them. No fix for anything else changes what's sent.
- **While any shipment is sent, Go back to it keeps today's shipments,** and is refused if the pinned plan would break these rules. With none sent, it restores the pinned plan whole.
- **A plan with nothing sent** has the schedule, bill and fixes that it always had. So has any plan, pin or history that was saved before shipments were recorded.

## Files

- **Save to a file downloads the current plan,** ready or not, as heron-2027-plan.json. That has its shipments, but not the pin or the history. Saving changes nothing, and isn't a step of Undo.
- **A saved file opens in a fresh browser as exactly the same plan.**
- **Opening is one step of Undo,** with no further question. It's kept through a reload, shows in her other tabs, and leaves the pin as it was. The page says which file it opened.
- **A file with the current plan adds no step,** and the page says that they're the same. She can pick the same file twice in a row, and canceling the choice does nothing.
- **A file is refused, by name,** if it can't be read, isn't a plan, or holds a book that the page couldn't have made. That changes nothing: not the plan, its history or the pin.
- **No shipment can have gone before its earliest possible deadline:** Jan 11, Feb 8, Mar 8 and Mar 29, 2027, for the first to the final.
- **A name can't be blank, or longer than the form's 40 characters.**
- **Opening a file never takes a sending back.** She reopens the shipment or starts over first. So a file is refused unless it has today's sent shipments, with the same dates and signatures, and keeps all that they fix. It may have sent more.
- **A file's unknown fields are ignored.**
- **Both work by keyboard,** and fit on a phone without crowding out Undo and Redo.

## The rules, and what checks them

The rules are in site/src/rules, which has no state or views. desk.stet and pin.stet hold the state, history.stet stores the undo history, and site/src/views draws it.

The proofs are about what the rules work out, and don't rule out a panic. For every rule below, these are only tested:

- **What she sees:** the map, the tables, the figures and the messages, including that a fix's words match its changes, and that a name means one section throughout a dialog.
- **What she presses:** that a control acts only when she uses it and asks for the change that she meant, by pointer or keyboard, on a laptop or a phone. That includes a section's buttons staying in place, and a press that confirms an entry doing its own job.
- **What the browser does:** keeping the plan, its history and the pin, sharing them between tabs, coping with full storage, and downloading or reading a file.
- **The printer's numbers:** the prices, the delivery dates, the spine's thickness, and each binding's weeks and limits.

| Rule | Proved | Only tested |
|-|-|-|
| Every page belongs to exactly one signature. | The signatures hold pages 1 to the last, sixteen each, and every page of every section is in its place. | |
| One late page holds back its signature, and one color page colors it. | Both, though a sent signature is never late. A late one counts toward the final shipment. Any other unsent one gets the earliest open shipment that all its pages can meet, and she couldn't put fewer in the final one by hand. | Which pages are blamed. |
| Open deadlines are counted back from delivery. | The final one leaves exactly the binding's weeks, a week for silk to dry and a week for over 600 copies. The others are 11, 7 and 3 weeks before it. A sent shipment keeps its date, and all four come in order. Later delivery, fewer copies or giving up silk never brings one forward. | |
| A plan is ready only when every page can meet its deadline and the cost fits the budget. | It's ready exactly when it can be bound, no unsent page is late, the final shipment has room and the bill fits the budget. The bill equals the signatures' costs plus cover, binding and freight. | |
| Every signature is in exactly one shipment, and no unsent one is promised for a closed shipment. | Both. Sending closes the earliest open shipment on its deadline, with just the signatures that she left ticked, and changes nothing else. The final one can't go with a signature unticked or late, or with too many. Reopening takes back just the latest. One undo reverses either. | That every other sending goes through, and when a reopening is refused. |
| No edit, fix or return to the pin changes a sent signature's pages, ink, date or cost. | That, and none of them adds a sending or takes one back, except that with nothing sent a pin brings back its own. Paper and copies stay once a signature is sent, and page count, binding and delivery once the final shipment is. The signatures that block an edit are just those that it would change. | That everything else stays free. |
| A plan with nothing sent gets the schedule, bill and fixes that it always did. | It follows the other rules here. No proof compares the page with an older version. | That the answers are the same, on examples, and that older saved plans, pins and histories open. |
| The verdict warns of a shipment that isn't recorded as sent. | It's the earliest open one whose deadline was before today, if there is one. The date has no part in being ready. | Reading her calendar, which is done once a minute. |
| Sixteen or more blank pages get a warning. | There's a warning exactly then, with the right count. It has no part in being ready. | That it locks no option. |
| A fix, or an edit of hers, does what it lists and nothing else. | Each change sets the value that it names, unless a later one overrides it, and all other values stay. No section comes or goes unless a change says so, and those that aren't moved keep their order. The changes are made all together or not at all, and only to the plan that they were offered for. | That a moved or new section ends up where she was told. |
| Her choices never change without her approval. | Only the controls in views/controls.stet can reach the functions that edit or save the plan or the pin (see below). Making a choice applies no fix along with it, and accepting applies just the fix that was accepted. A tab checks for other tabs' changes before it saves a plan. | That the check notices them, that nothing changes the plan without saving it, and what's pinned and put back. |
| One undo reverses an accepted fix entirely, even after a reload or from another tab. | One undo gives back the plan before the fix, and one redo the fixed plan, even if the history is written out and read back in between. What's read back has the last 100 steps to undo and every step to redo. | |
| Nothing that's wrong with the saved history loses or changes her plan. | Whatever a saved history says, it's either refused or leaves her plan as it is. | Which histories are refused, and that the plan then opens. |
| Unavailable choices name their blockers and offer changes that would free them. | Every fix is checked, on every search, before it's offered. So it clears what it was asked to, and leaves alone what's sent and any value that she asked to change, including the size and ink of a section that she's adding. It changes no photograph's date, adds or renames no section, and doesn't displace the first or last one. A fix for one problem brings no new one, though it may deepen another. With a shipment sent, if a new length for one other section would pass that check and free her choice, such a fix is offered. | Which choices are locked, which blockers are named, and that any other fix is found. That the check turns away no good fix, that a fix needs all its changes, and that it doesn't undo her move by moving the neighbor. |
| No harmless fix is listed after one that isn't. | That, with "harmless" as it's defined above, and no fix is lost in putting them in order. A harmless fix keeps a ready plan ready. | The order within each group. |
| A plan that's saved to a file and opened in a fresh browser is exactly the same plan. | The text that's saved for any plan opens as that plan, wherever nothing is sent. | |
| A file that's refused changes nothing, and one Undo reverses an opening. | Both, whatever the file's text, and no file changes the pin. A file is called the same just when it holds the current plan. No file takes a sending back, or changes a sent signature's pages, ink, date or cost. | That a later file of the same plan opens once something is sent. |
| The plan is always a book that the page could have made. | The plan, its history and the pin only ever hold a `Book`: one that can be bound, with at most 30 sections, no two with the same id, no name that's blank or over 40 characters, and its shipments in date order, none before its earliest possible deadline. No choices give a deadline before that. That's checked whenever a saved plan, history, pin or file is read. A change that she accepts is made exactly when it leaves a `Book` and doesn't clash with what's sent. | That other records of shipments that she couldn't have sent are refused, and that the form takes just the names that a `Book` may have. |
| Compare shows every difference and no false one. | There's one row for each figure, sent shipment or section that differs, and no other. A section differs if it's in just one plan, or has another name, size, ink, date or first page. There are no rows exactly when the plans are the same. | That a new section doesn't pass for an old one. |

Canceling the browser's file chooser, opening a dialog while a slow file is read, and pressing beside a scroll bar that takes up room were only tried by hand.

The search is greedy, so there may be a gentler fix than those it offers. Once something is sent there may be no fix at all, and it can miss one that exists, even a single change.

**To add a control,** build it from a view in views/controls.stet. The claims at the top of app.stet make the compiler refuse any other handler, task or timer that could change the plan, the pin or their storage, and package.stet stops code from clicking for her. They can't tell a click from another event inside controls.stet. Nor would they see new code in desk.stet or editor.stet that assigned the plan directly, which is caught only if a test runs it. So read a change to those three files, or to pin.stet or history.stet, with this rule in mind.

## Where the brief was silent

- The planner picks each signature's shipment, and she steers that by the sections' order, sizes and dates.
- An option is locked if it would cause a new problem, and has a warning if it would deepen an old one. She may choose a locked one anyway, unless the book couldn't be made at all, or it would change what's sent.
- Changes to her sections and budget are taken at once, since they're often facts. Only outgrowing the book, or changing a sent page, blocks one. Every fix says which problems it would leave.
- A fix never changes a photograph's date, and never moves the first or the last section.
- A shipment's date is its deadline when it was sent, whatever the day that she records it.
- A shipment that went empty leaves paper and copies free. The verdict says that every page is sent only once the final shipment is, even an empty one, and still lists a cost that's over budget.
- Up to three of the five fixes for a blocked choice just change another section's length, each by as little as will do.
- A name that doesn't fit over its pages on the map goes under them, with an arrow.
- Pages that no section uses are printed blank for autographs.
- A late signature counts toward the final shipment. A book has at most 30 sections.
- A saved plan that the page couldn't have made, even one from a file that it once let in, gives way to the example, or to the plan that's already open, and such a pin is left out of Compare. The page says so in both cases.
- A file is held to the same rules as a saved plan, which are those of `Book`. A name is blank if it's nothing but spaces, of any kind, and its length is counted in Unicode's characters, though Chromium's form counts most emoji as two. Any other name that was edited by hand is taken as it is.
- A tab that slept through a change catches up and tells her, in place of saving or opening a file. Opening one closes any form or dialog that she began while it was being read.
- Below a laptop's width, the file buttons have a row of their own, which scrolls away while Undo and Redo stay.
- A tab remembers up to 1,000 steps until it's reloaded or follows another tab. The saved history has the last 100, and every step that can be redone.
- When storage is full, the saved history gives way to the plan and the pin, with no notice. Undo then works only in the tab that made the change, until it's reloaded. An open tab also keeps its own history if the saved one is spoiled.
- Extra spaces in a section's name are dropped. Sections may share a name, and the verdict numbers them as a dialog does. Capitals don't tell names apart, so changing only those keeps a section's number. A name that she types as "Divider (2 of 3)" gets "(1 of 1)" after it, if another section would read that way.
- A fix's changes are made in the order listed, so a later one may move or drop the neighbor that an earlier one names.

## Stet's parts

The page uses the starter's look, data_table, sortable, icons, dialog, toasts, tabs, tooltips, shortcuts and the file button from uploads. It leaves out undo, whose history can't be listed or saved; panes, because the columns have to restack on small screens; zoomable, because the map reflows to fit; diff_view, which compares text and not plans; the rest of uploads, because no file is sent anywhere; and menus, because every option shows its price or its lock without being opened, and two file buttons need none. The map and the timeline are drawings, so they aren't data tables.
