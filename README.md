# Yearbook Signature Planner

A printer takes a yearbook in sixteen-page *signatures*, which go to it in four shipments, and some of them are due before prom has happened. This page helps the teacher in charge find a book that meets the deadlines and her budget. The school, the printer and the prices are invented.

## Running it

The planner is written in Stet, and runs in the browser with no server. Stet's pages are experimental, and this one has been tried only in Chromium.

    stet run --watch    # serves the page, and prints its address
    stet test           # runs the tests, some of which need Chromium
    stet prove          # proves the claims

## Making a plan ready

The page opens on an example that costs $17,920. If you've changed it, press **Start over**.

1. The verdict at the top has two problems: Prom is 7 days late, and the final shipment has 2 signatures too many.
2. Press **Make it ready…**. It offers three fixes, at $18,830, $15,220 and $17,570. The first moves delivery to Jun 7 and puts Spring sports just before Seniors, and its preview says "Ready for the printer".
3. Press that fix's **Accept**. The verdict now says "Ready for the printer".
4. Press **Undo** once, and you have the example again, at $17,920.

You can also work it out yourself. **The book** has the pages, paper, binding, copies, delivery week and budget, and each option shows what it would cost. Under **Sections** you drag the sections into order, size them and choose their ink, and you press one to date its photographs. That's how you steer which shipment each signature takes. **Spreads** maps every page, **Schedule** shows each shipment and lets you send it, **Bill** itemizes the cost, and **Terms** has the printer's rules. To weigh two plans, press **Pin this plan**, try something else, and open **Compare**.

## What is proved, and what is only tested

The planner's reasoning is proved for every plan. That covers where each page goes, when it's due, whether the plan is ready, that a fix does what it lists, that what has been sent stays as it went, and that one Undo reverses a fix. The proofs are about what the rules work out, and they don't rule out a panic.

The rules below are listed as proved or as only tested. Even the proved ones rest on four things that are only tested:

- The page shows what the rules worked out, and a fix's words match its changes.
- A control acts only when she uses it, and asks for the change that she meant.
- The browser stores her plans, shares them between tabs, copes with full storage, and writes and reads her files.
- The printer's numbers are right: the prices, the delivery dates, the spine's thickness, and each binding's weeks and limits.

Three things were only tried by hand: canceling the browser's file chooser, opening a dialog while a slow file is read, and pressing beside a scroll bar that takes up room.

## The rules and limits

### Deadlines, cost and the verdict

These are proved:

- Every page belongs to exactly one signature. The sections fill the pages in order, and the rest are printed blank for autographs. One color page makes its whole signature color.
- The final deadline is counted back from delivery by the binding's weeks, a week for silk to dry, and a week for over 600 copies. The others are 11, 7 and 3 weeks before it. Later delivery, fewer copies or giving up silk never brings one forward.
- The planner puts each signature in exactly one shipment. An unsent one takes the earliest open shipment that all its pages can meet, so she couldn't put fewer in the final one by hand. One late page makes its whole signature late, and a late signature counts toward the final shipment.
- The bill equals the signatures' costs plus the cover, the binding and the freight.
- A plan is ready exactly when it can be bound, no unsent page is late, the final shipment has room, and the bill fits the budget. So even a book with no sections can be ready.
- The verdict has two warnings, and neither keeps a plan from being ready. One counts the blank pages if there are sixteen or more. The other names the earliest open shipment whose deadline was before today.

These are only tested:

- The blank pages' warning locks no option and has no fix. Today's date is read from her computer once a minute, and a fix's preview doesn't warn of a passed deadline.
- The verdict says that every page is sent only once the final shipment is, even an empty one. It still lists a cost that's over budget.
- The map says which pages hold a signature back. A name that doesn't fit over its pages goes under them, with an arrow.

### Choices and fixes

These are proved:

- Only her controls can reach the functions that edit or save the plan or the pin (but see "To add a control", below). A choice brings no fix with it, and Accept applies just the fix that she accepted.
- A fix or an edit does what it lists and nothing else, and the sections that it doesn't move keep their order. Its changes are made all together or not at all, and only to the plan that they were offered for. They're made in the order listed, so a later one may override an earlier one, or move or drop the neighbor that it names.
- Every fix is checked before it's offered, so it clears what it was asked to. A fix for one problem brings no new one, though it may deepen another.
- A fix leaves alone any value that she asked to change, including the size and ink of a section that she's adding. It never changes a photograph's date, or adds or renames a section. It may leave out the first or the last section, but never displaces them.
- Harmless fixes come before the rest. A fix is harmless if it leaves no section out, and is no worse than the plan that she has now: no section is late by more days, the final shipment has no more signatures too many, and the cost is no further over budget. A new problem counts as worse, so a harmless fix keeps a ready plan ready.
- Once a shipment is sent, if a new length for one other section would pass the check and free her choice, such a fix is offered.

These are only tested:

- An option is locked if it would cause a new problem, and has a warning if it would deepen an old one. Changes to her sections and budget are often facts, so only outgrowing the book or changing a sent page blocks those.
- A blocked choice names what's in its way, and offers fixes. She may choose it anyway, unless the book couldn't be made or it would change what has been sent.
- Each fix says which problems it would leave, needs all of its changes, and doesn't undo her move by moving the neighbor. A moved or new section ends up where she was told, and the check turns away no good fix.
- There are at most five fixes, and the harmless ones and the rest are each listed gentlest first. Up to three of those for a blocked choice just change another section's length, each by as little as will do. With no fix to offer, the dialog says so, and has no heading for fixes.

The search is greedy, so there may be a gentler fix than those it offers. Once something is sent there may be no fix at all, and the search can miss one that exists, even a single change. For example, it misses that a late section could be cut back to its pages that have already gone.

### Sending shipments

These are proved:

- Sending closes the earliest open shipment with just the signatures that she left ticked, and changes nothing else. The shipment keeps its deadline as its date, whatever the day that she records it. The final one can't go with a signature unticked or late, or with too many.
- Reopen takes back just the latest sending. No edit or fix sends or reopens a shipment.
- No edit, fix, file or return to the pin changes a sent signature, its date or its cost. Each page stays the same page of the same section in the same ink, and a blank one stays blank and in the book. The signatures that block an edit are just those that it would change.
- Paper and copies are fixed once any signature is sent, and the page count, binding and delivery week once the final shipment is. Until then a change moves only the open deadlines, which must all fall after the last sent shipment's date.
- A sent page is never late, though its section's unsent pages can be.

These are only tested:

- Any shipment but the final one can go even if the plan isn't ready, with any of its signatures or none.
- Everything else stays free, including names, photograph dates and the budget. A shipment that went empty leaves paper and copies free.
- Only Reopen, Undo, Redo and Start over take a sending back.
- Reopen is refused if the shipment, counted back from delivery again, wouldn't fall after the one ahead of it. Schedule tells her to choose a later week or a quicker binding first.

### What a plan may hold

It's proved that the plan, its history and the pin only ever hold a book that the page could have made, and that's checked whenever a saved one or a file is read. A change that she accepts is made exactly when it leaves such a book and doesn't clash with what's sent. In such a book:

- The sections fit the pages, and the binding suits the spine and the number of copies.
- There are at most 30 sections, and no two have the same id.
- No name is blank or longer than 40 characters. Spaces of any kind count as blank, and the characters are Unicode's.
- The shipments are in date order. None is earlier than any choices could make it due, which is Jan 11, Feb 8, Mar 8 and Mar 29, 2027, from the first to the final.

It's only tested that other records of shipments that she couldn't have sent are refused, and that the form takes just those names. Chromium's form counts most emoji as two characters.

### Names

These are only tested:

- The form drops extra spaces from a name. A name that was edited by hand is taken as it is, if a book may hold it.
- Sections may share a name, and capitals don't tell names apart. The verdict, the line under each plan in Compare, and every dialog number such namesakes in the order of their plan's list, as in "Divider (2 of 3)". The list of sections and Compare's strips don't number them.
- Within one dialog a name always means the same section, even in a fix's preview, and no two sections share it. The numbers follow her list as it is now, and a section that her edit adds or renames comes after the others, unless only its capitals change.
- A name that she types as "Divider (2 of 3)" gets "(1 of 1)" after it, if another section would read that way.

### Undo, storage and other tabs

The plan, its history and the pin are kept in the browser, and shared by its tabs. These are proved:

- One Undo reverses an accepted fix, a sending, a reopening or the opening of a file. One Undo and one Redo of a fix work even if the history is saved and read back in between.
- The saved history has the last 100 steps to undo, and every step to redo.
- Whatever a saved history says, it can't change her plan.
- A tab checks for other tabs' changes before it saves a plan.

These are only tested:

- Undo and Redo outlast closing the page, and Start over and Go back to it are steps too. Undo in any tab takes back the latest change, whichever tab made it. A tab remembers up to 1,000 steps until it's reloaded or follows another tab.
- Nothing changes the plan without saving it. Plans, pins and histories that older versions saved still open.
- A saved plan that the page couldn't have made gives way to the example, or to the plan that's already open, and such a pin is left out of Compare. The page says so in both cases.
- A saved history is dropped if it can't be read, holds a book that the page couldn't have made, or belongs to another plan. With no history the plan opens with nothing to undo, though a tab that's already open keeps its own.
- When storage is full, the saved history gives way to the plan and the pin, with no notice. Undo then works only in the tab that made the change, until it's reloaded.
- Another tab's change closes the fixes and the list of signatures to send. It closes a form only if it changed that form's section.
- A tab that slept through a change catches up when she next changes the plan, or saves or opens a file. It tells her so in place of doing what she asked.

A browser's crash may lose her last minute of work. Clearing the browser's data resets open tabs too, so a file is her only backup.

### The pin and Compare

These are proved:

- Compare has one row for each figure, sent shipment or section that differs, and no other, so it has none exactly when the plans are the same. A section differs if it's in just one plan, or has another name, size, ink, date or first page.
- With nothing sent, Go back to it restores the pinned plan whole, with its own shipments. Otherwise it keeps today's shipments, and is refused if the pinned plan would clash with them.

These are only tested:

- The pin is outside the history, and one that she displaces is on offer for ten seconds.
- A new section never passes for an old one that was renamed.

### Files

These are proved:

- A saved file opens as exactly the same plan wherever nothing is sent, as in a fresh browser.
- A file is refused if it isn't a plan, or holds a book that the page couldn't have made. It's also refused unless it has today's sent shipments, with the same dates and signatures, and keeps all that they fix. It may have sent more.
- A file that's refused, or that holds the current plan, changes neither the plan nor its history. No file changes the pin.

These are only tested:

- **Save to a file** downloads the current plan, ready or not, as heron-2027-plan.json. That has its shipments, but not the pin or the history, and saving changes nothing.
- **Open a file…** asks no further question. The page names the file, and says that it opened, that it's the same as the current plan, or why it was refused, as one that can't be read is. To open one from before a sending, she reopens the shipment or starts over first.
- A later file of the same plan opens once something is sent. A file's unknown fields are ignored, and she can pick the same file twice in a row.

Canceling the chooser does nothing. Opening a file closes any dialog that she began while it was being read.

### Typing and pressing

These are only tested:

- Ctrl+Z undoes and Ctrl+Shift+Z redoes, with ⌘ on a Mac. While she's typing, they undo and redo her text.
- A budget is typed without cents, and with or without a dollar sign.
- A press that confirms a typed budget or number of copies also does its own job, once, on the plan with that entry in it. If the entry is blocked, only its dialog opens, and if the entry takes the button away, there's no job left to do.
- A section's −, + and color buttons stay under her finger or pointer after a press that goes through, at any width. The page scrolls to follow them. If it can't scroll far enough, it gets blank room until the plan next changes.
- The file buttons work by keyboard. Below a laptop's width they have a row of their own, which scrolls away while Undo and Redo stay.

## Changing the code

The code is in site/src. The folder rules/ has no state or views, and holds most of the claims. In it, fixes.stet is the place to start on how fixes are found, and guarantees.stet and undo_guarantees.stet say what she can count on. The plan is held in desk.stet, the pin in pin.stet, and the open dialogs in dialogs.stet. The folder views/ draws them, and its files that end in `words` only make text.

**To add a control,** build it from a view in views/controls.stet. The claims at the top of app.stet make the compiler refuse any other handler, task or timer that could change the plan, the pin or their storage, and package.stet stops code from clicking for her. They can't tell a click from another event inside controls.stet. Nor would they see new code in desk.stet, its part other_tabs.stet, or rules/editor.stet that assigned the plan directly, which is caught only if a test runs it. So read a change to those four files, or to pin.stet or history.stet, with this rule in mind.

The page uses Stet's starter look, data_table, sortable, icons, dialog, toasts, tabs, tooltips, shortcuts and the file button from uploads. It leaves out undo, whose history can't be listed or saved; panes, because the columns have to restack on small screens; zoomable, because the map reflows to fit; diff_view, which compares text and not plans; the rest of uploads, because no file is sent anywhere; and menus, because every option shows its price or its lock without being opened, and two file buttons need none. The map and the timeline are drawings, so they aren't data tables.
