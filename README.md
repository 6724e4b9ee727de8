# Yearbook Signature Planner

A printer takes a yearbook in sixteen-page *signatures*, and wants some of them before prom has happened. This page helps the teacher in charge find a book that meets the deadlines and the budget. The school, the printer and the prices are invented.

It's written in Stet and runs in the browser, with no server. Stet's pages are experimental, and this one has been tried only in Chromium.

    stet run --watch    # serves the page, and prints its address
    stet test           # runs the tests, some of which need Chromium
    stet prove          # proves the claims

## Using it

It opens on a plan that isn't ready. Press **Make it ready…** to see ways to fix that, or work it out yourself.

- **The book** has the pages, paper, binding, copies, delivery week and budget. Each option shows what it would cost. Press a locked one to see the decisions that block it and the changes that would free it.
- **Sections** are dragged into order, sized, and switched between color and black & white. Press one, in the list or on the map, to set the date of its photographs.
- **Spreads** maps every page, with each signature's deadline, ink and cost. **Schedule** shows what to promise for each shipment, **Bill** itemizes the cost, and **Terms** has the printer's rules.
- **Pin this plan**, try something else, and see the two under **Compare**.
- Ctrl+Z undoes and Ctrl+Shift+Z redoes, with ⌘ on a Mac.

The plan and the pin are kept in the browser and shared by its tabs. The undo history lasts until a reload, or until another tab changes the plan.

## The rules, and what checks them

The rules are in site/src/rules, which has no state or views. desk.stet and pin.stet hold the state, and site/src/views draws it. The proofs are about calls that return: they don't rule out a panic.

| Rule | Proved | Only tested |
|-|-|-|
| Every page belongs to exactly one signature. | The signatures hold pages 1 to the last, sixteen each. The plan being edited never has more pages than its book, and each page of each section is in its place. | That the map draws them. |
| One late page holds back its signature, and one color page colors it. | Both. A signature that isn't late gets the earliest shipment that all its pages can meet, and no promises that she could keep would put fewer in the final one. | Counting the deadlines back from delivery. |
| A plan is ready only when every page can meet its deadline and the cost fits the budget. | It's ready exactly when it can be bound, no section is late, the final shipment has room and the bill's lines fit the budget. A ready plan promises no page before its photographs exist. The bill equals the signatures' costs plus cover, binding and freight. | The prices, and the figures on the screen. |
| Her choices never change without her approval. | A change touches only the decision that it names. A fix is applied whole or not at all, and never to a plan other than the one it was offered for. | That only her own actions apply changes, that a change sets the value it names, and that a fix's words match it. |
| One undo reverses an accepted fix entirely. | Accepting a fix and undoing once gives back the same plan. | The buttons, the keys, redo and saving. |
| Unavailable choices name their blockers and offer changes that would free them. | Every fix is checked, on every search, before it's offered, so each clears what it was asked to. | Which choices are locked, that the search finds a fix, that a fix keeps her choice and needs all its changes, and which decisions are named. |

The search is greedy, so there may be a gentler fix than those it offers.

## Where the brief was silent

- The planner picks each signature's shipment, and she steers that by the sections' order, sizes and dates. Today's date plays no part.
- An option is locked if it would cause a new problem, and has a warning if it would deepen an old one. She may choose a locked one anyway, unless the book couldn't be made at all.
- Changes to her sections and budget are taken at once, since they're often facts. Only outgrowing the book blocks one. Every fix says which problems it would leave.
- A fix never changes a photograph's date, and never moves the first or the last section.
- Pages that no section uses are printed blank for autographs, and don't stop a plan from being ready.
- A late signature counts toward the final shipment. A book has at most 30 sections.

## Stet's parts

The page uses the starter's look, data_table, sortable, undo, icons, dialog, toasts, tabs, tooltips and shortcuts. It leaves out panes, because the columns have to restack on small screens; zoomable, because the map reflows to fit; diff_view, which compares text and not plans; and menus, because every option shows its price or its lock without being opened. The map and the timeline are drawings, so they aren't data tables.
