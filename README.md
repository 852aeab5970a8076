# Time Off Requests

A web page for a team lead who has a pile of overlapping leave requests. It shows whom each approval would shut out, and offers the longest part of a request that staffing allows. It has no server, and saves the plan in the browser. It's written in Stet, whose pages are experimental, and has been tried only in Chromium.

    stet run --watch    # serves it, and prints its address
    stet test
    stet prove
    stet release        # writes the site to site/dist

## Using it

It opens on an example. Try that, or press **Start with my own team**.

1. Under **Team**, enter working days, skills and balances. Under **Cover**, enter the minimum for each weekday, and any closed days.
2. Add the requests, and judge them in the **Queue**. A card shows the thinnest day, the balance and who would be shut out. To shorten a request, take the offer or click a first and a last day. `A` approves, `D` declines, and `J` and `K` move along.
3. Under **Requests**, withdraw approved leave, or reopen, correct or delete a request.
4. Copy the drafts from **Replies**, and copy, download or print the list in **Absences**.

Undo goes back 200 changes, and forgets them at a reload or when another tab changes the plan. The **⋯** menu downloads and opens backups.

## Where the brief is silent

These two are open questions for the owner.

- **Should every declined request that fits come back?** Here it does, at any withdrawal, even if it was declined for some reason other than cover. It has to fit in full, and it returns to the queue without being approved.
- **What if the team changes after an approval?** A higher minimum, a new pattern or a departure can leave a day short or a balance overdrawn. The page accepts the change, keeps the leave that was promised, and shows a warning until that's put right.

The rest were decided like this.

- Someone with several skills counts toward each of them at once.
- Leave is in whole days, patterns repeat weekly, and a request is at most 366 days long. There's one balance for each person, with no leave year.
- A request that would overdraw a balance doesn't fit. A closed day needs no cover and costs no leave.
- A part is one unbroken run of dates, and its length is its working days. Of equal parts, the earliest is offered. The card won't approve a part that has no working days.
- A request is *shut out* if it fits in full now and wouldn't afterward. The card also lists those that already fit only in part, and would lose more.
- A decline counts as a refusal at once, and still does if the request is reopened. Shortening doesn't count. Requests that tie stay in the order in which they were entered.
- A reply gives the reasons that hold now, which may not be those that held when it was decided.

## What's proved

| Rule | In site/src |
|-|-|
| An approval never takes any day below its required cover, for the team or for a skill. A day that's already short gets no worse. | decisions.stet |
| The days that come off a balance are just the days of leave that the person would have worked, each once, even where approvals overlap. | person.stet |
| An approval lowers the balance by exactly the working days that it adds, and never overdraws it. | decisions.stet |
| Withdrawing approved leave returns every declined request that then fits to the queue, and changes no other request. | decisions.stet |
| The rules accept any part of a pending request that fits. The leave that's counted is exactly what was approved, and lies within what was asked. | decisions.stet, plan.stet |
| The part that's offered fits, and no part that fits has more working days. | offer.stet |
| No day has fewer people to spare than the one that's called thinnest, in any required cover that the person is part of. | margin.stet |
| The requests that are called shut out are just the pending ones that fit before and don't after. That "after" is the plan with this approval made is only tested. | impact.stet |
| The queue has every pending request and no other, in the order of each person's last refusal. No refusal on record is from a later day than that one. | queue.stet |

The claims share their basic definitions with the code: a date's weekday, who would work on a day, who counts toward a cover, how many are in and are required, and what fits. Those are tested, by examples and against a separate slow model (model.tests).

## What's only tested

Everything that the page draws, and that its controls pass the right things to the rules. That includes the wall chart, the requests that would lose more days, the warnings, the replies, the absence list, the forms, Undo, saving, backups and use in two tabs. The largest plan that's tested has 50 people and 200 requests. Printing isn't tested.

## The code

The files in the table, with days, rota, request, chart, replies and absences, have no vars or views. desk.stet saves the plan, review.stet has the state of the card, and app.stet draws the screens.

The page uses Stet's look, data_table, tabs, dialog, toasts, menus, tooltips, shortcuts, MultiSelect, uploads, avatar, icons and undo. It leaves two parts that might have fitted. The wall chart isn't a data_table, since its bars run across the columns. The person who's asking is chosen in a plain select and not a combobox, since a team's list is short.
