# Time Off Requests

A web page for a team lead who has a pile of overlapping leave requests. It shows whom each approval would shut out, and offers the longest part of a request that staffing allows, and suggests stand-ins for the days that block it. It has no server, and saves the plan in the browser. It's written in Stet, whose pages are experimental, and has been tried only in Chromium.

    stet run --watch    # serves it, and prints its address
    stet test
    stet prove
    stet release        # writes the site to site/dist

## Using it

It opens on an example. Try that, or press **Start with my own team**.

1. Under **Team**, enter working days, skills and balances. Under **Cover**, enter the minimum for each weekday, and any closed days. Extra days are booked and cancelled there too.
2. Add the requests, and judge them in the **Queue**. A card shows the thinnest day, the balance and who would be shut out. To shorten a request, take the offer or click a first and a last day. To free a day that cover blocks, press a stand-in's name. `A` approves, `D` declines, and `J` and `K` move along.
3. Under **Requests**, withdraw approved leave or change its dates, find a stand-in for a shortened request, or reopen, correct or delete a request.
4. Copy the drafts from **Replies**, and copy, download or print the list in **Absences**.

Undo goes back 200 changes, and forgets them at a reload or when another tab changes the plan. The **⋯** menu downloads and opens backups. Starting over asks first, unless the plan is just the untouched example. A form saves only the fields that were changed in it, so it keeps another tab's changes to the rest.

Under Skills, Enter adds what was typed, in the team's spelling if only the capitals differ. Another skill is taken only if it's clicked or picked with the arrow keys. Enter in an empty field adds none.

## Extra days and stand-ins

- **An extra day** books one person for one date outside their pattern. They count as in, for the whole team and each of their skills, and no balance changes. Someone with no working days is a **temp**.
- **Nobody is ever booked** on a closed day, a day of their pattern, or a date within their approved leave. Such a booking is refused with the reason, and so is a second one for the same date. Closing the date, adding its weekday to their pattern or removing the person drops a booking. Booking and cancelling are each one Undo, and change no request or refusal.
- **Someone is suggested** for a day that cover blocks exactly when they can be booked, and that alone would free the day. Regular staff come first, then temps, and then those who "May be away": they have a pending request over the date, or aren't yet back by the absence list. Within a group, those with the fewest extra days come first, and then whoever was added first.
- **Leave over one's own extra day** fits only if cover can spare the person, so an approval still never takes a day below its cover. Approving it cancels the booking, and says so beforehand. The date costs no leave, and doesn't count toward a length or toward the half that decides a refusal. A withdrawal neither restores nor cancels a booking.
- **A booking is "Needed"** if, without it, a cover that the person is part of would be short. Cancelling one asks first, and names those on leave from such a cover. Their leave stays, and the page warns of the day.
- **Anyone with an extra day gets a reply** that thanks them, and a temp's reply gives no balance. The wall charts mark extra days, and Absences lists them apart, except in the CSV. An extra day can be the day that someone's back on.

## Changing the dates of approved leave

- **Saving makes the new dates both what was asked for and what's approved,** without going through the queue, so a shortened request becomes "Approved". The balance, the reply and the absence list follow the new dates. Saving the dates that the form opened with changes nothing.
- **A change never adds or removes a refusal,** however few days are left, and it keeps the note.
- **A change is made whole, as one Undo, or not at all.** If it can't be saved, the form stays open and says why.
- **The form first shows** the balance before and after, and the waiting requests that would be shut out or lose more.

The owner has confirmed how a change meets the brief's rules for approvals and withdrawals.

- **The days that a change adds are an approval.** It's refused if it would take a day below its cover, or overdraw the balance once the old days are given back. It cancels the person's extra days within the new dates, and says so beforehand.
- **The dates that it gives up are a withdrawal.** Every declined request that then fits in full comes back, and the form names them beforehand. A change that only lengthens leave brings none back. No booking is restored, and a stand-in for the old dates stays booked.
- **What was promised stays.** A day that's already short can be kept, and leave on an overdrawn balance can be moved or cut, so long as neither gets worse.

The form's reasons are those of the rules. If the browser's storage is full, the change is made in that tab and the page says that it couldn't be saved, as with any other.

## Replies

A reply never refuses a day that it approves. Where a request shares a date with the person's approved leave, its sentence depends on whether that leave covers every day of it that they'd work, extra days included. No request, refusal or balance changes.

- **If it does,** a declined, waiting or withdrawn request is left out, and a shortened one reads like a full approval of its approved dates.
- **Otherwise,** the sentence for a declined, waiting or withdrawn request ends ", apart from the days approved here.", and any reasons follow it. A shortened one says which dates are approved, as usual.

## Open forms and questions

Every form, question and button acts only on the person, request or booking that it shows. If that's gone, or the page can't tell, it changes nothing and says so. That also holds in a tab that has missed another's change.

- **A form stays with its record through edits,** so two tabs can change different fields of one. If its record goes, it stays open with what was typed, and works again if Undo brings the record back.
- **A decision is about a request as it was shown.** Approving, declining, withdrawing, reopening or deleting does nothing if the request has changed since.
- **After a different plan is opened, the page can't tell,** even if it's a backup with the same people. Nor can it after a tab with an earlier version of the page has saved, except for a record that has kept its name and dates from such a version.

## Where the brief is silent

The owner has settled these rules.

- **Who is shut out.** An approval shuts out a pending request that fits in full now and wouldn't afterward. It also shuts out one that fits only in part, if it would cost it days and leave none to offer. If some would be left, that request is listed apart, as one that would lose more. Days that the same approval gives to that person aren't lost.
- **What counts as a refusal.** A decline does, and so does approving fewer than half of a request's working days, whatever the reason. Only days that weren't leave already are counted, and exactly half isn't a refusal. A request that's cut like that is still approved, so a withdrawal doesn't bring it back. A refusal stays if its request is reopened, approved in full or withdrawn. Cuts that were made before this rule have none.
- **Deleting a request keeps its refusal,** and the order of the queue. The date goes into "Last refused" in the person's form, unless a later one is there, and can be changed or cleared there.
- **Every declined request that fits in full comes back at any withdrawal,** even if it fitted all along. It returns to the queue without being approved.
- **A later change to the team is accepted.** A higher minimum, a new pattern or a departure can leave a day short or a balance overdrawn. The page keeps the leave that was promised, and shows a warning until that's put right. The warning of a short day names and counts only today and later days, and with none there's no warning. A new pattern also recounts leave that has already been taken.
- **One person counts toward each skill that they have,** on the same day. So a vet who also does the front desk can be left alone on a day that needs one of each.
- **A saved plan that can't be read stays within reach.** Its warning offers the exact text as a download, and stays through changes and reloads until it's dismissed.

The rest were decided like this.

- Leave is in whole days, patterns repeat weekly, and a request is at most 366 days long. There's one balance for each person, with no leave year.
- A request that would overdraw a balance doesn't fit. A closed day needs no cover and costs no leave.
- A part is one unbroken run of dates, and its length is the working days in it that aren't leave already. Of equal parts, the earliest is offered. The card won't approve a part that has no working days.
- Requests that tie in the queue stay in the order in which they were entered.
- A date that's typed into "Last refused" counts as the earliest refusal of that day. Clearing it doesn't clear a refusal whose request is still there.
- If a plan is damaged again before the warning is dismissed, "Download it" saves a file for each text. "Dismiss" moves the text to a key that begins with "dismissed.", which only the browser's developer tools can reach. The warning isn't printed.
- A reply gives the reasons that hold now, which may not be those that held when it was decided.
- A stand-in list covers all that was asked, whichever days are picked, and a pick stays when someone's booked. It scrolls if it's long, and the card's heading counts its days. A day with more than five names shows four, and a button for the rest.
- Those who may be away are one group, temps or not. "Fewest extra days" counts all of a person's bookings, past ones too.
- Someone is "on leave from a cover" only on a day of their pattern. So if a needed booking is cancelled and nobody is, nobody's named and there's no warning, as with any minimum that's set too high.
- A request that fits in full is shut out if an approval would make its person needed on an extra day within it. If it would lose no working day, it's listed as "Needed on an extra day".
- Opening a closed day again, or taking a weekday back out of a pattern, doesn't restore a booking. Undo does.
- A printout has every absence and every extra day, however many there are, whether it's begun by the Print button or by the browser. It has the weeks of the wall chart that are showing.

## What's proved

Each rule names the files in site/src that have its claims. Leave *fits* if both cover and the balance allow it. A *cover* is the minimum for the whole team, or for one skill.

### Cover and balances

| Rule | In |
|-|-|
| An approval never takes a day below its cover, even when it cancels a booking. A day that's already short gets no worse. | decisions.stet |
| Someone counts toward a cover exactly if they work that weekday or are booked for that date, have any skill that it needs, and have no leave. A closed day has nobody in, and needs nobody. | rota.stet |
| Leave fits unless it needs more days than the person has left, or would leave too few colleagues in a cover that they're part of. | rota.stet |
| Only the days of leave that someone would have worked come off their balance, each once, even where approvals overlap. None is a closed day. | person.stet |
| An approval lowers the balance by exactly the working days that it adds, and never overdraws it. | decisions.stet |
| The warning calls a day short exactly if it's today or later, and someone's on leave from a cover that's below its minimum. That it's given the right date for today is only tested. | margin.stet |

### The card

| Rule | In |
|-|-|
| The part that's offered fits, and begins and ends on a working day. No part that fits would give more working days off. | offer.stet |
| A reason is given against leave exactly if it doesn't fit. The balance is blamed only if it's too small, and cover only if the day that's named would be short. | margin.stet |
| The thinnest day has the fewest people to spare, of the days and covers that are compared. That these include every cover that the person is part of is only tested. | margin.stet |
| A pending request is called shut out in just two cases. It fits in full now and wouldn't afterward, or it would lose days and have none left on offer. Days that the approval gives to the same person aren't lost. | impact.stet |
| If an approval leaves nothing to offer a colleague's pending request that had something, that request is called shut out. | impact.stet |
| "Shuts out" in the queue is the number of requests that the best offer would shut out. | impact.stet |

### Decisions and the queue

| Rule | In |
|-|-|
| The rules accept any part of a pending request that fits. The leave that's counted is exactly what was approved, and lies within what was asked. | decisions.stet, plan.stet |
| Withdrawing approved leave returns every declined request that then fits in full to the queue, and changes no other request. | decisions.stet |
| A decline records a refusal. An approval does so exactly if it gives fewer than half of the working days that were asked for, not counting those that were leave already. A new refusal is dated today, after that day's others. | decisions.stet |
| A refusal stays when its request is reopened, brought back, corrected, approved or withdrawn, unless a new one replaces it. | decisions.stet, plan.stet |
| The queue has each pending request once, and no other. People whose latest refusal is most recent come first, and ties stay in the order in which they were entered. | queue.stet, plan.stet |
| Deleting a request never changes when anyone was last refused, or the order of the rest of the queue. Its refusal's date goes into the person's "Last refused", unless a later one is there. | plan.stet, queue.stet |
| Adding, declining, reopening, correcting or deleting a request changes no other request, and nobody's leave. Approved leave can't be declined, deleted, or corrected as a pending request is. | decisions.stet, plan.stet |
| Changing a person's details, a minimum or a closed day changes no request and no approved dates. It drops just the bookings that it rules out. Removing a person removes just them, their extra days and their requests. | plan.stet |

### Changing the dates of approved leave

| Rule | In |
|-|-|
| A change is accepted exactly if the leave is approved, cover can spare the person on each added day, and the balance isn't overdrawn afterward, or no more than it was. One that's refused changes nothing. | date_changes.stet, rota.stet |
| A reason is given against the new dates exactly if they don't fit. That it's the right reason is only tested. | margin.stet |
| The new dates become what was asked for and what's approved. Balances and the absence list count them in place of the old. The note stays, and nobody gains or loses a refusal. | date_changes.stet, person.stet |
| A change takes no day below its cover, and makes no short day worse. It cancels just that person's bookings within the new dates. | date_changes.stet |
| A change that gives up a date returns every declined request that then fits in full to the queue. No other request changes. | date_changes.stet |
| The form tries the change on a copy of the plan, and names each colleague's request that's shut out or loses more there. That the copy matches what's then saved is only tested, and so is what it says of the person's own requests. | impact.stet |

### Extra days and stand-ins

| Rule | In |
|-|-|
| Nobody is ever booked on a closed day, a day of their pattern or a date within their approved leave, or twice for one date. Any other booking is accepted. | plan.stet, bookings.stet |
| A booking adds one to the whole team and to each of the person's skills that day, and cancelling takes it away. Neither changes a request, a refusal, any leave or a balance. | bookings.stet |
| An approval cancels just that person's bookings within the leave. A withdrawal cancels none, and restores none. | decisions.stet |
| The stand-in list has just the days that cover blocks, in order. Someone is suggested for one exactly when they can be booked, and that alone would free it. | stand_ins.stet |
| Stand-ins are ordered by group, then by fewest extra days, and then by who was added first. Whether someone is grouped as regular, a temp or "May be away" is only tested. | stand_ins.stet |
| The list of extra days has every booking and nothing else, by date. One is "Needed" exactly if cancelling it would leave short a cover that the person is part of. Cancelling names just the people on leave from such a cover. | extra_days.stet |

### The absence list, replies and Team

| Rule | In |
|-|-|
| Every working day that's missed is in just one line of the absence list. Each line has the right name, first and last days, count of days and day back. No line spans a day at work, even an extra day. The lines are in order of their first days. | absences.stet |
| Everyone with a decided request or an extra day gets one reply, and nobody else does. | replies.stet |
| A declined, waiting or withdrawn request that shares a date with the person's approved leave gets no sentence if that leave covers every day of it that they'd work. Otherwise its sentence says "apart from the days approved here". Every other request gets a sentence. That the reply is put together from those sentences is only tested. | replies.stet |
| The days taken and left are right for each row of Team, and are worked out correctly for each reply but a temp's. The rest of what a reply says is only tested, including its dates and what it calls approved or declined. | replies.stet, team_screen.stet |

### Open forms and questions

| Rule | In |
|-|-|
| The page tells records apart by a mark. When a change's marks are worked out, each person and request that stays keeps its own, and any other gets the new one. What a form showed isn't found once it's gone, or its number has another mark. That it's found otherwise, that every change draws a new mark, and that every control checks, are only tested. | marks.stet |

### Where the proofs stop

- **They start from the saved plan.** That a form saves what was typed, for the right person, is only tested. So is all that's drawn, and how it's worded. REVIEWS.md lists bugs that were found in both.
- **They don't promise that no day is ever short.** A later change to the team, a minimum, a closed day or a booking can leave a day short or a balance overdrawn.
- **Some of what's shown before a decision is only tested:** which requests an approval would leave with a smaller part, figures such as "At most 2 of 5 days", and which declined requests would come back.
- **A few definitions are shared by the claims and the code,** so a mistake in one could pass the proofs. They are a date's weekday, whether someone would work on a day, who is a temp, where a date in "Last refused" ranks, and the thinnest day's two figures. Those are tested, by examples and against a separate slow model (model.tests).
- **A claim says nothing about a call that panics,** which means that it stops with an error. Only three are proved never to: whether leave fits, which part is offered, and which days come off a balance.

## What's checked at run time

A saved plan or a backup is checked as it's read, and refused if its leave and its requests disagree, it has a booking that would have been refused, or a number is out of range. A backup is also refused if a request or an extra day is outside the forms' years of 2000 to 2999, if it has two minimums for one cover, or if its numbering could overflow. Adding a request checks that its person exists. Any lookup or sum that isn't proved safe has a guard, which panics.

## What's only tested

- **Against the model:** that the earliest of equal parts is offered, a request's length in working days, the forecast of what a withdrawal brings back, when a change of dates fits and whom it costs days, who would lose more, which stand-ins are temps or may be away, the sentence that a reply has for each request, and that both ways of approving name just those who would lose days.
- **On the page:** everything that it draws, and that its controls pass the right things to the rules. That includes the wall chart, the warning of an overdrawn balance, the sentences of a reply, the reason that's given for refusing a booking, the notice that an approval or a change of dates cancels one, that saving unchanged dates changes nothing, the absence list's text, CSV and printout, the forms, the ways of entering a skill, Undo, saving, backups, the warning of an unreadable plan and use in two tabs. closed_days.tests reads back each figure that a closed day changes.

The largest plan that's tested has 50 people and 200 requests. A decision takes about a second at that size, and a fifth of a second with 25 people and 60 requests. A booking takes about 1.3 seconds with 200 extra days as well, and a year's request on the card. Changing leave to a whole year is tested at that size too. Absences draws every line, so that none can be left off a printout. It opens in 0.4 seconds with 200 absences and 200 extra days, and in 3.5 with 10,000 lines. The test of a browser's crash only imitates one.

## The code

The files in the tables, with days, request and chart, have no vars or views, apart from team_screen.stet. The longer lemmas are in site/src/proofs. desk.stet saves the plan, and any change to a person, a request or a booking goes through its `change_shown`. review.stet has the state of the card, and app.stet draws the screens.

The page uses Stet's look, data_table, tabs, dialog, toasts, menus, tooltips, shortcuts, MultiSelect, uploads, avatar, icons and undo. It leaves two parts in places where they might have fitted. The wall chart isn't a data_table, since its bars run across the columns. Nor is the list of stand-ins, whose rows would become tall cards on a phone. The person who's asking, or being booked, is chosen in a plain select and not a combobox, since a team's list is short.
