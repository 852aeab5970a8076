# Time Off Requests

This is a web page for a team lead who has a pile of overlapping leave requests. It shows whom each approval would shut out, offers the longest part of a request that staffing allows, and suggests stand-ins. Then it drafts the replies and the absence list. It has no server, and saves the plan in the browser.

The page is written in Stet, whose pages are experimental. Run these commands in this folder.

    stet run --watch    # serves the page, and prints its address
    stet test           # runs the tests
    stet prove          # proves the claims
    stet release        # writes the site to site/dist

## One request, from start to finish

The page opens on a veterinary practice that you can try. This example uses a smaller team, and works whatever today's date is.

1. Press **Start with my own team**, and **Replace** if you're asked.
2. Under **Team**, use **Add person** to add Ann, Bo and Cy. Enter just their names, so that each works Monday to Friday and has 20 days.
3. Under **Cover**, set the whole team's minimum to 2 on Thursday and on Friday.
4. Under **Queue**, press **Add request**. Add Ann from 5 to 9 July 2027, and then Bo from 8 to 13 July 2027. Press **Close**.
5. Ann's card says "All of it fits." Its thinnest day is Thu 8 Jul, with "2 in, 2 needed", and her balance would go "20 → 15". Under "Would shut out" is Bo's 8–13 Jul, with "At most 2 of 4 days".
6. Press **Approve in full**. Bo's card now says "The longest part that fits is 12–13 Jul (2 working days)." Press **Approve 12–13 Jul only**.
7. Under **Replies**, Ann's draft says "Your leave for 5–9 Jul 2027 is approved. Enjoy it!" Bo's says "I can't give you all of 8–13 Jul 2027, but 12–13 Jul is approved. We'd be short of people on Thu 8 Jul."
8. Under **Absences**, press **Copy** to get the list.

       Ann: 5 Jul 2027 to 9 Jul 2027 (5 days), back Mon 12 Jul
       Bo: 12 Jul 2027 to 13 Jul 2027 (2 days), back Wed 14 Jul

In the queue, `A` approves, `D` declines, and `J` and `K` move along. Under **Requests**, you can withdraw leave, change its dates, find a stand-in for a shortened request, or reopen, correct or delete a request.

## The rules

### The team and its cover

- Patterns repeat weekly, and someone with no working days is a **temp**.
- A **cover** is the minimum for the whole team, or for one skill. A person counts toward every skill that they have on the same day, so one person can be enough for two covers.
- Each person has one balance, with no leave year. Only days that they would have worked come off it, each once. A new pattern also recounts leave that's been taken.
- A closed day needs no cover and costs no leave.
- Under Skills, Enter adds what was typed, in the team's spelling if only the capitals differ, and adds nothing from an empty field. Another skill is taken only if it's clicked or picked with the arrow keys.
- A later change, such as a higher minimum, a new pattern or a departure, is accepted even if it leaves a day short or a balance overdrawn. Promised leave stays, and the page warns until that's put right.
- The warning of a short day names and counts only today and later days, and only those on which someone is on leave from the short cover on a day of their pattern. With no such day, there's no warning.

### Judging a request

- Leave is in whole days, and a request is at most 366 days long. It **fits** if it takes no day below its cover, makes no short day worse and doesn't overdraw the balance. Only leave that fits can be approved.
- If a request doesn't fit, the card offers its longest part that does, and the earliest of equal parts. A part is one unbroken run of dates, and its length is its working days that aren't leave already.
- You can choose another part by clicking its first and last day, but can't approve a part with no working days.
- An approval **shuts out** a waiting request that fits in full now and wouldn't afterward. It also shuts out one that fits only in part, if it would cost it days and leave none to offer. If some would be left, that request is listed apart, as one that would lose more. Days that the approval gives to the same person aren't lost.

### Refusals and the order of the queue

- People who were refused most recently come first. Requests that tie stay in the order in which they were entered.
- A decline is a **refusal**. So is approving a part that's less than half the length of the request, whatever the reason. Exactly half isn't one, and nor is a cut that an earlier version of the page saved without one.
- A refusal stays if its request is reopened, approved in full, withdrawn or deleted, so deleting keeps the order of the queue. A deleted request's date goes into the person's "Last refused", unless a later one is there.
- You can change or clear "Last refused". A typed date counts as the earliest refusal of its day. Clearing it doesn't clear a refusal whose request is still there.

### Withdrawing leave, or changing its dates

- At any withdrawal, every declined request that then fits in full returns to the queue, unapproved, even if it fitted all along. A shortened request is still approved, so it doesn't return.
- New dates become both what was asked for and what's approved, without going through the queue. A shortened request becomes "Approved", and the balance, the reply and the absence list follow. The note stays, and no refusal is added or removed, however few days are left.
- The days that a change adds are judged as an approval, once the old days are given back. A day that's already short can be kept, and leave on an overdrawn balance can be moved or cut, so long as neither gets worse.
- Giving up any date, even a weekend, counts as a withdrawal. A change that only lengthens leave brings nothing back.
- The form first shows the balance before and after, and the requests that would be shut out, lose more or come back.
- A change is made whole, as one Undo, or not at all. If the rules refuse it, the form stays open and says why. Saving the dates that the form opened with changes nothing.

### Extra days and stand-ins

- An **extra day** books one person for one date outside their pattern. They count as in for the whole team and each of their skills. Book one under Cover, or press a stand-in's name. Booking and cancelling are each one Undo, and change no balance, request or refusal.
- A booking is refused, with the reason, on a closed day, a day of the person's pattern, a date within their approved leave, or a date that they're booked for already.
- Closing the date, adding its weekday to the pattern or removing the person drops a booking. Only Undo restores one. Withdrawing or giving up dates neither restores nor cancels any, so a stand-in stays booked.
- Leave over one's own extra day fits only if cover can spare the person. Approving it, or changing leave to include it, cancels the booking and says so beforehand. The date costs no leave, and adds nothing to a length.
- So an approval shuts out a request that fits in full if it would make that person needed on an extra day within it. If the request would lose no working day, it's listed as "Needed on an extra day".
- A booking is "Needed" if, without it, a cover that the person is part of would be short. Cancelling such a booking asks first, and names anyone who's on leave from that cover on a day of their pattern. Their leave stays.
- A **stand-in** is suggested for a day that cover blocks exactly when they can be booked, and that alone would free the day.
- Regular staff come first, and then temps. Last come those of either kind who "May be away", because they have a waiting request over the date or aren't yet back by the absence list. Within a group, the fewest extra days come first, counting past ones, and then whoever was added first.
- The list covers all that was asked, whichever days are picked, and a pick stays when someone's booked. The list scrolls, and its heading counts its days. A day with more than five names shows four, and a button for the rest.

### Replies

- Everyone with a decided request or an extra day gets a reply. It thanks them for any extra days, and gives their balance unless they're a temp.
- A reply gives the reasons that hold now, which may not be those behind the decision.
- A reply never refuses a day that it approves. Where a request shares a date with the person's leave, the wording depends on whether that leave covers every day of it that they'd work, extra days included. No request, refusal or balance changes.
  - If it does, a declined, waiting or withdrawn request is left out, and a shortened one reads like a full approval of its approved dates.
  - If it doesn't, a declined, waiting or withdrawn request's sentence ends ", apart from the days approved here.", and any reasons follow. A shortened one says which dates are approved, as usual.

### The absence list

- The list can be copied, downloaded as CSV or printed. Extra days are listed apart, except in the CSV, and are marked on the wall charts. An extra day can be the day that someone's back on.
- A printout has every absence and extra day, and the weeks of the chart that are showing, whether the Print button or the browser begins it.

### Saving, Undo and backups

- Undo goes back 200 changes, and forgets them at a reload or when another tab changes the plan.
- The **⋯** menu downloads and opens backups. Starting over asks first, unless the plan is the untouched example.
- If the browser's storage is full, a change is still made in that tab, and the page says that it couldn't be saved.
- A saved plan or a backup is refused if its leave and its requests disagree, it has a booking that would have been refused, or a number is out of range. A backup is also refused if a request or an extra day is outside the years 2000 to 2999, it has two minimums for one cover, or its numbering could overflow.
- If the saved plan can't be read, a warning offers its exact text as a download, with a file for each time that it was damaged. The warning isn't printed, and stays through changes and reloads. "Dismiss" moves the text to a key that begins with "dismissed.", which only the browser's developer tools can reach.

### Open forms and other tabs

- Every form, question and button acts only on the person, request or booking that it shows, even in a tab that has missed a change. If that's gone, or the page can't tell, it changes nothing and says so.
- A form stays with its record through edits, and saves only the fields that were changed in it, so two tabs can change different fields. If its record goes, it stays open with what was typed, and works again if Undo brings the record back.
- Approving, declining, withdrawing, reopening or deleting does nothing if the request has changed since it was shown.
- The page can't tell after a different plan is opened, even a backup with the same people. Nor can it after an earlier version of the page has saved, except for a record that has kept its name and dates from such a version.

## Known limits

- A temp who would be needed on their extra day is labelled "No days possible", and not "Needed on an extra day".
- On upright A4, the wall chart's two-digit figures overlap when it shows nine weeks.
- Leave can be moved to a past year by mistake, and the message that follows gives no year. Nor does the warning of a short day.
- Closing a date doesn't say that it dropped a booking, so nothing prompts you to tell the stand-in.
- A request's first and last day count as one field, so saving one overwrites another tab's change to the other.
- A printed absence list names anyone who's overdrawn, and their reply gives a negative balance.
- A copied absence list doesn't say that it isn't final, though the screen and the printout do.
- A reply greets the first word of a name, as in "Hi Dr.,".
- Searching Requests for "Aug" misses 28 Jul – 10 Aug, and searching for "12–23 Jul" finds nothing.
- After you page the queue's wall chart, the next card keeps those weeks if it has the same first day, so its own bar can be out of sight.
- A pasted skill with a zero-width space in it makes a second cover that looks like the first.
- Dismissing a second unreadable plan can overwrite the text that was kept from the first.
- A large team has to wait. A decision takes a fifth of a second with 25 people and 60 requests, and about a second with 50 and 200, as does a booking. At that size it has taken 3 to 8 seconds with 100 closed days, 20 skills or requests crowded into three weeks. Absences opens in 0.4 seconds with 400 lines, and in 3.5 with 10,000.
- The page has been tried only in Chromium.

## What's proved, and what's only tested

A proved rule holds for every plan. Its claims are in the files named here, in site/src. The three rules of the brief, SPEC.md, are proved.

1. **An approval never takes a day below its cover,** even when it cancels a booking, and a day that's already short gets no worse (decisions.stet). Cover is counted from the patterns, skills, leave, extra days and closed days that were entered (rota.stet).
2. **Only days that a person would have worked come off their balance, each exactly once** (person.stet). An approval takes just the working days that it adds, and never overdraws the balance (decisions.stet).
3. **Withdrawing approved leave brings back every declined request that then fits in full,** and changes no other request (decisions.stet).

| Subject | What else is proved | What's only tested |
|-|-|-|
| Fitting (rota.stet, offer.stet, margin.stet) | Leave fits unless the balance or a cover rules it out. The offered part fits, begins and ends on a working day, and no part that fits is longer. A reason is given exactly if leave doesn't fit, and blames only a balance or a day that would be short. The thinnest day has the fewest to spare of those that are compared. | The earliest of equal parts is offered, a request's length is right, and every cover that the person is part of is compared. |
| Shutting out (impact.stet) | The requests that are called shut out are just those in the rule, and include any colleague's that had an offer and is left with none. "Shuts out" counts them for the best offer. | The card says who would lose more, and gives figures such as "At most 2 of 5 days". Both ways of approving name just those who lose days. |
| Decisions (decisions.stet, plan.stet) | Any part of a waiting request that fits is accepted. The leave that's counted is what was approved, and lies within what was asked. Adding, declining, reopening, correcting or deleting a request changes no other, and nobody's leave. Approved leave can't be declined, deleted or corrected. | The forecast of what a withdrawal brings back is right. |
| The queue (queue.stet, decisions.stet, plan.stet) | It has each waiting request once, in the order given above. A decline records a refusal, and an approval does exactly if it gives less than half. It's dated today, after that day's others, and stays with its request unless a new one replaces it. Deleting a request changes nobody's last refusal, or the order of the rest. | A typed date counts as the earliest of its day. |
| The team (plan.stet, margin.stet, team_screen.stet) | Changing a person, a minimum or a closed day changes no request or leave, and drops just the bookings that it rules out. Removing a person removes just them, their extra days and their requests. Team's days taken and left are right, and so are the days that are called short. | The warning is given today's date, and an overdrawn balance gets one too. |
| Changing dates (date_changes.stet, rota.stet, margin.stet, impact.stet) | A change is accepted exactly when the rules above allow it, and a refused one changes nothing. The new dates replace the old, with the effects given above on cover, the balance, refusals, bookings and other requests. A reason is given exactly if the dates don't fit. Each colleague's request that's shut out or loses more in a trial copy of the plan is named. | The reason is the right one, the copy matches what's saved, and what's said of the person's own requests is right. Saving unchanged dates changes nothing. |
| Extra days (bookings.stet, plan.stet, decisions.stet, extra_days.stet) | No plan has a forbidden booking, and any other is accepted. Booking and cancelling change that day's cover by one, and no request, refusal, leave or balance. An approval cancels just that person's bookings within it, and a withdrawal cancels and restores none. The list has just the bookings, by date. "Needed" and the names in the question about cancelling are right. | A refused booking gets the right reason, and the page says when leave would cancel one. |
| Stand-ins (stand_ins.stet) | The list has just the blocked days, in order, each with just the people who could free it. They're in the order given above. | Each person is put in the right group. |
| Replies (replies.stet) | Just the right people get a reply, one each, which ends with their real balance unless they're a temp. A request is left out just when the rule says so, and otherwise a declined, waiting or withdrawn one that shares a date with leave makes the exception. | The reply is put together from those sentences. Its other wording is right, including its dates and what it calls approved or declined. |
| Absences (absences.stet) | Each missed working day is in just one line, which has the right name, first and last days, count of days and day back. No line spans a day at work, and the lines are in order of their first days. | The copied text, the CSV and the printout are right. |
| Open forms (marks.stet) | When a change's marks are worked out, a record that stays keeps its own, and any other gets the new one. A record isn't found once it's gone, or its number has another mark. | It's found otherwise, every change draws a new mark, and every control checks. |

The proofs stop in these places.

- They start from the saved plan. All that the page draws and words is only tested, and so is that its controls pass the right things to the rules. So are Undo, saving, backups and use in two tabs. The test of a browser's crash only imitates one.
- The claims and the code share a few definitions, so a mistake in one could pass. They are a date's weekday, whether someone usually works on a day, who is a temp, where a typed refusal ranks, and the thinnest day's two figures. Those are tested by examples, and against a separate slow model.
- A claim says nothing about a call that panics, which means that it stops with an error. Only four are proved never to: whether leave fits, whether new dates for it fit, which part is offered, and which days come off a balance.
- Some things are checked as the page runs. They are a plan that's being read, that a new request's person exists, and any lookup or sum that isn't proved safe.

The largest queue that's tested has 50 people and 200 requests.

## A map of the code

All of it is in site/src, where each name below is a .stet file unless it says otherwise.

| Part | Where it is |
|-|-|
| The data | It's built up in `days`, `person`, `request`, `rota` and `plan`. Only `plan` and its parts `decisions`, `date_changes` and `bookings` can change a plan. |
| The answers | `offer`, `margin`, `impact`, `queue`, `stand_ins`, `extra_days`, `replies`, `absences` and `chart` work them out, with no vars or views. The longer lemmas are in the folder proofs. |
| The page's state | `desk` saves the plan and has Undo. A change to an existing record goes through `desk.change_shown`, which takes a `Handle` from `marks` and returns the rule's answer. `review` has the card's state, `unreadable` has any damaged plan, and `example` has the first visit's. |
| The screens | `app` draws the frame, with `notices` and `plan_menu`, and each tab has a file that ends in `_screen`. `card` draws the request that's being judged. |
| Forms and buttons | They're in `person_form`, `request_form`, `date_change_form`, `booking_section` and `request_buttons`. What several controls need is in `gone_alert`, `field_merge`, `booking_actions` and `clicks`. |
| Wording | `words` writes dates and names, and `forecast_words` says what a decision would do. |
| Tests | Most are beside their code. fixtures.tests has the people, dates and plans, page_steps.tests has the shared steps, model.tests has the slow model, and readme.tests follows the example above. |

The page uses Stet's look, data_table, tabs, dialog, toasts, menus, tooltips, shortcuts, MultiSelect, uploads, avatar, icons and undo. The wall chart isn't a data_table, since its bars run across the columns. Nor is the list of stand-ins, whose rows would become tall cards on a phone. A person is chosen in a plain select and not a combobox, since a team's list is short.
