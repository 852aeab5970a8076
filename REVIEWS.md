# Reviews

Bugs 1, 2, 3 and 5 have since been fixed, and the warning of a short day no longer covers the past. The owner has left the other points as they are, including bugs 4 and 6.

## 8 January 2027, at 7c5f5d1

Four bugs were found, all in the page around the proved rules.

### What was tried

All of it was done on the built page, in Chromium.

- **The proved rules,** against a model written for this review: 94 random sessions made about 2,300 decisions, changes of dates, withdrawals, bookings, closed days and new minimums, with Undo and reloads, some across New Year and 29 February. The queue, offers, shut-out lists, stand-ins, balances, absences and warnings always agreed.
- **The forms,** with real keys: half-typed and impossible dates, the years 27, 2000 and 2999, bad numbers, odd names, shortcuts inside dialogs, and double clicks. Also sorting, searching, the CSV and a phone's width.
- **Saved work:** two tabs, full storage, a damaged plan, and backups that were empty or cut short.
- **Size:** a decision took 0.5 s with 50 people and 200 requests, 1.9 s with twice as many, and 3.2 s when 20 of the 200 were a year long.

### Bugs, worst first

Bugs 2 to 4 use the team in TICKET.md's cases, and dates in 2027.

**1. Typing a skill and pressing Enter gives the person a different skill.**

- Input: in the example, go to Team, press "Add person" and enter Zoe. Type `Nurse` under Skills, press Enter, and save.
- Right: Zoe is a Nurse. The field says "Type one, and press Enter".
- Seen: Zoe is a **Vet**. `Front desk` and a new `Dental` also give Vet. Whatever is typed, she gets the first of the team's skills that she doesn't have. Only the chip shows it. Tab, a comma or going straight to Save keeps what was typed.
- So cover is counted wrongly. In an empty plan, add Ann with `Keys`, and Bo and Cy with `Till`, pressing Enter each time. All three get Keys. Set Keys to 1 on Monday, and Ann's 5 Jul is approved with "Keys: 2 in, 1 needed", though she's the only one who was entered with Keys.

**2. A reply refuses dates that the same reply approves.**

- Input: Ann has 5–9 Jul approved. She asks for 12–16 Jul, which is declined. Change the dates of her leave to 5–16 Jul, and open Replies.
- Right: the reply doesn't tell her that she can't have 12–16 Jul. Those days are approved and off her balance, and the ticket says that the reply follows the new dates.
- Seen: "Your leave for 5–16 Jul 2027 is approved. Enjoy it! I'm sorry, but I can't approve 12–16 Jul 2027."
- It needs no change of dates. Decline her 5–9 Jul, and approve a second request for the same dates: "I'm sorry, but I can't approve 5–9 Jul 2027. Your leave for 5–9 Jul 2027 is approved." A shortened request whose rest is given through another also still says "I can't give you all of 5–9 Jul 2027".

**3. A form or question that's left open can change someone else's record, and name the wrong person.**

- Input: add a request for Ann's 5–9 Jul in tab B. In tab A, edit it, and type 6 Jul as the last day. In B, press Undo, and add Bo's 2–13 Aug. In A, save.
- Right: Ann's request is gone, so the form says so, and Bo's is left alone.
- Seen: the form still shows Ann, and the page says "Saved Ann's 5–6 Jul." **Bo's** request is now for 5–6 Jul.
- Likewise, leave "Remove Ann?" open in A, load the example in B, and press Remove in A. The page says "Removed Ann.", and removes Priya Nair. Undo is offered both times, but the message gives no reason to use it.

**4. A temp who'd be needed on their extra day gets the wrong label.** This one is only wording.

- Input: Cy has 8 Jul approved, and Tess is booked for 8 Jul. Ann and Tess each ask for 8 Jul. Look at Ann's card.
- Right: Tess would lose no working day, so README.md has her listed as "Needed on an extra day".
- Seen: "No days possible".

### For the owner to decide

These were each seen, and may be deliberate.

- **With full storage, "Change dates" closes as if it had saved.** The page does warn that changes couldn't be saved, and a reload brings the old dates back. The ticket says that the form stays open if a change can't be saved.
- **Giving up only a weekend brings declined requests back.** Changing Ann's 5–11 Jul to 5–9 Jul frees no working day, but returns Bo's declined September request to the queue.
- **A reply can give a reason that wasn't the team lead's.** Ann has 5 days. Her 5–9 Jul fits but is declined, and her 19–23 Jul is then approved. Her reply says of the first, "It needs more days than you have left."
- **A change to the wrong year is easy to miss.** Moving leave to 5–9 Jul 2026, in the past, is accepted, and the page says only "Changed Ann's leave to 5–9 Jul."
- **A day can be left short with no warning, if nobody who usually works it is on leave.** Thursday needs 4, and Di and Tess are booked for 8 Jul. Approve Di's 5–14 Jul, and remove Tess. Only the wall chart shows that 3 are in.
- **Across tabs, the first and last day count as one field.** If one tab moves the first day of 5–9 Jul to 7 Jul, and a form that was open in another changes just the last day to 8 Jul, the leave becomes 5–8 Jul.
- **Dismissing a second unreadable plan can overwrite the text that was kept from the first.**
- **Smaller things.** The reply to a name that starts with "Dr." begins "Hi Dr.,". Searching Requests for "Aug" misses 28 Jul – 10 Aug, and searching for "12–23 Jul", as it's shown, finds nothing.

## 8 January 2027, a second look, at 3ad09e7

Two more bugs were found, both in printing. The code hasn't changed, so the four above still stand.

### What was tried

This review looked where the first didn't, on the built page in Chromium. It didn't repeat the check of the proved rules against a model, or try another browser.

- **Printing,** by the Print button and by the browser, in dark mode too, with up to 1,500 absences.
- **Saved work:** killing the browser just after a decision, Undo in a tab that was frozen or reached by Back, blocked storage, and full storage that has room again. Also plans and backups made by four earlier builds. No saved decision was lost.
- **Input:** the minimums under Cover, pasted skills, a held Enter, shortcuts under menus, a double tap, and a filtered or paged Requests table.
- **Screens:** paging the wall chart, scrolling to every row of long tables, what Copy copies, and four time zones and locales near midnight.
- **Size:** up to 20 skills, 100 closed days and 1,200 earlier approvals.

### Bugs, worst first

**5. The Print button leaves out nearly all of a long absence list.**

- Input: 25 people each have four separate weeks approved, which makes 100 absences. Open Absences, and press **Print**.
- Right: all 100 lines. README.md says, "A printout has the whole absence list, all the extra days".
- Seen: **7 lines,** then "[… +93]", and blank pages with only the headings, to page 6. That was in a window of 1300 × 900, where 82 absences printed whole and 85 didn't. With 50 people and 200 absences, one line was printed. So was one of 100 extra days.
- Printing from outside the page gives every line. The test "a printout has every line of a long list" doesn't press the button.
- To see it with no display, start Chromium with `--ozone-platform=headless --kiosk-printing` and "Save as PDF" as its printer. With `--headless`, the button prints nothing.

**6. On paper, the wall chart's two-digit figures can't be read.**

- Input: 20 people work Monday to Friday, and the whole team needs 6. Leave is approved over the nine weeks from 5 Jul 2027. Print Absences on A4, upright.
- Right: "People to spare" has a figure for each day, such as 13, 13, 13, 12 and 12 in the first week.
- Seen: each figure's second digit is half hidden by the next day's, and the week runs together, so 12 can hardly be told from 13.

### For the owner to decide

These were each seen, and may be deliberate.

- **Closing a date drops its bookings without a word.** Tess is booked for 8 Jul, and has a reply that thanks her. Close 8 Jul, and the page says only "Closed on 8 Jul 2027." Her reply is gone, so nothing prompts anyone to tell her. README.md gives the rule, but an approval that cancels a booking does say so.
- **The warning of a short day covers the past, and gives no year.** Ann took 6–10 Jul 2026. Remove Bo today, and every screen says that leave "leaves you short on Thu 9 Jul and Fri 10 Jul. Withdraw some under Requests". That reads as next summer, and withdrawing would refund days that she has taken.
- **The printed absence list names who is overdrawn.** "Approved leave is now more than the balance for Ann." is at the top of a sheet that may go on the wall. Her reply ends "and leaves -3."
- **A copied absence list doesn't say that it isn't final,** though the screen and the printout do while requests are waiting.
- **A large team can wait longer than README.md's "about a second".** With 50 people and 200 requests, a decision took 1.2 s with 3 skills, 3.2 s with 100 closed days as well, and about 4 s with 20 skills and no closed days. It took 8 s with 10 skills, when all the requests began within three weeks.
- **Smaller things.** After paging the queue's wall chart, the next card keeps those weeks if it has the same first day, so its own bar is out of sight. A pasted "Keys" with a zero-width space in it makes a second cover that looks just like the first.
