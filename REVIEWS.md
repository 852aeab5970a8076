# Reviews

## 8 January 2027, at 7c5f5d1

Four bugs were found, all in the page around the proved rules. None is fixed yet.

### What was tried

All of it was done on the built page, in Chromium.

- **The proved rules,** against a model written for this review: 94 random sessions made about 2,300 decisions, changes of dates, withdrawals, bookings, closed days and new minimums, with Undo and reloads, some across New Year and 29 February. The queue, offers, shut-out lists, stand-ins, balances, absences and warnings always agreed.
- **The forms,** with real keys: half-typed and impossible dates, the years 27, 2000 and 2999, bad numbers, odd names, shortcuts inside dialogs, and double clicks. Also sorting, searching, the CSV and a phone's width.
- **Saved work:** two tabs, full storage, a damaged plan, and backups that were empty or cut short.
- **Size:** a decision took 0.5 s with 50 people and 200 requests, 1.9 s with twice as many, and 3.2 s when 20 of the 200 were a year long.

### Bugs, worst first

Bugs 2 to 4 use the team in TICKET.md's cases, and dates in 2027.

**1. Typing a skill and pressing Enter gives the person a different skill.**

- Input: in the example, go to Team, press "Add person" and enter Zoe. Type `Nurse` under Skills, press Enter, and save.
- Right: Zoe is a Nurse. The field says "Type one, and press Enter".
- Seen: Zoe is a **Vet**. `Front desk` and a new `Dental` also give Vet. Whatever is typed, she gets the first of the team's skills that she doesn't have. Only the chip shows it. Tab, a comma or going straight to Save keeps what was typed.
- So cover is counted wrongly. In an empty plan, add Ann with `Keys`, and Bo and Cy with `Till`, pressing Enter each time. All three get Keys. Set Keys to 1 on Monday, and Ann's 5 Jul is approved with "Keys: 2 in, 1 needed", though she's the only one who was entered with Keys.

**2. A reply refuses dates that the same reply approves.**

- Input: Ann has 5–9 Jul approved. She asks for 12–16 Jul, which is declined. Change the dates of her leave to 5–16 Jul, and open Replies.
- Right: the reply doesn't tell her that she can't have 12–16 Jul. Those days are approved and off her balance, and the ticket says that the reply follows the new dates.
- Seen: "Your leave for 5–16 Jul 2027 is approved. Enjoy it! I'm sorry, but I can't approve 12–16 Jul 2027."
- It needs no change of dates. Decline her 5–9 Jul, and approve a second request for the same dates: "I'm sorry, but I can't approve 5–9 Jul 2027. Your leave for 5–9 Jul 2027 is approved." A shortened request whose rest is given through another also still says "I can't give you all of 5–9 Jul 2027".

**3. A form or question that's left open can change someone else's record, and name the wrong person.**

- Input: add a request for Ann's 5–9 Jul in tab B. In tab A, edit it, and type 6 Jul as the last day. In B, press Undo, and add Bo's 2–13 Aug. In A, save.
- Right: Ann's request is gone, so the form says so, and Bo's is left alone.
- Seen: the form still shows Ann, and the page says "Saved Ann's 5–6 Jul." **Bo's** request is now for 5–6 Jul.
- Likewise, leave "Remove Ann?" open in A, load the example in B, and press Remove in A. The page says "Removed Ann.", and removes Priya Nair. Undo is offered both times, but the message gives no reason to use it.

**4. A temp who'd be needed on their extra day gets the wrong label.** This one is only wording.

- Input: Cy has 8 Jul approved, and Tess is booked for 8 Jul. Ann and Tess each ask for 8 Jul. Look at Ann's card.
- Right: Tess would lose no working day, so README.md has her listed as "Needed on an extra day".
- Seen: "No days possible".

### For the owner to decide

These were each seen, and may be deliberate.

- **With full storage, "Change dates" closes as if it had saved.** The page does warn that changes couldn't be saved, and a reload brings the old dates back. The ticket says that the form stays open if a change can't be saved.
- **Giving up only a weekend brings declined requests back.** Changing Ann's 5–11 Jul to 5–9 Jul frees no working day, but returns Bo's declined September request to the queue.
- **A reply can give a reason that wasn't the team lead's.** Ann has 5 days. Her 5–9 Jul fits but is declined, and her 19–23 Jul is then approved. Her reply says of the first, "It needs more days than you have left."
- **A change to the wrong year is easy to miss.** Moving leave to 5–9 Jul 2026, in the past, is accepted, and the page says only "Changed Ann's leave to 5–9 Jul."
- **A day can be left short with no warning, if nobody who usually works it is on leave.** Thursday needs 4, and Di and Tess are booked for 8 Jul. Approve Di's 5–14 Jul, and remove Tess. Only the wall chart shows that 3 are in.
- **Across tabs, the first and last day count as one field.** If one tab moves the first day of 5–9 Jul to 7 Jul, and a form that was open in another changes just the last day to 8 Jul, the leave becomes 5–8 Jul.
- **Dismissing a second unreadable plan can overwrite the text that was kept from the first.**
- **Smaller things.** The reply to a name that starts with "Dr." begins "Hi Dr.,". Searching Requests for "Aug" misses 28 Jul – 10 Aug, and searching for "12–23 Jul", as it's shown, finds nothing.
