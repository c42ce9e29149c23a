# Reviews

## 2027-01-09, of commit 3a52ed0

One bug, which is small and rare, and three gaps for the owner to decide.

### Bug: the "Best plan found" is beaten by "Always hold", on the same report

- **Input:** evening 7117, with no ticks. Press Hold nine times, Go twice, and Hold twice.
- **Right answer:** a best plan of at most 15,036 minutes, and a verdict that other orders would have saved some. The page has itself found a plan that loses 15,036 and strands nobody, and it says that "The best plan strands fewest, and then loses least." README.md allows the search to miss a plan, but this one is on the screen.
- **What it did:** the verdict is "Even with hindsight, no better plan was found. Výborně!" Under it are "Your orders" 15,058 min, "Best plan found" 15,058 min and "Always hold" 15,036 min, each with 0 stranded. The best plan's column in "How late people were" is for the worse plan too, and has 11 people an hour late, where "Always hold" has none.

No other evening of the 9,999 does this.

### For the owner to decide

1. **Should a train that's ticked to be held always show its wait in the trace?** On evening 23, at the first question, tick Os 4805 → Os 7105 and then Os 7106 → Os 4807. The second tick keeps Os 4807 at Dubová until 18:42, a minute late, but changes nothing in "Down the line". That train's only row is "Meets Os 4807, which leaves Mlýnce", on time under both choices. The rule is met, since the train has a row, and the claim asks no more. This came up on 324 evenings, always with ticks, and always for one minute at Dubová.
2. **Should the best plan be the very best?** README.md says that the search could miss it, and it does on 22 of the 9,999 evenings, by 12 to 305 minutes. It never strands anyone. On evening 2833, Hold four times, Go twice, Hold, and Go four times loses 21,297 minutes, against a best plan of 21,602. On such an evening a dispatcher can be marked right for a worse order.
3. **Are the stranded where you want them in "How late people were"?** The ticket has four bands, and an average per passenger. The page adds a fifth line, and leaves the stranded out of the average and out of "60 min or more", from which compensation is owed. On evening 1, Go six times strands 5 people, and shows a better average than the best plan: 3.5 min against 3.6. The panel does say that they're left out. This follows SPEC.md, and looks right to me.

### What was tried, and found nothing else

- **All 9,999 evenings, through the rules alone.** Each was worked three ways, with orders out of turn and random ticks, for 370,789 orders in all. Nothing panicked, the clock never went back, no report came early, no order changed a past departure, and each saved shift replayed to the same log. Each best plan was compared with an exact search in a separate model.
- **60 random shifts on the built page, in Chromium,** with chains and Undo. Their totals and their own bands, shares and averages matched a separate model, and the orders' charges added up.
- **About 1,500 clicks on further holds and "Tick the best",** on screens from 320 to 2,560 wide, many of them half off the screen. None moved. The lateness panel fits from 320 wide.
- Double clicks, a held-down Enter, keys with modifiers, two tabs, saves edited by hand, odd evening numbers, sorting the orders, the replay and dark mode. "Work it again" clears a report for good, as the owner has decided.

No other browser was tried, and no real phone.

## 2027-01-09, a second review, of commit 08c2cfd

One small bug in what's drawn, and three more questions for the owner. No wrong figure, lost order or panic was found. The code is the same as in the review above, so its bug and its questions are still open.

### Bug: in high-contrast mode, the open connection's trains can't be read in the queue

- **Input:** open the page with forced colours on, which is how a browser follows a Windows contrast theme. This was seen with Chromium's emulation of `forced-colors: active`, on evenings 1 and 3.
- **Right answer:** evening 1's open ticket reads "18:05 Ex 573 → Os 4807", as the ticket below it reads "18:09 Ex 573 → Os 5307". People turn this mode on so that they can read the text.
- **What it did:** the trains' names are white on white in the light theme, and black on near black in the dark one. The rest of that ticket can be read, and the question beside it still names both trains.

### For the owner to decide

1. **Should a chain get the credit for people whom a cheaper hold in the queue would save?** On evening 651, press Hold, Go, Go and Hold. The line says "At best, with 1 further hold, holding costs 4,658 passenger minutes more, but strands 4 fewer", and Help says to strand nobody first. Those 4 are in the queue, at Os 5312 → Ex 582, where a hold of one minute would save them and cost nothing. Following the line (B, H, H) ends on 19,667 minutes, and G, H, H ends on 16,059. Neither strands anyone. The figures are true, since README.md says that the cards assume that nothing else is held, but they lead to the worse order. A Go card showed stranded people for a train that wasn't the last on 139 evenings.
2. **Should a tablet show the minutes lost without scrolling sideways?** From 769 to about 1,100 pixels wide, "Your orders" is wider than the screen. On evening 1, after Go six times, a screen 820 wide ends neatly after "What happened". "Best plan", "Minutes lost" and "Stranded" are all out of sight until the table is scrolled. A phone shows them, and SPEC.md ends the shift with "a list of orders and passenger minutes lost".
3. **Should "Best plan" say Hold where the hold changes nothing?** On evening 66, press Go, Hold, Go, Go, Go, Hold and Hold. The verdict is "no better plan was found", but the Go for Ex 579 → Os 4813 has "Hold" beside it, and no tick. That train waits just as long for Ex 580 anyway. The best plan has a hold that it could do without on 2,119 evenings.

### What was tried, and found nothing else

- **All 9,999 evenings, through the rules alone,** worked five ways, with every connection in the queue opened at every turn, for 1,286,888 questions. Each late train had a reason to name, each hold made its train wait, and no trace repeated a row. Each best plan could be matched from the desk, and no shift that had a tick on every order did worse than it.
- **Speed.** The most ways of ticking were 88, on evening 3. Opening that question took about 0.2 s with the processor slowed six times.
- **Saving.** With storage full or blocked, the page goes on working and says that it couldn't save. A tab that came back by the Back button, or from being frozen, caught up with another tab's orders.
- **Touch.** Double taps on Hold and Go, through nine whole shifts on a phone, a phone on its side and a tablet, each gave one order and ticked nothing.
- **Keys,** with Caps Lock, after the focused button was disabled, and from the slider, the tabs and the tables. H, G and the other letters go by the character, so G did nothing on a Cyrillic layout.
- **The replay,** at every minute of evenings 2 and 3 with everything held. The clock matched the slider, and no two trains were drawn on top of each other.

All of this was in Chromium, with the touch screens emulated. No screen reader was tried.
