# Reviews

## 2027-01-09, of commit 3a52ed0

One bug, which is small and rare, and three gaps for the owner to decide.

### Bug: the "Best plan found" is beaten by "Always hold", on the same report

- **Input:** evening 7117, with no ticks. Press Hold nine times, Go twice, and Hold twice.
- **Right answer:** a best plan of at most 15,036 minutes, and a verdict that other orders would have saved some. The page has itself found a plan that loses 15,036 and strands nobody, and it says that "The best plan strands fewest, and then loses least." README.md allows the search to miss a plan, but this one is on the screen.
- **What it did:** the verdict is "Even with hindsight, no better plan was found. Výborně!" Under it are "Your orders" 15,058 min, "Best plan found" 15,058 min and "Always hold" 15,036 min, each with 0 stranded. The best plan's column in "How late people were" is for the worse plan too, and has 11 people an hour late, where "Always hold" has none.

No other evening of the 9,999 does this.

### For the owner to decide

1. **Should a train that's ticked to be held always show its wait in the trace?** On evening 23, at the first question, tick Os 4805 → Os 7105 and then Os 7106 → Os 4807. The second tick keeps Os 4807 at Dubová until 18:42, a minute late, but changes nothing in "Down the line". That train's only row is "Meets Os 4807, which leaves Mlýnce", on time under both choices. The rule is met, since the train has a row, and the claim asks no more. This came up on 324 evenings, always with ticks, and always for one minute at Dubová.
2. **Should the best plan be the very best?** README.md says that the search could miss it, and it does on 22 of the 9,999 evenings, by 12 to 305 minutes. It never strands anyone. On evening 2833, Hold four times, Go twice, Hold, and Go four times loses 21,297 minutes, against a best plan of 21,602. On such an evening a dispatcher can be marked right for a worse order.
3. **Are the stranded where you want them in "How late people were"?** The ticket has four bands, and an average per passenger. The page adds a fifth line, and leaves the stranded out of the average and out of "60 min or more", from which compensation is owed. On evening 1, Go six times strands 5 people, and shows a better average than the best plan: 3.5 min against 3.6. The panel does say that they're left out. This follows SPEC.md, and looks right to me.

### What was tried, and found nothing else

- **All 9,999 evenings, through the rules alone.** Each was worked three ways, with orders out of turn and random ticks, for 370,789 orders in all. Nothing panicked, the clock never went back, no report came early, no order changed a past departure, and each saved shift replayed to the same log. Each best plan was compared with an exact search in a separate model.
- **60 random shifts on the built page, in Chromium,** with chains and Undo. Their totals and their own bands, shares and averages matched a separate model, and the orders' charges added up.
- **About 1,500 clicks on further holds and "Tick the best",** on screens from 320 to 2,560 wide, many of them half off the screen. None moved. The lateness panel fits from 320 wide.
- Double clicks, a held-down Enter, keys with modifiers, two tabs, saves edited by hand, odd evening numbers, sorting the orders, the replay and dark mode. "Work it again" clears a report for good, as the owner has decided.

No other browser was tried, and no real phone.
