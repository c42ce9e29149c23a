# Hold the Connection

The express is late into Jasenec, a made-up Czech junction. Does the branch train wait?

This page makes you the dispatcher for one evening. If a train waits, the people off the express keep their connection, but everyone aboard is late, and so are the trains that it meets on the single track. The page shows who pays for each choice, and you decide. Your aim is to get everyone home, and then to lose as few passenger minutes as you can. Ten people who arrive six minutes late lose 60 of those.

## Running it

    stet run --watch    # serves it at http://127.0.0.1:8080
    stet release        # writes the site to site/dist

The page needs no server. It's written in Stet, whose pages are experimental, and it has only been tried in Chromium. Running it from source needs Node 22.15 or later, and its tests need Chromium.

## Working a shift

The clock runs until a connection is about to be missed, and then stops for your order. The **queue** has a ticket for each threatened connection, and the most urgent one is open. You can open any other to answer it early.

Two **cards** set Hold beside Go, and the **balance** under them gives the difference. Below that, the **trace**, headed "Down the line", and a train graph follow both choices. Press **Hold** or **Go**, or the key H or G, and the clock runs on. **Undo** takes an order back. When no question is left, the **report** lists your orders and what each one lost.

**Evenings** has three written evenings, and draws any other from its number. **Help** lists the rest of the keys.

### An example

The page first opens on evening 1, "An ordinary Tuesday". If you have a shift already, choose that evening under Evenings.

1. It's 18:03, and the page asks, "Does the 18:05 to Kamenný Brod wait?" Ex 573 is 15 minutes late, with 29 people for that train. Go loses 1,740 passenger minutes, since they would each wait an hour. Hold loses 2,156, partly because it would make 14 other people miss two connections farther on.
2. Those two connections are listed under "Further holds". Press **Tick the best**, which ticks both, and Hold falls to 1,478. Press **Hold all 3**.
3. For the 18:09 to Lázně Vřesná, Hold loses 483 minutes and Go loses 480. Press **Go**.
4. Holding the 20:05 to Kamenný Brod would strand 3 people, who would miss a last train farther on. Press **Tick the best**, which gets them home, and then **Hold all 2**.
5. Press **Hold** for the 20:09, and **Go** for the 21:05.
6. The last question is about the last train to Lázně Vřesná. Go loses no minutes, but it strands 5 people. Press **Tick the best**, and then **Hold all 2**.

The report says, "Everyone got home." You lost 12,378 passenger minutes, and so does the best plan.

## The rules

### The trains

- No train leaves before its published time, or arrives before it.
- Opposing trains never share a single-track section. One has left it at least a minute before the next enters. They meet at their published station, and you can't move a meeting.
- A held train waits until its passengers have had 4 minutes to change. An express can be held too, when a late branch train has passengers for it.
- Coaches get 4 minutes to turn round for their next trip.
- Every late departure is explained, to the minute, by a hold, by the single track, or by its own coaches coming in late.
- A delay makes its train at least that late. A train loses no other time between stations, and wins back all that it can, which is a little on each of the longer sections.

### The passengers

- Each passenger changes at most once, and only by an advertised connection. Their minutes lost are measured where they get off.
- People who miss a connection take the first train that still leaves their way. They are **stranded** exactly when there is no such train.
- The stranded are always counted apart from the delayed, and are never turned into minutes. That goes for the evening's totals, the cards and the report.
- One plan is **better** than another if it strands fewer people in the whole evening. Minutes only break a tie.

### The queue

- The forecast comes from the timetable, the delays heard and the holds ordered, and from nothing else. Every delay is heard by the time of its report, and the shift doesn't end while one is still to come.
- Every newly threatened connection joins the queue, and stays until it's answered or saved. Nothing else joins it. The one that's due to leave first is at the top, and the clock stops before any of them has left.
- A connection that you hold is kept, and you aren't asked about it again unless you undo the hold.
- An order to go lapses if something else then saves the connection. If that's threatened again, you're asked again, and the report lists both orders.

### The cards

- The cards assume that nothing else is held, so a connection that a hold threatens counts as missed until you tick it or hold it. The Hold card names those connections.
- People off a late train are shown with their whole delay. Bystanders are shown with only what the order adds to theirs.
- A card's stranded are those who can't get home under its choice, if they're changing to this departure or the other choice would get them home.
- People who are changing to this departure off another train, and would be stranded under both choices, have a line of their own on both cards. That's so whether their connection is in the queue or was let go. People who are stranded either way at any other departure are only in the evening's total.
- The Hold card has a note for every other connection to this departure that would still be missed, last train or not, and for no other: "Still 1 min short for 17 off Ex 580." The minutes are how much longer the train would have to wait.

### The trace

The trace has the held train's later stops, its meetings and its next trip. If that trip's arrivals are all the same under Hold and Go, it has just one row, where it sets out. Two rules then add rows underneath.

1. Any other train whose arrivals change is shown at its last changed arrival.
2. A train whose times change, and that still has no row where Hold and Go differ, is shown at its first changed departure.

### Chains of holds

A hold can threaten connections that further holds would save. They're listed above the cards, in the queue's order, each with a tick box. The hold in question and its ticked rows make a **chain**.

- A connection is listed exactly when it's safe now, and would be missed under the hold together with the ticked rows above it. Its minutes short are reckoned the same way. So a tick can add or remove rows below it, and a row that goes loses its tick. A connection that's in the queue is never listed, and nor is one whose order to go still stands.
- A tick gives no order. The cards, the balance, the trace and the train graph set the whole chain against Go, and "this departure" is still the one in question.
- Hold gives the whole chain at the time on the clock, before any further delay is heard. The hold in question comes first, and the others follow down the list. Each has its own line in the desk log and its own row in the report. Go ignores the ticks.
- A chain counts as one step. One Undo takes it all back, even after a reload, and reopens its question with its ticks set. An order to go still stands if one of the chain's holds would save its connection and a later one loses it again.
- The ticks are cleared when you open another connection, give an order, start an evening or reload, and when another tab changes the shift.
- The **best chain** is on a line above the list, and "Tick the best", or B, sets just its ticks. It's the way of ticking that gives the best plan on the delays heard so far. A tie goes to the one with fewest ticks, and then to the one that ticks the first row where they differ.
- A holding may get people home who could have a hold of their own. The best chain's line and the balance each say so, for the holding that they describe: "Os 5312 → Ex 582 is in the queue, where a hold of 1 min would also get its 4 home." There's one sentence, in the queue's order, for each queued connection to another departure whose people Go strands and that holding gets home. The minutes are its minutes short in the queue. The line "No further hold does better." gets no such sentence.

### The report

- A hold is charged with the delay that it adds, on top of earlier orders, for people who miss no connection. People who miss one are charged to its order to go, with all that they lose, even if it was a hold that made them late. The remaining minutes are the expresses' own.
- "Best plan found" is the very best plan, worked out with hindsight. It runs by the same rules as yours, and holds only advertised connections. If several are tied, an evening always gets the same one.
- Beside each order, "Best plan" says Hold, Go or "No order needed", and has a tick if that's the order that you gave. It may say Hold where the train would wait as long for another connection anyway.

The panel "How late people were" counts everyone who travelled, whether or not an order touched them. It has one column for your orders, and one for the best plan.

- Its bands are on time (up to 5 minutes late), 6 to 15 min, 16 to 59 min, and 60 min or more. Lateness is measured as it is for the passenger minutes. Each band has its passengers, their share of all who travelled, and a bar. The stranded never arrive, so they have a line of their own under the bands.
- The average delay is all the passenger minutes, even those of people who count as on time, over the people who got home. Counting the stranded would make them look punctual, so where there are any, the panel says that it leaves them out.
- Shares and averages are the nearest tenth to the true figure, with halves rounded up, so the shares needn't add to 100.

### Saving

The browser keeps one shift. Starting an evening replaces it, and Undo doesn't bring it back. Once the shift has an order, the Evenings dialog warns that its orders will be cleared, or its report if it's finished. "Work it again" and "Next evening" start at once.

### On the screen

- A click on a further hold, or on "Tick the best", leaves it where it was on the screen. All that a tick changes is below it, so Hold and Go sit lower when the list is longer. At least a screenful of page is left under the list, even if some of that is blank.
- On a narrow screen, the map scrolls to the station in question at each question, and when the screen's width changes. In between, it stays where you put it.
- "Your orders" never needs scrolling sideways, from 320 pixels wide. Its text wraps, and a phone or a narrow tablet leaves out "Given at" and "Changing".
- In high-contrast mode (forced colours), all text can be read in both themes, and a heavy border marks the open ticket. The map and the graphs write their names in the theme's colour, and their trains and tracks keep their own.
- That mode has a limit. The bars on the cards and in the report aren't drawn, and Hold and Go have no outline.

## What is proved

These are proved for any delays, any passengers and any orders, and for a chain as for a single hold. The proofs cover how the figures are worked out, taking the network and the timetable as they're written. They don't cover what's drawn, or rule out a crash.

- **The trains, the passengers and the queue** keep the rules under those three headings.
- **The cards hide nothing.** They differ by exactly what the order does to the whole evening, in minutes and in people stranded, and everyone whom it affects is on just one line of each. They count the right people as stranded, and the "Still short" notes have the right connections and minutes.
- **What a card shows is what happens.** After an order, the trains run as its card assumed, until another delay is reported or another hold is ordered.
- **The trace leaves no train out.** Every train whose times a holding changes has a row where Hold and Go differ. The next trip has a row even if nothing changes for it.
- **The list of further holds** has just the rows that it should, with their minutes short, and a tick counts only while its row is listed. Hold gives the chain that was weighed, in its order and at one time, and holds nothing else. An order to go adds only itself.
- **No way of ticking beats the best chain,** or ties with it on fewer ticks. Setting its ticks gives just that chain.
- **The right connections are picked out** for the sentence about people who could have their own hold, in the right order.
- **The report adds up.** Each order is charged as described. The orders' stranded make the evening's total, and so do their minutes together with the expresses' own, which include none that an order cost.
- **No orders that you can give beat the best plan.** Its two totals are those of the holds that it names.
- **"How late people were" counts every passenger exactly once,** in the right band or as stranded. A column has its plan's own stranded and minutes, and its shares and average are rounded correctly.

## What is only tested

- The timetable and the passenger counts are only tested. So are which connections are advertised, which trains meet, which trip is a train's next, and when a delay is reported. The forecast's departures are also compared with a separate minute-by-minute model.
- Drawn shifts check that the clock never goes back, that no report is heard early, and that no order changes a departure that has happened.
- After every order, the page saves your orders and rebuilds the shift from them. Tests check that this gives the same shift, and that older saves still open. They also cover Undo, the keys, and when ticks are cleared.
- Tests check whether a bystander goes on a card's line for the held train or for other trains, how many people a "Still short" note names, and which train the line for those stranded either way names. They also check that the connections which a Hold card says it threatens are just the ones that then join the queue.
- Tests check which hold a question names as the reason that its train is late. If several have made it late, only the one that decides its time is named.
- Which rows the trace gives a train is only tested, and so is showing all of them, however many there are. One test reads back a trace of 19 rows.
- A slow model checks which of two fully tied chains is the best. Drawn shifts check the wording and figures of the sentence about people who could have their own hold, on both lines.
- Drawn evenings check that the best plan can be matched from the desk, and on four evenings its search is compared with trying every sequence of orders. Page tests check what "Best plan" says of each order, and that the whole report uses the same two plans.
- Everything that's drawn is only tested. Page tests read back the figures, tables, map and graphs, and compare them with answers worked out by hand. One follows the example above. On a dozen evenings they also compare the cards and the queue with the proved figures at every turn, and the report at the end.
- The rules under "On the screen" are measured in Chromium. The report's tables are tried at 71 widths from 320 to 1,441, and test/forced-colours.mjs measures the contrast of each text, with both themes emulated.

Run `stet prove --thorough` and `stet test --thorough --scripts` to check it all.

## The code

Everything is under site/src.

- rules/ has the railway and its claims, with no vars or views. Begin with running.stet, passengers.stet and shift.stet. Then dilemma.stet weighs one question, with chain.stet, stakes.stet, notes.stet and trace.stet for its parts. The report comes from ledger.stet, punctuality.stet and best_plan.stet, whose search uses outlook.stet. The proofs/ folder there has only lemmas and their definitions.
- desk.stet, clock.stet and commands.stet have the page's state. Only the evening's number and the orders are saved, with a chain as one order.
- views/ draws the page, with a style sheet beside each view.
- A file's tests are beside it, under the same name. Page tests reach their starting point with `open_evening` or `load`, from helpers.tests, and drawn shifts come from `turns_of`, in rules/helpers.tests.

The page uses Stet's look, data_table, dialog, tabs, shortcuts and icons. It leaves out extra/zoomable, which would shrink the wide map and graph to a sliver on a phone, so those scroll sideways. It leaves out extra/undo, since the saved list of orders is already the history, and toasts, since the desk log says what happened.
