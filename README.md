# Hold the Connection

The express is late into Jasenec, a made-up Czech junction. Does the branch train wait?

You're the dispatcher for one evening. For each threatened connection, the page sets **Hold** beside **Go**, shows who pays for each, and traces both through the later stops, the single-track meetings and the train's next trip. A hold can threaten other connections, and those join your queue. The shift ends with your orders, the passenger minutes that each one lost, and how you did against the very best plan, worked out with hindsight.

    stet run --watch    # serves it at http://127.0.0.1:8080
    stet release        # writes the site to site/dist

It needs no server, and keeps your shift in the browser. It's written in Stet, whose pages are experimental, and it has only been tried in Chromium. Running it from source needs Node 22.15 or later, and its tests need Chromium.

Press Hold or Go, or the keys H and G. Open any connection in the queue to answer it early, and take an order back with Undo. **Evenings** has three written evenings, and draws any other from its number. **Help** has the rest.

## Chains of holds

A hold can threaten connections that further holds would save. They're listed above the cards, in the queue's order, each with a tick box.

- **A connection is listed** exactly when it's safe now, and would be missed under the hold together with the ticked rows above it. Its minutes short are reckoned the same way. So a tick can add or remove rows below it, and a row that goes loses its tick. One that's in the queue is never listed, and nor is one whose order to go still stands.
- **A tick gives no order.** The cards, the balance, the trace and the train graph set the hold and its ticked holds, taken together, against Go. "This departure" is still the one in question. Opening another connection, giving an order, starting an evening or reloading clears the ticks, and so does a change to the shift in another tab.
- **The best chain** is on a line above the list, and "Tick the best", or B, sets just its ticks. Of all ways of ticking, on the delays heard so far, it strands fewest in the whole evening, then loses fewest minutes, then has fewest ticks. If two are still tied, it's the one that ticks the first row where they differ.
- **People who could have their own hold are pointed out.** The best chain's line and "On balance" each go on, for the holding that they describe: "Os 5312 → Ex 582 is in the queue, where a hold of 1 min would also get its 4 home." There's one sentence, in the queue's order, for each queued connection to another departure whose people Go strands and that holding gets home. The minutes are its minutes short in the queue. "No further hold does better." gets none.
- **A click on a row, or on "Tick the best", leaves it where it was on the screen.** All that a tick changes is below it, so Hold and Go sit lower when the list is longer. At least a screenful of page is left under the list, even if some of that is blank.
- **Hold gives the whole chain** at the time on the clock, before any further delay is heard: first the hold in question, and then down the list. Each has its own line in the desk log and row in the report. Go ignores the ticks.
- **One Undo takes back the whole chain,** even after a reload, and reopens its question with its ticks set.

## How late people were

This panel of the report counts everyone who travelled that evening, whether or not an order touched them. It has one column for your orders, and one for the best plan found.

- **The bands** are on time (up to 5 minutes late), 6 to 15 min, 16 to 59 min, and 60 min or more. Lateness is measured as it is for the passenger minutes. Each band has its passengers, their share of all who travelled, and a bar.
- **The stranded have a line of their own,** under the bands, and are in none of them. They never arrive, so they have no lateness, and they're always counted apart from the delayed.
- **The average delay** is all the passenger minutes, even those of people who count as on time, over the people who got home. Counting the stranded would make them look punctual. Where anyone is stranded, the panel says that the average leaves them out.
- Shares and averages have one decimal, with halves rounded up, so the shares needn't add to 100.

## The rules, and what's proved

These are proved for any delays, any passengers and any orders, and for a chain as for a single hold. The claims are in site/src/rules.

The proofs cover how the figures are worked out, taking the network and the timetable as they're written. They don't cover what's drawn, or rule out a crash. After every order, the page saves your orders and rebuilds the shift from them, and that step is only tested.

**The trains**

- **No train leaves before its published time,** or arrives before it.
- **Opposing trains never share a single-track section.** One has left it at least a minute before the next enters.
- A held train waits until its passengers have had 4 minutes to change, and coaches get 4 to turn round. Every late departure is explained, to the minute, by a hold, by the single track, or by its own coaches coming in late.
- A delay makes its train at least that late. A train loses no other time between stations, and wins back all that it can.
- **Every train whose times a holding changes has a row in the trace where Hold and Go differ.**

**The passengers**

- **People who lose the last service are counted apart.** A passenger is stranded exactly when they have to change and no train still leaves their way. Others who miss a connection take the first train that does. The evening's total has all of the stranded in one count, and only the others in the minutes.
- **The cards count them apart too.** A card's stranded are those who can't get home under its choice, if they're changing to this departure or the other choice would get them home. None of them is in its minutes.
- The two cards differ by exactly what the order does to the whole evening, in minutes and in people stranded. Everyone whom it affects is on just one line of each card.
- A Hold card's "Still short" notes name every connection to this departure that the hold wouldn't save, and no other, with the minutes that each lacks.
- **The report counts the stranded apart as well.** People who miss a connection are charged to its order to go, as stranded or in minutes, but never both. A hold is charged with the delay that it adds, on top of earlier orders, for people who miss no connection.
- The report adds up. The orders' stranded make the evening's total, and so do their minutes together with the expresses' own. The expresses' own include none that an order cost.

**How late people were**

- **A column counts every passenger exactly once.** Each band has just the people who arrive that late, and the stranded are in none of the four.
- A column has the same stranded as its plan's total, and its average comes from the same minutes. Giving each column the right plan is only tested.
- A share, or an average, is the nearest tenth to the true figure, with halves rounded up.

**The shift**

- The forecast comes from the timetable, the delays heard and the holds ordered, and from nothing else. Every delay is heard by the time of its report, and the shift doesn't end while one is still to come.
- **Every newly threatened connection joins the queue,** and stays until it's answered or saved. Nothing else joins it. That covers the advertised connections, and no passenger relies on any other. The one that's due to leave first is at the top, and the clock stops before any of them has left.
- A connection that you hold is kept, and you aren't asked about it again unless you undo the hold.
- After an order, the trains run as its card assumed, until another delay is reported or another hold is ordered.

**The chains**

- The list has just the rows that "Chains of holds" describes, with their minutes short. A tick counts only while its row is listed.
- **No way of ticking does better than the best chain,** on the delays heard so far. Better means fewer stranded in the whole evening, then fewer minutes, and then fewer ticks. Setting its ticks gives just that chain.
- **Whenever a holding gets home stranded people who are queued for another departure, their connection is picked out,** in the queue's order, and no other is. Putting its sentence on both lines, with the right figures, is only tested.
- **Hold gives the chain that was weighed, and holds nothing else.** The log gains the hold in question and then each ticked one, all at the time on the clock. An order to go adds only itself.

**The best plan**

- **No orders that you can give beat the report's best plan.** No finished shift strands fewer, or strands as few and loses fewer minutes. The best plan runs by the same rules as yours, and holds only advertised connections.

## What's only tested

- The timetable, the passenger counts, which connections are advertised, and when a delay is reported.
- Whether a bystander goes on a card's line for the held train, or on the one for other trains.
- How many people a "Still short" note names, and which train the line for those stranded either way names.
- Which hold a question names as the reason that its train is late. If several have made it late, only the one that decides its time is named.
- That the connections which a Hold card says it threatens are just the ones that then join the queue.
- Which rows the trace gives a train. It has the held train's later stops, its meetings and its next trip. Any other train is shown at the last station that the hold makes it reach later. A train whose times change, and whose rows would all be the same under Hold and Go, gains a row at its first changed departure.
- That every row of the trace is shown, however many there are. A test reads back a trace of 19 rows, and another counts the rows for chains.
- That the clock never goes back, that no report is heard early, and that no order changes a departure that has happened.
- That the search for the best chain goes through the ways of ticking in the order that settles a full tie. That order, and the chain that it picks, are compared with a slow model.
- That the best plan can be matched from the desk, which is tried on drawn evenings, and that the report shows that one plan throughout. The search is also compared with trying every sequence of orders, on four evenings.
- That the two columns of "How late people were" are for the same plans as the rest of the report. Page tests compare them on eight evenings.
- That a click leaves a further hold, or "Tick the best", where it was. Tests measure that in Chromium, from a phone's screen to a tall one.
- That the report's tables fit the screen. A test measures every cell in Chromium, at 71 widths from 320 to 1,441.
- That text can be read in high-contrast mode. test/forced-colours.mjs measures the contrast of each text on the desk, in the report and in the dialogs, with Chromium's emulation of both themes.
- Everything that's drawn, along with saving, Undo, the keys, when ticks are cleared and how the map scrolls. Page tests read back the figures, tables, map and graphs, and compare them with answers worked out by hand. On a dozen evenings they also compare the cards and the queue with the proved figures at every turn, and the report at the end.

The forecast's departures are also compared with a separate minute-by-minute model.

Run `stet prove --thorough` and `stet test --thorough --scripts` to check it all.

## Where the brief was silent

- A change takes 4 minutes, and turning a train round takes 4. A late train wins back a little on the longer sections.
- Meetings stay at their published stations. The dispatcher can't move one.
- An order to go lapses if something else then saves the connection. If it's threatened again, you're asked again, and the report lists both orders. A chain counts as one step, so the order stands if one of its holds would save the connection and a later one loses it again.
- Each passenger changes at most once. Minutes lost are measured where they get off.
- The cards assume that nothing else is held, so a connection that a hold threatens counts as missed until you tick it or hold it. Bystanders are shown with only what the order adds to their delay.
- **The cards count everyone whom this departure strands.** People changing to it off another train, who'd be stranded under both choices, are in both cards' stranded, whether their connection is in the queue or was let go. They have a line of their own, and add no minutes. People stranded either way at any other departure are in the evening's total, and on neither card.
- Whenever another connection to this departure would still be missed under Hold, last train or not, the Hold card says so: "Still 1 min short for 17 off Ex 580." The minutes are how much longer the train would have to wait for them.
- In the report, people who miss a connection are charged to its order to go, with all that they lose, even if it was a hold that made them late.
- Stranding is never turned into minutes. One plan beats another if it strands fewer people, and minutes only break a tie.
- Of tied best plans, an evening always gets the same one. "Best plan" may say Hold where the train would wait as long for another connection anyway.
- Expresses can be held too, when a late branch train has passengers for them.
- On a narrow screen, the map scrolls to the station in question at each question, and when the screen's width changes. In between, it stays where you put it.
- **"Your orders" never needs scrolling sideways,** from 320 pixels wide. Its text wraps, and a phone or a narrow tablet leaves out "Given at" and "Changing".
- **In high-contrast mode** (forced colours), all text can be read in both themes, and a heavy border marks the open ticket. The map and the graphs write their names in the theme's colour, and their trains and tracks keep their own.
- **Only one shift is kept.** Starting an evening replaces it, and Undo doesn't bring it back. Once the shift has an order, the Evenings dialog warns that its orders will be cleared, or its report if it's finished. "Work it again" and "Next evening" start at once.

## The code

- site/src/rules has the railway, with no vars or views. Begin with running.stet, passengers.stet and shift.stet, and then chain.stet. review.stet finds the best plan, by way of outlook.stet. The proofs/ folder has only lemmas and their definitions.
- desk.stet, clock.stet and commands.stet have the page's state. Only the evening's number and the orders are saved, with a chain as one order.
- site/src/views draws it, with a style sheet beside each view.

It uses Stet's look, data_table, dialog, tabs, shortcuts and icons. It leaves out extra/zoomable, which would shrink the wide map and graph to a sliver on a phone, so those scroll sideways. It leaves out extra/undo, since the saved list of orders is already the history, and toasts, since the desk log says what happened.
