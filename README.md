# Hold the Connection

The express is late into Jasenec, a made-up Czech junction. Does the branch train wait?

You're the dispatcher for one evening. For each threatened connection, the page sets **Hold** beside **Go**, shows who pays for each, and traces both through the later stops, the single-track meetings and the train's next trip. A hold can threaten other connections, and those join your queue. The shift ends with your orders, the passenger minutes that each one lost, and how you did against the best plan that hindsight could find.

    stet run --watch    # serves it at http://127.0.0.1:8080
    stet release        # writes the site to site/dist

It needs no server, and keeps your shift in the browser. It's written in Stet, whose pages are experimental, and it has only been tried in Chromium. Running it from source needs Node 22.15 or later.

Press Hold or Go, or the keys H and G. Open any connection in the queue to answer it early, and take an order back with Undo. **Evenings** has three written evenings, and draws any other from its number. **Help** has the rest.

## The rules, and what's proved

These are proved for any delays and any orders. The claims are in site/src/rules.

- **No train leaves before its published time,** or arrives before it.
- **Opposing trains never share a single-track section.** One has left it at least a minute before the next enters.
- **People who lose the last service are counted apart.** A passenger is stranded exactly when they have to change and no train still leaves their way. The evening's total has all of them in one count, and only the others in the minutes.
- A held train waits until its passengers have changed. Every late departure is explained, to the minute, by a hold, by the single track, or by its own coaches coming in late.
- The queue has every advertised connection that would be missed and has no order, and nothing else. No connection gets two orders, and the shift doesn't end while a delay is still to be reported.

A proof is about calls that return, and doesn't rule out a panic. The claims also share a few one-line definitions with the code, such as when passengers are ready to change and what "their way" means. Those are only tested.

## What's only tested

- The timetable, the passenger counts, and which connections are advertised.
- Exact arrival times. The forecast's departures are compared with a separate minute-by-minute model.
- Which later train people take after a missed connection.
- The figures on the Hold and Go cards, and each order's share in the report. Generated shifts check that they agree with the evening's totals, for minutes and for the stranded.
- That the clock never goes back, and that no order changes a departure that has happened.
- The best plan. It comes from a search that could miss the very best, and that matches trying every sequence of orders on four evenings.
- Everything that's drawn, along with saving, Undo and the keys. Page tests read back the figures, tables, map and graphs, and compare them with answers worked out by hand.

Run `stet prove --thorough` and `stet test --thorough --scripts` to check it all.

## Where the brief was silent

- A change takes 4 minutes, and turning a train round takes 4. A late train wins back a little on the longer sections.
- Meetings stay at their published stations. The dispatcher can't move one.
- Each passenger changes at most once. Minutes lost are measured where they get off.
- The cards assume that nothing else is held, so a connection that a hold threatens counts as missed until you hold that too. Bystanders are shown with only what the order adds to their delay.
- Stranding is never turned into minutes. One plan beats another if it strands fewer people, and minutes only break a tie.
- Expresses can be held too, when a late branch train has passengers for them.

## The code

- site/src/rules has the railway, with no vars or views. Begin with running.stet, passengers.stet and shift.stet.
- desk.stet, clock.stet and commands.stet have the page's state. Only the evening's number and the orders are saved.
- site/src/views draws it, with a style sheet beside each view.

It uses Stet's look, data_table, dialog, tabs, shortcuts and icons. It leaves out extra/zoomable, which would shrink the wide map and graph to a sliver on a phone, so those scroll sideways. It leaves out extra/undo, since the saved list of orders is already the history, and toasts, since the desk log says what happened.
