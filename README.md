# Visiting Room Table Board

More families come to a prison on visiting day than its room can hold. This board helps the coordinator seat them, and tells each one when to expect a table and why. When somebody has to finish early, it chooses by stated rules, records the reason, and carries the lost minutes forward. It's a web page with no server, written in Stet.

## Running a visiting day

Run `stet run --watch`, which needs Node 22.15 or later, and open http://127.0.0.1:8080. The page opens on a practice day, with made-up families and a clock that you move. **Use my own room** switches to a separate board that follows the device's clock. There are five screens.

- **Today** is where you work. Open the day, add and check each arrival, take the steps under **Do now** from the top, and close the day. Choose a family to read or print its slip, which tells it what to expect and why. You can also correct its details there, seat it by hand, move it, record that it left, or take it off the board if it was entered by mistake.
- **Wall screen** shows tickets to the waiting area. Open it in a second window of the same browser, and press **Lock this window**. Until it's closed, that window keeps to the same board, with no names or controls.
- **Families** lists what each family is owed.
- **Record** has each decision, with its reason.
- **Rules** sets the times, the priorities and the tables, and backs up your own room.

### An example

Follow this on the practice day. Other families arrive as you go, and you can leave them unchecked.

1. Press **Start again**, **Close the day**, **Close it** and **Open next Saturday**. It's 13:00, and the room is empty.
2. Press **New arrival**, and add Ames to the queue, with 6 people and a journey of 30 minutes. Press **Check** beside Ames, and then **Seat Ames at table 4**.
3. Press **+5 min** six times.
4. Add Bell, with 5 people, a journey of 30 minutes and a last bus at 14:30, and check Bell. Only table 4 is big enough, so Do now says "As things stand, Bell would get 15 min, and so can't wait."
5. Press **Ask Ames to finish at 13:35**, **+5 min**, **Finish Ames** and **Seat Bell at table 4**.
6. Choose Ames under **Finished**. Its slip says "You're owed 25 min, which will be added to your next visit." Families shows that too, with "Shortened last time".

## The rules

The lengths here are the ones that a new room starts with, and you can change them under Rules. Only the 10 minutes for the shortest visit, and for a check, are fixed.

### Families and arrivals

A **party** is the people from one family who have come today, and it has a ticket. It brings its family's **background**, which is the minutes that it's owed, its earlier visits that were cut short, and how its last day ended. A family is known by its name. Capitals, the apostrophes ' ’ and ‘, and the number of spaces between words make no difference. ONeil for O'Neil, a hyphen, an accent, or IŞIK for Işık makes another family.

- A party's **time to leave** is closing time, or 15 minutes before its last bus if that's sooner. It's refused if that's less than 10 minutes away, and is then owed nothing.
- A family can't be here twice at once, or come back on the day that it has had its visit.
- A party that goes home without a table has **no visit**. It may be entered again that day, with a new ticket and the background that it first came with. How that ends replaces the first ending everywhere but in the record, unless the party is taken off the board.
- A waiting party's name can be corrected, by the same rules. It keeps its ticket, takes on the new family's background, and has its lines for the day moved to that name.
- Choosing a suggested name fills in last time's details, but never over any that you entered.

### Visits and minutes owed

A **usual visit** is 60 minutes, and the first 30 are its **guarantee**. Minutes that a family is owed are **made up** by lengthening both, by up to 30 a visit, and the rest stay owed. Those lengths are fixed as the party sits down. A visit is **shortened** if the family is asked to finish early, or if staff stop it early.

- A family is owed the minutes that it loses to a shortening, its bus or closing time. No visit earns a whole usual one, and being taken off the board earns nothing. One day, from opening to closing, never earns more than one usual visit.
- A family that chooses to leave gives up the usual minutes that were on offer. The day's figures count that, the bus and closing as **Ended otherwise**.
- Time after a visit was due to end isn't counted against the family.
- A new bus or closing time never takes back minutes that have been had, so one that's entered late ends the visit then. It can lengthen a visit up to the minute that it's due to end. After that, only Undo changes when or why it ended.
- A shortened family is **protected**, which the page shows as "Shortened last time". Its next visit uses that up, unless it's shortened again, has less than 10 minutes, or is ended inside its guarantee by closing or the bus. Having no visit doesn't use it up.

### Tables and the queue

A table never has more visitors than seats, and it meets its party's access needs. A waiting party **can use** a table that suits it in those ways, once it has been checked, if it would have 10 minutes there.

A family that's asked to finish has 5 minutes of **goodbyes**. Its table is then **held** for a waiting party, the **holder**, and nobody else may sit there. A table is **free soon** if it's empty, its family has been asked, or its visit ends within the 10 minutes that are **Worth waiting**, or within the length of the goodbyes.

- The queue has the checked parties **in turn**. Holders are first, and then those with a close bus, with the earliest close bus first in each. A bus is close if a full visit, begun after the time that's worth waiting, would last until the party has to leave for it.
- Next come the families whose latest earlier day ended with no visit, even by giving up, and then the rest, each in order of arrival. Giving up or being taken off today neither earns that place for today nor loses it.
- Tables that are free soon go to as many parties as possible, and never to a later one in place of an earlier one. Each of those parties has a **table coming**, and is called once it's empty. So an earlier party may wait for a table, if that gets a later one a table too.
- Each of them, in turn, has the soonest table that costs no other its table, and none ahead of it any time. An empty table is sooner than one that's still to be cleared.

### Who can't wait

The **look ahead** is what the board would do if nobody else arrived or were checked, no more visits were shortened, and all its other advice were taken on time.

A party **can't wait** if the look ahead gives it no visit, or fewer minutes than the room's guarantee without any made up, or seats it more than the **Longest wait** after it arrived. It's said to face the first of those that applies. The longest wait starts at 90 minutes, in older saved rooms too, and can be from 0 to 240. At 0, nobody without a table coming can wait. The queue marks every checked party that can't wait, even if it has a table coming or no table suits it.

### Asking a family to finish early

A **cut** is asking a family to finish early, and you can only make the one that Do now proposes. A visit is **eligible** if its guarantee is up, a waiting party can use its table after the goodbyes, it would outlast them, and its family hasn't been asked already. A party **wants** the table if it can use it then, and has none coming.

1. Only an eligible visit is cut, and not if its table is free soon anyway.
2. A party that wants the table has to be unable to wait. The first of those in turn is the **named party**, and the proposal says what it faces.
3. The **neediest** party is the named party, unless giving it the table would leave a party ahead of it, which also wants the table, unable to wait. The first of those is then the neediest.
4. The cut has to help. Looking ahead as if the neediest had the table, the named party has to sit down sooner, unless it faces no visit, which can take two cuts to mend. Nobody may be left with no visit who would have had one.
5. The visits that are left are listed under **Who could make room**, and the first is proposed. Protected families come last. The room's priorities are then compared in the order that you set. They spare more earlier shortened visits, a longer journey in whole half hours, an access need, and less time at the table. A full tie goes against the later arrival.
6. A protected family isn't asked while any unprotected visit is eligible, even one that it wouldn't help to cut. The waiting party then waits longer.
7. The holder is the first party ahead of the neediest that wants the table and sets nobody back, or else the neediest. A party is **set back** if it would be unable to wait, and would sit down later than if the neediest had the table. No visit counts as later than any time, but not as later than no visit.

If the holder isn't the named party, the proposal says that it's ahead, and of the neediest that it couldn't wait otherwise. Even while it proposes one cut, Do now names each visit that's left alone because those waiting can wait, or because a cut wouldn't help, and says whom that concerns. It leaves out a protected family that step 6 spares anyway.

### During the goodbyes

The request stands while the holder is waiting and can use the table, even if the look ahead changes or the named party leaves. Otherwise the hold ends, and the family may stay. The exception is an unprotected family whose table would do for a protected family's holder. It still goes, and the protected one stays. Protection and the priorities aren't otherwise weighed again.

### Moving a family

A seated family can be moved any number of times, until its time is up, to an empty table that suits it and isn't held. That may be one that a waiting party was being called to. Every empty table is offered, and the page says why if it won't do. The board never suggests a move, or counts on one.

- It's still one visit, with the same ticket, start, end, guarantee and made-up minutes. The old table is free at once, and no other family moves.
- A family that moves during its goodbyes may stay, with the exception above, and doesn't count as shortened. The old table stays held. If the family then goes at the time that it was told, it has chosen to leave.
- At its new table, a family can be asked to finish like any other, even if it wouldn't have been at the old one.
- The record has a line for each move. **Through the day** shows each part on its own table's row, with the earlier parts as finished, and marks only the last as shortened.

### Expected times, erasing and Undo

- Expected times come from the **forecast**. Unlike the look ahead, it supposes that each check takes 10 minutes and that the proposed cuts are made. Both suppose that nobody else arrives, and that those who are being called sit down first.
- Any name in Families or Record can be erased, unless its family is on the day's board.
- Undo doesn't expire, but it's refused if it would leave a family seated with fewer minutes counted as had. Restoring a backup isn't checked in that way. On the practice day Undo can also put the clock back, and those minutes then never passed.

## What's proved, and what's only tested

`stet prove` proves these for every input, unless the code stops with an error or never finishes. The proofs are about a board that began as a new one, and they take the time and your entries as given.

- **Cuts.** No proposal breaks a guarantee, lacks a party that can use the table, or picks a protected family while another is eligible. Given the look ahead's answers, it follows all seven steps above, and there is one whenever they allow it. Nobody is asked in any other way, or given less than the whole goodbyes. That the look ahead has the parties in the queue's order is only tested, and so are the lists and reasons that are shown.
- **Goodbyes.** A family is only saying goodbye while its table is held for a party that can use it, and nobody else can take that table. No unprotected family is let off while a protected one could have been instead.
- **The look ahead.** It counts each checked party once. Any visit that it gives is of the right length, at a free table that the party can use, and who can't wait follows from that. **That it's what the board would really do is only tested,** by playing out generated days and by comparing it with a slow model.
- **Tables and the queue.** No table is overfilled or fails its party's needs, and tables are shared out as described. The queue's groups are in order, and the last two are in order of arrival. When a bus is close, the order among holders and close buses, who had no visit last time, and the choice among equally soon tables are only tested.
- **Minutes owed.** Every departure but being taken off is entered in Families, with the minutes and the protection described, and nothing else but erasing changes an entry. A party has what its own family is owed, made up as described, and one day never earns more than one usual visit. No change takes back minutes that were had, or alters an end that has passed. Which spellings are one family, and that a new family is owed nothing, are only tested.
- **Moves.** A move is made just when the rules allow it, moves nobody else, and costs no minute by itself. A family that's let off its goodbyes and then chooses to leave can be owed less than if it hadn't moved. A visit's parts add up to its length, but their tables and times are only tested.
- **Refusals.** A refused change leaves the board as it was. An arrival or a seating is refused only for the reasons above, or for a blank name or a closed day. The current proposal can always be taken up, any party can leave, and an open day can be closed. Undo's check fails just when it's said to, but that the button obeys it is only tested.

A saved board or a backup is checked each time that it's read. It's refused if it overfills a table or fails a party's needs, has a cut that's inside a guarantee or shortens nothing, counts time that hasn't passed, gives one ticket to two parties, or has anyone on a closed day.

Everything else is only tested, by `stet test`. That includes the expected times, the slips, the record, a second entry's replacing the first, when a correction or a change of rules is accepted, and boards that an older build saved. It also includes all that the page shows and does, such as saving, backups, Undo, printing, the example above, and that a locked window never shows a name.

## Limits

**Keeping the data**
- Everything stays in the browser, unencrypted, where anyone who uses it can read it. The record isn't proof against tampering, since Undo takes lines out of it, and a backup that's edited by hand can say anything about what's owed.
- Stet's pages are experimental, and this one has been tried only in Chromium.

**Names**
- Weiss is taken for Weiß, and gets what that family is owed.
- Families can't be merged, and a seated party's name can't be corrected.
- Two families of one name that an older build saved apart stay apart. Each is found by its own spelling, and a third spelling finds the one that sorts first. Lines that an older build left under a corrected spelling are erased by that spelling.

**Undo**
- Undo doesn't say what it took back, and there's no Redo. If it takes back yesterday's closing, and the day is closed again, a family that was cut off counts as having had its full visit, and isn't owed those minutes.
- Undo can't always take back a restore. If a family has since passed the time that it was asked to finish, and is seated in the backup too, Undo is refused, and everything since the backup is lost.
- A seating can be undone even 55 minutes later, and the family can then be sent home owed a whole visit. A day that's closed and opened again on the same date is a new day, so it can earn another.

**Advice and slips**
- A party that can't wait may be left waiting for a table that's free soon, so that a later party that can wait has the empty one. It can lose minutes by that, or its whole visit if the table is cleared late.
- A holder is called to its held table, even if seating it at another empty one would save a cut. You can seat it there by hand.
- A family can be told that it may stay, and be proposed again at once for another party.
- A slip can ask a family to finish early and say that nothing is owed, if another table has come free for the holder. If the family does finish then, it's still owed its minutes and is protected.
- Taking the steps of Do now in another order can give a party a different table, and so change a later party's time. Seating one party can also change the next one's call. The look ahead follows that, but the forecast keeps the tables that they're being called to now.

**Time and size**
- A day can't run past midnight, and its time never goes back past its latest change. If the device's clock is put back further, visits aren't timed until it catches up, and buses and closing go by the board's time. Today warns of that. Closing the day and opening it again starts from the device's time.
- At 1920 by 1080 the wall shows about 32 tickets, and the rest need scrolling.
- A click is slower in a crowded room. At eight tables it should take under half a second with 30 waiting, and two seconds with 60. Four-hour visits in a room that's open until 23:00 took up to 0.6 s with 30. No test enforces these times, but `stet profile site/src/desk.tests --only "eight tables"` measures them.

## The code

site/src/desk.stet has the page's state, site/src/views/ has the screens, and site/src/rules/ has the rules. Each file of rules begins by saying what it's for. Start with the claims on `Board.apply` in board.stet, which makes every change, and on `propose` in shortening.stet. What only an older build's saves need is in old_saves.stet.

A test goes in the .tests file that's named for its module or its subject. Its helpers are in rules/day_fixtures.tests for one rule, rules/board_fixtures.tests for whole days, and views/driver.tests for the page. The spec functions, the slow model in waiting_model.tests and `leave_visits_alone` check the code, so never merge them with it.

saved/ records the layout of what the browser keeps, and proofs/ keeps the proofs that took long to find. `stet release` writes the site to site/dist.
