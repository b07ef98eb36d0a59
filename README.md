# Visiting Room Table Board

A board for a crowded prison visiting room. It seats waiting families, tells each one when to expect a table and why, and shares out shortened visits by stated rules. It's a web page with no server, written in Stet. Stet's pages are experimental, and this one has been tried only in Chromium.

    stet run --watch    # serves it at http://127.0.0.1:8080 (needs Node 22.15 or later)
    stet test           # runs the tests
    stet prove          # proves the claims
    stet release        # writes the site to site/dist

## Using it

The page opens on a practice day with made-up families. Move its clock yourself, or press **Watch it run**. **Use my own room** switches to a separate board that follows the device's clock.

- **Today** is the coordinator's screen. Add each arrival, check it, and take the steps under **Do now**. Choose a family to read or print its slip, correct its details, seat it by hand, move it to another table or record that it left. Close the day at the end. Its figures count a visit that the bus, closing or the family's own choice ended as **Ended otherwise**.
- **Wall screen** is for the waiting area. Open it in a second window of the same browser, and press **Lock this window**. That window then shows only the tickets, the clock and any practice notice, with no names or controls. It keeps to the board that it was locked on, after a reload too, until it's closed.
- **Families** lists what each family is owed. **Record** has each decision with its reason. Any name in either can be erased, unless its family is on the day's board. Correcting a name moves that party's lines for the day to the new name. Lines that an older build left under a corrected spelling are erased by that spelling.
- **Rules** sets the times, the order of priorities and the tables, and backs up your own room.

Everything stays in the browser, unencrypted, and anyone who can use that browser can read it. Undo takes a step's lines out of the record too, so the record isn't proof against tampering.

An open day's time never goes back past its latest change. **If the device's clock is put back further, visits aren't timed until it catches up,** and buses and closing are judged by the board's time. Today warns of that, and gives both times. Closing the day and opening it again starts from the device's time.

Undo doesn't expire, but it's refused if it would leave a family seated, at any table, with fewer minutes counted as had. On the practice day Undo can also put the clock back, and those minutes then never passed.

## The rules it keeps

1. No visit is proposed for shortening before its guaranteed minutes are up.
2. No visit is proposed for shortening unless a waiting party can use that table.
3. A family that was shortened last time is chosen only when no other eligible party remains.
4. A table never has more visitors than seats.
5. Lost minutes are carried forward to the family's next visits.

A visit is also never proposed for shortening unless a party that can't wait, and can use that table, would sit down sooner for it or faces no visit. Nor is it proposed if that would leave another party with no visit.

- **The look ahead** is what the board would really do if nobody else arrived or were checked, no more visits were shortened, and all other advice were taken on time. So a party goes first in it once its bus is close, and waits for another table if that gets a later party one.
- **A party can't wait** if the look ahead gives it no visit, or fewer than the room's guaranteed minutes, not counting any being made up, or seats it more than the **Longest wait** after it arrived. That's from 0 to 240 minutes, and starts at 90, in saved rooms too. At 0, nobody without a table coming can wait.
- A visit is proposed only if its table can be used by a party that has none coming and can't wait. The proposal names the first such party in turn.
- **The neediest party** for that table is the one that's named, with one exception. If its having the table would leave a party ahead of it unable to wait, which has none coming and can use this one, the first of those is the neediest instead.
- **A cut has to help.** Looking ahead as if the neediest party had the table, the named party has to sit down sooner. If it faces no visit, the visit may be proposed anyway, since it can take two cuts to seat it. Either way, **nobody may be left with no visit who would get one without the cut.** The room's priorities choose among the visits that are left, and **Who could make room** lists only those.
- **The table keeps to the queue where that sets nobody back.** Each party ahead of the neediest that has no table coming and can use this one is tried in turn, by looking ahead as if the table were held for it. It's held for the first that sets nobody back, or else for the neediest. A party is **set back** if it would sit down later than if the neediest had the table, and would also be unable to wait. No visit counts as later than any time, but not as later than no visit.
- Once a family has been asked, it isn't let off because the look ahead changes. The notice also stands if the party that can't wait leaves, while the party that the table is held for still needs it.
- **No visit last time goes first.** The queue has the parties that a table is held for, then those whose last bus is close, then the families whose latest earlier day ended with "No visit", and then the rest. The last two are each in order of arrival. Giving up today neither earns that place for today nor loses it, and nor does being taken off the board. A corrected name brings its own family's standing.

A seated family can be **moved** to an empty table, any number of times, until its time is up. However often it moves, it has one visit, and moving never costs it a minute that it has coming or is owed. Every other seated family stays at its own table.

- The visit keeps its ticket, start, end, guarantee and made-up minutes, and the old table is free at once.
- The new table may be one that a waiting party was expected at, or was being called to. The board never suggests a move, and neither the look ahead nor the expected times suppose one.
- The record has a line for each move, and **Through the day** shows each part of the visit on its own table's row.

The brief and the tickets leave the rest open, and these are the choices made here.

- **Can use** means that the party has been checked, fits the table, has its access needs met there, and would get at least 10 minutes before closing time or its walk to the last bus.
- **Eligible** means that rules 1 and 2 allow it, that the family hasn't been asked already, and that its visit would outlast the goodbyes. Rule 3 is kept strictly: while any unprotected visit is eligible, a protected family isn't asked, even if only its table would help, and the other is only of use to parties that can wait, or cutting it wouldn't help. The waiting party then waits longer.
- A party has a **table coming** if one that's free or due free soon is going to it. If the party that a table is held for stops needing it during the goodbyes, the family may stay, unless its going would spare a protected family that's saying goodbye too. The protected one then stays. Rule 3 and the room's priorities aren't otherwise weighed again during the goodbyes.
- **Nobody can move to a table that's held** for a waiting party, even while that party is being called to it, since a visit was shortened to free it. A move is also refused if the table has too few seats or doesn't meet the family's needs. Every empty table is offered, and the page says why if it won't do.
- **A family that moves during its goodbyes may stay,** by rule 2, so its end goes back to what it was before it was asked, and it doesn't count as shortened. The old table stays held for the waiting party. The exception is as above: if its going from the new table would spare a protected family that's saying goodbye, its notice stands. At its new table a family can be asked to finish like any other.
- In **Through the day**, a part that a family has moved on from is drawn as finished, and only the last part is marked as shortened.
- The room's priorities are compared in order. A full tie goes against the later arrival.
- An earlier party may wait for a table that's due free soon, if that gets a later one a table too. Each party with a table coming, in turn, sits down as soon as it can without costing any of them a table, or one ahead of it any time. An empty table is sooner than one that's still to be cleared.
- The queue marks every checked party that can't wait, even one that has a table coming or that no table suits. A party that faces both too few minutes and too long a wait is said to face the first. If the table goes to an earlier party that's the neediest, the proposal says that it couldn't wait otherwise, but not what it would face. Of any other, it says that it's ahead in the queue.
- **Do now** names each visit that's left alone as no help, and says who would sit down no sooner or be left with no visit. It does so even while another is proposed, but leaves out a protected one that rule 3 spares anyway. A protected visit that would help is still listed under **Who could make room**, after the rest.
- A day that ended with a family's giving up ended with "No visit", so the family goes first on its next day. That place doesn't change the order among held tables or close buses.
- Minutes are owed when a visit is shortened, stopped by staff, or cut by the bus or closing time. A party that gets no table is owed a whole visit. One that chooses to leave gives up the usual minutes that were on offer. Time after a visit was due to end isn't counted against the family. An earlier bus or closing time that's entered late ends a visit then, and the minutes so far count as had.
- A visit can be lengthened up to the minute that it's due to end. After that, no change of rules or details moves its end, or why it ended. Only Undo takes back a mistaken time that has ended a visit.
- A day, from opening to closing, is worth one usual visit to a family. One that went without a table may be entered again, with a new ticket and the history that it first arrived with. How that ends replaces the giving up everywhere but in the record, unless it's taken off the board. One that has sat at a table and finished is refused. Correcting a waiting party's name follows the same rules, and it keeps its ticket. One that's too late to be entered is owed nothing.
- Owed minutes lengthen both the next visit and its guarantee, up to a limit for each visit. The rest stays owed.
- Only being asked to finish, or being stopped by staff, counts as shortened. Going home without a visit, or with less than 10 minutes at a table, doesn't use up that protection. Nor does a visit that closing or the bus ends before its guaranteed minutes are up, counting those being made up.
- A family is known by its name. Names are the same if they differ only in capitals, in the apostrophes ' ’ and ‘, or in how many spaces are between words. **Any other difference makes another family,** as with ONeil for O'Neil, a hyphen, an accent, or the Turkish IŞIK for Işık. Families can't be merged, and a seated party's name can't be corrected.
- Two families of the same name that an older build saved apart stay apart, each found by its own spelling. A third spelling finds the one that sorts first.
- Choosing a suggested name fills in last time's details, but never over any that were entered. A day can't run past midnight.
- Expected times suppose that nobody else arrives, that a check takes 10 minutes, and that the board's advice is followed. They and the look ahead both suppose that those who are being called now sit down first, and that the other steps are taken in the order that **Do now** lists them. Another order can give a party a different table, and so change a later party's time. Seating one party can also change the next one's call. The look ahead follows that, while expected times give each the table that it's being called to now.

## What's proved

These hold for every input, unless the code stops with an error or never finishes. The claims are in site/src/rules/. Start with those on `Board.apply`, which makes every change that the coordinator asks for.

**Shortening: rules 1, 2 and 3**
- All three hold for every proposal, and a family is only asked to finish when the current proposal is taken up. It's then given the whole of its goodbyes, and the table is held for the waiting party.
- Rule 2 goes on holding afterwards. Whatever changes, and as time passes, a family is only saying goodbye while its table is held for a waiting party that can use it. Nobody else can be seated at a held table or moved to it, and none is held for a party that's out of time.
- No unprotected family is let off its goodbyes while a protected one is left saying goodbye for a party that could have had its table.
- **Do now** has a proposal just when it would help to cut an eligible visit that isn't about to end, and rule 3 allows it. Of the visits that it would help to cut, it's the first by the room's priorities.
- A proposal names the first party in the look ahead that can't wait, has no table coming and can use this one, and says what it faces. The look ahead seats that party sooner for the cut. If it faces no visit, it may still get none.
- With the table held as proposed, the look ahead still gives a visit to every party that it gave one without the cut.
- The table is held for the first party in the look ahead that has none coming, can use this one and sets nobody back. That's the named party or one ahead of it. If it's ahead and is the neediest, it couldn't wait if the named party had the table. Which reason the page then shows is only tested.
- A visit counts as shortened, once, just when the family was asked to finish or staff stopped it early. One that had all of its time never does.

**The look ahead**
- It counts each checked party once, and no other. Any visit that it gives is at a table that the party can use, once that's free, and no two share a table. Each stays for its whole visit, or until it must leave.
- **That it's what the board would really do is only tested,** and so is who gets a visit in it, and when. It's worked out with the board's own calls and seating. What's proved about proposals takes its answers as given.
- A party is judged unable to wait just when the look ahead gives it no visit, too few minutes or too long a wait.

**Tables and the queue: rule 4**
- No table has more visitors than seats, however it's changed, and it meets its party's access needs.
- Parties with a table held or a close bus are first in the queue. Then come those marked as having had no visit last time, and then the rest, each in order of arrival. Which families get that mark is only tested.
- A table that's coming to a party is one that it can use, that's free or due free soon, and that isn't held for another or coming to another.
- A checked party has no table coming only if there's no such table for it, or if giving it one would leave a party ahead of it without.
- No party with a table coming could have a sooner one, unless another lost its table or one ahead of it had a later one.
- Seating or finishing one party leaves the other tables and the rest of the queue alone. It may only release a table that's no longer needed, or use that table to spare a protected family.

**Moving**
- A move is made just when the family is seated and has time left, and the table is empty, isn't held and suits it.
- The family is then at the new table and no other, and every other seated family is where it was. No visit begins or ends, and nothing changes in who is waiting or in **Families**. No other change moves a family.
- The move itself costs no minute. The visit keeps its ticket, start, end, guarantee and made-up minutes, and however the family leaves, it's owed just what it would have been.
- A family that's let off its goodbyes by moving ends no sooner, and each minute is still had or owed. But if it then chooses to leave, it can be owed less than if it hadn't moved.
- The proof doesn't cover what's proposed next. At its new table, a family may be asked to finish early when it wouldn't have been at the old one.
- A visit's parts add up to its length. Which table and times each part has is only tested.

**Carrying minutes: rule 5**
- Every visit that ends, and every party that's sent home, is entered in **Families**. Closing the day does that for everyone who is still here. A party leaves the board in no other way, unless it's taken off.
- Nothing else changes a family's entry, not even opening the next day, unless that family is erased.
- One day, from opening to closing, never adds more than one usual visit to what a family is owed, however often it's entered. One that has had its visit isn't on the board again that day.
- A family that leaves is owed what it was owed when the day opened, plus a usual visit, less the minutes that it had up to when it was due to finish. If it chose to leave, the usual minutes that were on offer count as had.
- A family gains protection just when it's asked to finish or stopped by staff. It stays protected if it has less than 10 minutes, or if closing or the bus ends the visit inside its guarantee. Any other ending uses the protection up.
- Whoever is here has the history that their own family began the day with, after a correction too, and no family is here twice. Their visit and guarantee are longer by what they're owed, up to the room's limit, and those lengths don't change once they sit down.
- A visit is due to end early only for a notice, or for the last bus or closing time as they stood when its time was up, and no time is planned for after the family has to leave. No change moves its end into the past.
- Once a visit's end has passed, no change moves it, or alters why it ended.

**Refusals**
- A refused change leaves the board as it was.
- An arrival is refused only if the day isn't open, it has no name, its family is here or has had its visit, or it has no time for one.
- A waiting party can sit at any empty table that it can use, unless that's held for another. The current proposal can always be taken up, any party can leave, and an open day can be closed.
- Undo's check fails just when a family would stay seated, at any table, with fewer minutes counted as had. That the button obeys the check is only tested. The check doesn't stop Undo from unseating a family, and a backup isn't put through it when it's restored.

### Where the proofs stop

- They don't say which spellings are the same family, or that a new family starts with nothing owed. Those are only tested.
- They're about a board that began as a new one. Undo, a backup and the browser's storage put a whole board in place, which is only tested. A file that's edited by hand can say anything about what's owed.
- They take the time and the coordinator's entries as given. That each button makes the right change is only tested.

## What's checked as it runs

A saved board or a backup isn't read if it overfills a table or doesn't meet its party's needs, has a notice that's inside the guarantee or that shortens nothing, counts time that hasn't passed, gives one ticket to two parties, or has anyone on a closed day.

## What's only tested

- Which of several tables that are equally soon a party is called to.
- That what a party is told it would face is what happens. Generated days are played out with no more cuts, and compared with the look ahead. Others compare the look ahead, the visits that could make room and the proposal with a slow model at every minute.
- That a proposal takes the parties in the queue's order, and which reason is given for a visit that's no help.
- Who had no visit last time, which is looked up again for those waiting whenever a board or a backup is read.
- That a second entry replaces the giving up in the recent visits, and in the day's list and figures.
- Boards that an older build saved. If a family had already been entered twice, it's owed what it was, and the day is counted once when its latest entry ends.
- Which lines of the record a correction moves, and which ones Erase removes.
- The order among held tables and close buses, and when a bus counts as close.
- When a correction, or a change to the tables or the rules, is accepted.
- That a move's line is in the record, and that the expected times, the slips, the wall and **Through the day** follow it.
- Expected times, the reasons given, the slips and the record. Generated days check that following the advice gives the times that were forecast, that a party is told of just the table that **Do now** calls it to, and that the saved board reads back the same.
- All that the page shows, including the warning about the clock, and its forms, saving, backups, Undo, printing and use from two windows. That includes that a locked window never shows a name: a test allows it only the wall's own words, while another window is used at random.

## The code

site/src/rules/ has the rules, with no state or views, and promises.stet there defines the terms in the board's claims. site/src/desk.stet has the state, and site/src/views/ has the screens. saved/ records the layout of what's kept in the browser, and proofs/ keeps the proofs that took long to find.

Expected times look ahead for every cut that might be proposed later, so a click is slower in a crowded room. At eight tables it should take under half a second with 30 waiting, and two seconds with 60. The default lengths leave plenty to spare, but visits of four hours in a room that's open until 23:00 took from 0.3 to 0.6 s with 30. No test enforces those limits, but `stet profile site/src/desk.tests --only "eight tables"` times it.

The page uses Stet's look, icons, dialog, toasts, tabs, tooltips, combobox, uploads, data_table, sortable and undo. It leaves out sortable's board for moving parties, since the rules set the queue's order and dragging would suggest otherwise. It leaves out MultiSelect, since three access needs are quicker to tick, and menus, since each way of leaving needs its consequence written beside it.
