# Visiting Room Table Board

A board for a crowded prison visiting room. It seats waiting families, tells each one when to expect a table and why, and shares out shortened visits by stated rules. It's a web page with no server, written in Stet. Stet's pages are experimental, and this one has been tried only in Chromium.

    stet run --watch    # serves it at http://127.0.0.1:8080 (needs Node 22.15 or later)
    stet test           # runs the tests
    stet prove          # proves the claims
    stet release        # writes the site to site/dist

## Using it

The page opens on a practice day with made-up families. Move its clock yourself, or press **Watch it run**. **Use my own room** switches to a separate board that follows the device's clock.

- **Today** is the coordinator's screen. Add each arrival, check it, and take the steps under **Do now**. Choose a family to read or print its slip, correct its details, seat it by hand or record that it left. Close the day at the end.
- **Wall screen** is for the waiting area. Open it in a second window of the same browser. It shows tickets, and no names.
- **Families** lists what each family is owed. **Record** has each decision with its reason.
- **Rules** sets the times, the order of priorities and the tables, and backs up your own room.

Everything stays in the browser, unencrypted, and anyone who can use that browser can read it. Undo takes a step's lines out of the record too, so the record isn't proof against tampering.

## The rules it keeps

1. No visit is proposed for shortening before its guaranteed minutes are up.
2. No visit is proposed for shortening unless a waiting party can use that table.
3. A family that was shortened last time is chosen only when no other eligible party remains.
4. A table never has more visitors than seats.
5. Lost minutes are carried forward to the family's next visits.

The brief leaves the rest open, and these are the choices made here.

- **Can use** means that the party has been checked, fits the table, has its access needs met there, and would get at least 10 minutes before closing time or its walk to the last bus.
- **Eligible** means that rules 1 and 2 allow it, that the family hasn't been asked already, and that its visit would outlast the goodbyes. Rule 3 is kept strictly: while any unprotected visit is eligible, a protected family isn't asked, even if only its table would help. The waiting party then waits longer.
- A visit is shortened only for a party that has no table free or due free soon. The table is held for that party. If it stops needing the table during the goodbyes, the family may stay.
- The room's priorities are compared in order. A full tie goes against the later arrival.
- The queue is in order of arrival, after parties that a table is held for and those whose last bus is close. An earlier party may wait for a table that's due free soon, if that gets a later one a table too.
- Minutes are owed when a visit is shortened, stopped by staff, or cut by the bus or closing time. A party that gets no table is owed a whole visit. One that chooses to leave gives up the usual minutes that were on offer. Time after a visit was due to end isn't counted against the family.
- Owed minutes lengthen both the next visit and its guarantee, up to a limit for each visit. The rest stays owed.
- Only being asked to finish, or being stopped by staff, counts as shortened. Going home without a visit doesn't use up that protection.
- A family is known by its name, ignoring capitals. A day can't run past midnight.
- Expected times suppose that nobody else arrives, that a check takes 10 minutes, and that the board's advice is followed.

## What's proved

These hold for every input, in calls that return. The claims are in site/src/rules/.

- **Rules 1, 2 and 3** hold for every proposal, and only the current proposal can be taken up (shortening.stet, day.stet).
- **Rule 4** holds for every table, however it's changed, and the table also meets its party's access needs (table.stet).
- If an unprotected, eligible visit could make room for a party that has no table coming, there is a proposal. No other visit that could make room ranks before the chosen one. Finding who has a table coming, and working out the ranks from the priorities, are only tested.
- A visit is due to end early only for a notice, the last bus or closing time, and no time is planned for after the family has to leave.
- **Rule 5, step by step.** Unless a family chooses to leave, it ends a visit owed what it was owed before, plus a usual visit, less the minutes that it had. That's what goes in the register, a party arrives with what the register says, and its visit and guarantee are longer by that much, up to the room's limit. Joining those steps up across days, corrections and closing is only tested.

## What's only tested

- Matching parties to tables, against a search of every arrangement in small rooms.
- The queue's order, held tables, expected times, the reasons given, the slips and the record. Generated days check that following the advice gives the times that were forecast.
- All that the page shows, and its forms, saving, backups, Undo and use from two windows. Printing isn't tested.

## The code

site/src/rules/ has the rules, with no state or views. site/src/desk.stet has the state, and site/src/views/ has the screens. saved/ records the layout of what's kept in the browser.

The page uses Stet's look, icons, dialog, toasts, tabs, tooltips, combobox, uploads, data_table, sortable and undo. It leaves out sortable's board for moving parties, since the rules set the queue's order and dragging would suggest otherwise. It leaves out MultiSelect, since three access needs are quicker to tick, and menus, since each way of leaving needs its consequence written beside it.
