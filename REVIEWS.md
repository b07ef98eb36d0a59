# Reviews

## 2027-01-09, of e4a4edf

I read the rules, their claims and the views, and drove the page in the simulated browser and in Chromium. I tried moves during goodbyes and to held tables, late corrections, a day left open overnight, Undo after a restore, double clicks, odd names, full storage, a second window with 40 tickets on the wall, and a register of 4,000 families. I also ran 240 generated days in the default room with all advice taken, and 800 with random moves, corrections and changes of the rules. Nothing panicked, and I saw no break of the brief's three rules: the guarantee and a party to use the table, protection, and seats.

Each case is in your own room, opened at 09:00 with the default rules. Tables have 4 seats and no features, and a party is of 2, is owed nothing and is checked as it arrives, unless it says otherwise.

### Bugs, worst first

**1. A later arrival is called to the empty table, while an earlier one that can't wait is kept waiting for nothing.**

- **Input:** There are three tables, and table 3 has 2 seats. Ames sits at table 2 and Bell at table 3 at 09:00. At 09:50 Cole (last bus 10:30), Dunn (4 people, last bus 10:35) and Egan (4 people, no bus) arrive, in that order.
- **Right answer:** Dunn sits down before Egan. It's ahead in the queue, and they can use the same tables. README.md lets an earlier party wait "if that gets a later one a table too", but Dunn's waiting gets nobody one: Dunn could have table 1 now, with Egan at table 2 and Cole at table 3 at 10:00.
- **What it did:** Do now says "Seat Egan at table 1". Dunn is marked "Can't wait", and its slip says that it has priority and one party ahead of it. It sits from 10:00 to 10:20, and so has 20 min in place of 30. Egan goes first with no buses too.
- **With three like tables:** Ames sits at table 1 at 09:00, and Bell and Cole at tables 2 and 3 at 09:15. At 09:53 Dunn (last bus 10:40) and Egan (last bus 10:45) arrive, and Cole is asked to finish for Egan. Then Fox arrives, and Bell chooses to leave. Fox is called to table 2, and Dunn, who can't wait, is told 10:00.
- **How often:** 99 times, on 78 of the 240 days, each of 30 families in three hours. In 35 of those, the party that was passed had a close bus.

**2. Setting a later closing time wipes out minutes that a family is owed for a visit that's already over.**

- **Input:** Ames sits down at 15:40, and the room closes at 16:00. Nobody presses Finish, and the day is left open. Next morning the coordinator saves that day's closing time, 17:00, under Rules, and then closes the old day.
- **Right answer:** Ames had 20 min and is owed 40, as it is if Rules is left alone. README.md says that time after a visit was due to end isn't counted against the family.
- **What it did:** It records a full visit, with no warning. The slip says "You had 1 h today, from 15:40 to 16:40" and "There are no minutes to carry forward". Undo of the new time is refused, even at once, and setting 16:00 again doesn't bring the minutes back. Done at 16:15 on the same day, it leaves Ames owed 25 min.

**3. A slip tells a family to finish early, and that it's owed nothing.**

- **Input:** There are two tables. Ames sits down at 09:00 and Bell at 09:10. Cole (last bus 10:30) arrives at 09:30, and Ames is asked to finish at 09:35. Bell chooses to leave at 09:32. Open Ames's slip before Cole is seated.
- **Right answer:** A slip that says to finish at 09:35 says that 25 min are owed and that Ames is protected next time, as it did at 09:30.
- **What it did:** It says "Please finish your visit by 09:35" and "There are no minutes to carry forward", and the line on protection is gone. Finished at 09:35, Ames is shortened and owed 25 min.

**4. Weiss gets what Weiß is owed.**

- **Input:** Weiß gives up waiting. Once the next day is open, Weiss is entered.
- **Right answer:** Weiss is a new family. README.md says that any difference but capitals, apostrophes and spaces makes another family.
- **What it did:** Weiss is marked "Owed 1 h" and "No visit last time".

### For the owner to decide

Each of these is allowed by README.md or by the claims, and could hurt someone. I saw each one.

1. **Should a party that can't wait give up an empty table to one that can?** Table 2 has 2 seats, and Ames is there until 10:00. At 09:50 Bell (last bus 10:25) arrives, and then Cole (4 people). Cole is called to table 1, and Bell's 20 min become 10. If Ames is a minute late to leave, Do now says to send Bell home.
2. **Should Undo always take back a restore?** Download a backup just after Ames sits down at 09:00. Ames is asked at 09:30 to finish at 09:35. At 09:36, restore the backup by mistake and press Undo. It's refused, so everything since the backup is gone, including an hour owed to a family that gave up.
3. **Should a move warn that it puts the family up for shortening?** Table 1 has 2 seats, and Ames has been there since 09:00. At 09:30 Bell (4 people, last bus 10:30) is called to table 2. Move Ames there, and Do now at once proposes taking 25 min from Ames, who would have had a full visit. The ticket says that moving never costs a minute.
4. **Should a family that moves in its goodbyes keep its minutes if it goes when it was told to?** Ames is asked to finish at 09:35, moves at 09:32, and leaves at 09:35. As "They chose to leave", it's owed nothing and isn't protected. Unmoved, it's shortened and owed 25 min.
5. **May a family move to a held table?** The ticket allows a table that a waiting party "was being called to". One that a visit was shortened to free is refused.
6. **Should a visit be cut for a party that still won't get one?** There's one table, the room closes at 10:30, and Ames sat down at 09:00. Bell and Cole arrive at 09:45. Ames is asked to give up 10 min because Cole would get no visit. The queue says "No table expected today" of Cole both before and after, and Bell could have waited.
7. **Should a seated family's name be correctable?** Ames is owed 1 h, and is seated as "Amse". It gets no made-up minutes, and the visit goes to a new family that can't be merged.
8. **Should a whole visit be so easy to owe twice?** Undo of a seating is allowed 55 min later, and the family can then be sent home owed 1 h. If the day is closed and opened again on the same date, and it gives up again, it's owed 2 h.
9. **Should the wall fit every ticket?** At 1920 by 1080 it shows about 32 without scrolling, and nobody is at a locked window to scroll it.

## 2027-01-09, second review, of b28d447

I looked where the first review didn't, and didn't try its cases again. The numbers go on from its own. I compared the reason for each cut with what happens if that cut and all later ones are ignored, on 1,000 generated days in the default room and 150,000 small rooms. In Chromium I tried a device clock that's put back, Undo on a later day, held tables beside empty ones, and removing a table. Each case below was seen there, and is set up as in the first review.

I found nothing wrong with a killed browser, backups that are cut short or chosen twice, boards saved by the first build, what Erase leaves in storage, half-typed times and odd numbers, double clicks that land on another button, printing in dark mode, or the width on a phone. A click takes 0.2 s with 20 tables and 60 waiting, and 1 s with 40 and 100. Nothing panicked.

### Bugs, worst first

Bugs 5 and 6 keep to the letter of the look ahead in README.md, so no claim is broken. But what the family is told is false, and a visit is cut because of it.

**5. A visit is cut for a family, and the cut costs that family its own visit.**

- **Input:** There are two tables, and table 2 has 2 seats. The room closes at 10:30. Ames sits at table 1 at 09:00, and Bell at table 2 at 09:05. At 09:45 Cole arrives, and then Dunn (4 people). Take all the advice.
- **Right answer:** Ames isn't cut for Dunn. If the proposal is ignored, the board itself seats Dunn at table 1 at 10:00 and Cole at table 2 at 10:05. Ames and Bell have full visits, Dunn has 30 min and Cole 25.
- **What it did:** Do now says "Dunn would get no visit, and so can't wait", and asks Ames to finish at 09:50. Cole gets the table, and Dunn is sent home at 10:21 with no visit. Dunn's slip says "if no more visits were shortened, you would get no visit", which is the reverse of the truth.
- **With time to spare:** The room closes at 11:30, Ames sits down at 09:15 and Bell at 09:20, and the other two arrive at 09:50. Left alone, all four have full visits, and Dunn sits down at 10:15. The board takes 20 min from Ames, saying that "Dunn would still sit down sooner". Dunn sits down at 10:55, and has 35 min.

**6. A visit is cut because a family with a bus "would get no visit", when it would have had a full one.**

- **Input:** There's one table, and Ames sits down at 09:00. At 09:30 Bell arrives, and then Cole (last bus 11:15).
- **Right answer:** Nobody is asked to finish, as the Rules screen promises when everyone can wait. If the proposal is ignored, Cole goes first once its bus is close, and sits from 10:00 to 11:00. Bell then sits down, within the longest wait, and all three have full visits.
- **What it did:** Do now, the record and Cole's slip say that Cole would get no visit. Ames is asked to finish at 09:35, and loses 25 min.
- **The other way round:** The room closes at 11:00, and Ames sits down at 09:15. At 09:35 Bell (last bus 10:30), Cole and Dunn (last bus 11:10) arrive. Cole is told "No table expected today" and gets none, but it's the only one of the three that isn't marked "Can't wait".

**How often, for 5 and 6 together:** On 600 of the generated days, of 20 to 50 families with all advice taken at once, there were 4,536 cuts. In 531, the party that was named could have waited: with no more cuts or arrivals, it got its guaranteed minutes within the longest wait. In 54, one that "would get no visit" got a full one.

**7. If the device's clock is put back, the board stops without saying so, and visits are counted wrongly.**

- **Input:** The device is an hour fast. Open the day when it shows 10:00, and then correct it to 09:00. Enter Bell (last bus 10:20). Enter and seat Ames, and close the day at 10:00.
- **Right answer:** Bell is let in, and Ames has had its hour, since the page says that the board "will follow this device's clock". If it can't, it should warn, as it does when the date is wrong.
- **What it did:** The clock at the top shows 09:00, after a reload too, and there's no warning. Bell is refused with "That bus leaves too soon for a visit". Ames's slip says that it's due to end at 11:00. After its hour at the table, the record says "Room closed, after 0 min. 1 h carried forward."

### For the owner to decide

10. **Should Undo warn before it wipes out minutes that are owed?** Ames sits down at 09:00, and the day is closed at 09:10, so it's owed 50 min. Next morning, in the same window, Undo is pressed by mistake, and the day is closed again. Ames now has a full visit and is owed nothing. Undo doesn't say what it took back, and there's no Redo.
11. **Should a held party take another empty table, if that saves a cut?** There are three tables, and table 2 has 2 seats. Cole, Bell and Ames sit at tables 1, 2 and 3 at 09:00, with Ames entered first. Cole is cut for Dunn (arrives 09:30, last bus 10:30). At 09:35 Cole finishes, Bell chooses to leave, and Egan (4 people, last bus 10:30) arrives. The board seats Dunn at table 1, leaves table 2 empty, and proposes taking 20 min from Ames for Egan. Seat Dunn at table 2 by hand, and Egan is called to table 1 at once.
12. **Should a family be told that it may stay when it's about to be asked again?** There's one table. Bell (last bus 10:20) and Cole (last bus 10:30) arrive at 09:30, and Ames is asked to finish at 09:35 for Bell. Bell gives up at 09:34. The page shows both "Tell Ames that they may stay. The table is no longer needed" and "Ask Ames to finish at 09:39".
13. **Should a removed table keep its row in Through the day?** Ames moves from table 8 to table 2 at 09:20, and table 8 is then removed. The first part of the visit is no longer shown, and nor is any visit that finished there.
