# Reviews

## 2027-01-09, of e4a4edf

I read the rules, their claims and the views, and drove the page in the simulated browser and in Chromium. I tried moves during goodbyes and to held tables, late corrections, a day left open overnight, Undo after a restore, double clicks, odd names, full storage, a second window with 40 tickets on the wall, and a register of 4,000 families. I also ran 240 generated days in the default room with all advice taken, and 800 with random moves, corrections and changes of the rules. Nothing panicked, and I saw no break of the brief's three rules: the guarantee and a party to use the table, protection, and seats.

Each case is in your own room, opened at 09:00 with the default rules. Tables have 4 seats and no features, and a party is of 2, is owed nothing and is checked as it arrives, unless it says otherwise.

### Bugs, worst first

**1. A later arrival is called to the empty table, while an earlier one that can't wait is kept waiting for nothing.**

- **Input:** There are three tables, and table 3 has 2 seats. Ames sits at table 2 and Bell at table 3 at 09:00. At 09:50 Cole (last bus 10:30), Dunn (4 people, last bus 10:35) and Egan (4 people, no bus) arrive, in that order.
- **Right answer:** Dunn sits down before Egan. It's ahead in the queue, and they can use the same tables. README.md lets an earlier party wait "if that gets a later one a table too", but Dunn's waiting gets nobody one: Dunn could have table 1 now, with Egan at table 2 and Cole at table 3 at 10:00.
- **What it did:** Do now says "Seat Egan at table 1". Dunn is marked "Can't wait", and its slip says that it has priority and one party ahead of it. It sits from 10:00 to 10:20, and so has 20 min in place of 30. Egan goes first with no buses too.
- **With three like tables:** Ames sits at table 1 at 09:00, and Bell and Cole at tables 2 and 3 at 09:15. At 09:53 Dunn (last bus 10:40) and Egan (last bus 10:45) arrive, and Cole is asked to finish for Egan. Then Fox arrives, and Bell chooses to leave. Fox is called to table 2, and Dunn, who can't wait, is told 10:00.
- **How often:** 99 times, on 78 of the 240 days, each of 30 families in three hours. In 35 of those, the party that was passed had a close bus.

**2. Setting a later closing time wipes out minutes that a family is owed for a visit that's already over.**

- **Input:** Ames sits down at 15:40, and the room closes at 16:00. Nobody presses Finish, and the day is left open. Next morning the coordinator saves that day's closing time, 17:00, under Rules, and then closes the old day.
- **Right answer:** Ames had 20 min and is owed 40, as it is if Rules is left alone. README.md says that time after a visit was due to end isn't counted against the family.
- **What it did:** It records a full visit, with no warning. The slip says "You had 1 h today, from 15:40 to 16:40" and "There are no minutes to carry forward". Undo of the new time is refused, even at once, and setting 16:00 again doesn't bring the minutes back. Done at 16:15 on the same day, it leaves Ames owed 25 min.

**3. A slip tells a family to finish early, and that it's owed nothing.**

- **Input:** There are two tables. Ames sits down at 09:00 and Bell at 09:10. Cole (last bus 10:30) arrives at 09:30, and Ames is asked to finish at 09:35. Bell chooses to leave at 09:32. Open Ames's slip before Cole is seated.
- **Right answer:** A slip that says to finish at 09:35 says that 25 min are owed and that Ames is protected next time, as it did at 09:30.
- **What it did:** It says "Please finish your visit by 09:35" and "There are no minutes to carry forward", and the line on protection is gone. Finished at 09:35, Ames is shortened and owed 25 min.

**4. Weiss gets what Weiß is owed.**

- **Input:** Weiß gives up waiting. Once the next day is open, Weiss is entered.
- **Right answer:** Weiss is a new family. README.md says that any difference but capitals, apostrophes and spaces makes another family.
- **What it did:** Weiss is marked "Owed 1 h" and "No visit last time".

### For the owner to decide

Each of these is allowed by README.md or by the claims, and could hurt someone. I saw each one.

1. **Should a party that can't wait give up an empty table to one that can?** Table 2 has 2 seats, and Ames is there until 10:00. At 09:50 Bell (last bus 10:25) arrives, and then Cole (4 people). Cole is called to table 1, and Bell's 20 min become 10. If Ames is a minute late to leave, Do now says to send Bell home.
2. **Should Undo always take back a restore?** Download a backup just after Ames sits down at 09:00. Ames is asked at 09:30 to finish at 09:35. At 09:36, restore the backup by mistake and press Undo. It's refused, so everything since the backup is gone, including an hour owed to a family that gave up.
3. **Should a move warn that it puts the family up for shortening?** Table 1 has 2 seats, and Ames has been there since 09:00. At 09:30 Bell (4 people, last bus 10:30) is called to table 2. Move Ames there, and Do now at once proposes taking 25 min from Ames, who would have had a full visit. The ticket says that moving never costs a minute.
4. **Should a family that moves in its goodbyes keep its minutes if it goes when it was told to?** Ames is asked to finish at 09:35, moves at 09:32, and leaves at 09:35. As "They chose to leave", it's owed nothing and isn't protected. Unmoved, it's shortened and owed 25 min.
5. **May a family move to a held table?** The ticket allows a table that a waiting party "was being called to". One that a visit was shortened to free is refused.
6. **Should a visit be cut for a party that still won't get one?** There's one table, the room closes at 10:30, and Ames sat down at 09:00. Bell and Cole arrive at 09:45. Ames is asked to give up 10 min because Cole would get no visit. The queue says "No table expected today" of Cole both before and after, and Bell could have waited.
7. **Should a seated family's name be correctable?** Ames is owed 1 h, and is seated as "Amse". It gets no made-up minutes, and the visit goes to a new family that can't be merged.
8. **Should a whole visit be so easy to owe twice?** Undo of a seating is allowed 55 min later, and the family can then be sent home owed 1 h. If the day is closed and opened again on the same date, and it gives up again, it's owed 2 h.
9. **Should the wall fit every ticket?** At 1920 by 1080 it shows about 32 without scrolling, and nobody is at a locked window to scroll it.
