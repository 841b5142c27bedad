# Reviews

## 2027-01-08, of 1482a45

### What I tried
- **Lists, on the built server.** 1,484 lists, with drawn lengths, gaps, misses and changes to the places kept, agreed with a model written from the ticket. Six markings raced a change of the setting 100 times, and one counted each time. A kill and a restart lost nothing.
- **People.** A visitor, another child's parent, a demoted teacher, a withdrawn invitation whose address was used again, a repeated save, and 600 invitations in a row.
- **Text and plans.** Two dozen odd pastes, as the class's words and as a child's own, and corrections that meet a start and own words.
- **The largest class.** With 300 children, 1,600 words, 100 own words each and a year of lists, the overview took 1 s. In four-byte letters, with six lists each, it took 5 s.
- **The page, in scenes.** A list that changes during a test, with the tab open, hidden, offline or reloaded. A session that ends mid-test, two people in Settings, rows that shift under a dialog, moving words, Undo and paging.

### Bugs, worst first
**1. After a reload, ticks for a list that has since changed are saved, and not refused.**
- *Input:* TICKET.md's case 6, with a reload. Ann opens list 3 and ticks all of "ant, bee, cat, dog". The setting goes from 0 to 2. Her tab reloads, as a phone's may. She presses "Finish the test" and "Save marks".
- *Right answer:* the save is refused, as it is without the reload. TICKET.md says that "ticks for a list that it has changed are refused", and NOTES.md that ticks outlast a reload.
- *What it did:* it kept her ticks for "ant, bee", dropped those for "cat, dog", and saved 2 out of 4. "ibis" and "jay", which Mia was never asked, are marked as missed for good. The page shows the new words, and its usual question names them as ones to try again, but nothing says that the list changed. The same happened to an own word that Mia was given before the reload.

**2. A word that was the child's own when their start was picked can be passed over by that pick.**
- *Input:* the class has "siad, bee, cat, dog, eel", in lists of 3. Mia is given "said" as her own, and is then started at "cat". The teacher corrects "siad" to "said", which leaves only "bee" passed over, and then removes "said" from Mia's own words.
- *Right answer:* only "bee" is passed over, her list is "said, cat, dog", and 4 are still to come. That's rule 16. NOTES.md also says that a word which is corrected to one of the child's own doesn't stay passed over.
- *What it did:* "said, bee" are passed over, her list is "cat, dog, eel", and 3 are still to come, so she never meets "said". The model in src/plans_model.tests gives this answer too.

**3. Case 6 usually gets the wrong message.** This is small, since nothing wrong is saved.
- *Input:* Ann is ticking "ant, bee, cat, dog" when the setting goes from 0 to 2. Twenty seconds later she presses "Finish the test" and "Save marks".
- *Right answer:* "The teacher has just changed this list. Check it, and save again.", as case 6 says.
- *What it did:* "That wasn't saved, because this has changed since you opened it. Please check it and try again." The case's test gets the ticket's words, but it changes the setting just before the last press.

### For the owner to decide
README.md or NOTES.md allows each of these, or is silent. I saw each, and it could hurt someone.
- **Kept places can stop a struggling child's checks all year.** With lists of 10, a gap of 3 and 400 words, a child missed the same 5 words each week and got the rest right. After 36 lists at 0 places, they had mastered 90. At 5 places they had had no check, and had 0 mastered and 180 learned. Nothing tells the teacher why. Should a check that has waited long get a place?
- **A mistyped address that has an account gets the child at once,** with no mail and no question. The teacher also learns the name on that account.
- **A word can be mastered in a minute,** since lists can be marked one after another and the last checks are brought forward. Those marks can't be taken back.
- **"Polish, polish" and "March, march" each keep only the first.** For a class, the page counts the words that it skipped, and doesn't name them.
- **Some look-alikes share a list:** "o'clock" and "oʼclock" (U+02BC), "cat" in Latin and in Cyrillic letters, and the Turkish "ışık" and "Işık", which differ only in a capital.
- **Pasting "Week 1: ant, bee, cat" adds the one word "Week 1",** with the rest as its sentence. A spreadsheet's grid of words likewise adds only its first column.
- **A correction can pass over a word that wasn't.** Mia's start passes over "ant", which she's then given as her own. The class's "ant" is corrected to "aunt", and "aunt" is passed over.
