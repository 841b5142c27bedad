# Reviews

Bugs 1 to 5 have since been fixed, and so has the pasting of numbered lists. Bug 6 and the other questions stand as built, and are among README.md's limits.

## 2027-01-08, of 1482a45

### What I tried
- **Lists, on the built server.** 1,484 lists, with drawn lengths, gaps, misses and changes to the places kept, agreed with a model written from the ticket. Six markings raced a change of the setting 100 times, and one counted each time. A kill and a restart lost nothing.
- **People.** A visitor, another child's parent, a demoted teacher, a withdrawn invitation whose address was used again, a repeated save, and 600 invitations in a row.
- **Text and plans.** Two dozen odd pastes, as the class's words and as a child's own, and corrections that meet a start and own words.
- **The largest class.** With 300 children, 1,600 words, 100 own words each and a year of lists, the overview took 1 s. In four-byte letters, with six lists each, it took 5 s.
- **The page, in scenes.** A list that changes during a test, with the tab open, hidden, offline or reloaded. A session that ends mid-test, two people in Settings, rows that shift under a dialog, moving words, Undo and paging.

### Bugs, worst first
**1. After a reload, ticks for a list that has since changed are saved, and not refused.**
- *Input:* TICKET.md's case 6, with a reload. Ann opens list 3 and ticks all of "ant, bee, cat, dog". The setting goes from 0 to 2. Her tab reloads, as a phone's may. She presses "Finish the test" and "Save marks".
- *Right answer:* the save is refused, as it is without the reload. TICKET.md says that "ticks for a list that it has changed are refused", and NOTES.md that ticks outlast a reload.
- *What it did:* it kept her ticks for "ant, bee", dropped those for "cat, dog", and saved 2 out of 4. "ibis" and "jay", which Mia was never asked, are marked as missed for good. The page shows the new words, and its usual question names them as ones to try again, but nothing says that the list changed. The same happened to an own word that Mia was given before the reload.

**2. A word that was the child's own when their start was picked can be passed over by that pick.**
- *Input:* the class has "siad, bee, cat, dog, eel", in lists of 3. Mia is given "said" as her own, and is then started at "cat". The teacher corrects "siad" to "said", which leaves only "bee" passed over, and then removes "said" from Mia's own words.
- *Right answer:* only "bee" is passed over, her list is "said, cat, dog", and 4 are still to come. That's rule 16. NOTES.md also says that a word which is corrected to one of the child's own doesn't stay passed over.
- *What it did:* "said, bee" are passed over, her list is "cat, dog, eel", and 3 are still to come, so she never meets "said". The model in src/plans_model.tests gives this answer too.

**3. Case 6 usually gets the wrong message.** This is small, since nothing wrong is saved.
- *Input:* Ann is ticking "ant, bee, cat, dog" when the setting goes from 0 to 2. Twenty seconds later she presses "Finish the test" and "Save marks".
- *Right answer:* "The teacher has just changed this list. Check it, and save again.", as case 6 says.
- *What it did:* "That wasn't saved, because this has changed since you opened it. Please check it and try again." The case's test gets the ticket's words, but it changes the setting just before the last press.

### For the owner to decide
README.md or NOTES.md allows each of these, or is silent. I saw each, and it could hurt someone.
- **Kept places can stop a struggling child's checks all year.** With lists of 10, a gap of 3 and 400 words, a child missed the same 5 words each week and got the rest right. After 36 lists at 0 places, they had mastered 90. At 5 places they had had no check, and had 0 mastered and 180 learned. Nothing tells the teacher why. Should a check that has waited long get a place?
- **A mistyped address that has an account gets the child at once,** with no mail and no question. The teacher also learns the name on that account.
- **A word can be mastered in a minute,** since lists can be marked one after another and the last checks are brought forward. Those marks can't be taken back.
- **"Polish, polish" and "March, march" each keep only the first.** For a class, the page counts the words that it skipped, and doesn't name them.
- **Some look-alikes share a list:** "o'clock" and "oʼclock" (U+02BC), "cat" in Latin and in Cyrillic letters, and the Turkish "ışık" and "Işık", which differ only in a capital.
- **Pasting "Week 1: ant, bee, cat" adds the one word "Week 1",** with the rest as its sentence. A spreadsheet's grid of words likewise adds only its first column.
- **A correction can pass over a word that wasn't.** Mia's start passes over "ant", which she's then given as her own. The class's "ant" is corrected to "aunt", and "aunt" is passed over.

## 2027-01-08, of ac8d4c2
This review looked where the one above didn't. The code is the same, so bugs 1 to 3 still stand, and the numbers go on from there.

### What I tried
- **The built page, in Chromium.** Ticks through Back, signing out, a slow network, and a reload while signed out or while the server was down. Dragging words, the start picker, half-filled forms for two children, time zones, ten screens on a phone, and printing. Words and names such as "constructor" and `</script>`.
- **An upgrade** from the first release (674b216), with its data and with its tabs still open.
- **Mail, through a relay** that refused, deferred or hung on some addresses, and was down across a restart. The good addresses got theirs.
- **Accounts.** Odd addresses, an inviter who is then disabled, two admins who demote each other at once (60 times), and restarts with an ADMIN_EMAIL that's demoted, disabled or a parent's.
- **The largest class, on the page.** With 300 children, 1,600 words and 12,000 lists, a change of tab or an edit took about a second at most. Deleting the class took 0.1 s.
- **Time and the store.** Tabs left open for 11 days, in a scene. A second server on the same data and a missing folder were refused, and a log that was cut short was reported.
- **Not tried:** backups and `stet release --verify`, which need tools that this copy of Stet lacks. The release itself builds and runs.

### Bugs, worst first
**4. A word that an earlier release saved with a hidden character can be on a list twice, or come back once it's mastered.** This needs a class from before d7f63fe.
- *Input:* under 674b216, paste words in which "necessary" has a soft hyphen (U+00AD) after "neces", as text from a web page may. Then start today's server on that data.
  - (a) The class has "necessary, neccessary, bee". The teacher corrects "neccessary" to "necessary".
  - (b) The class has "necessary, ant, bee", and Mia has mastered all three. Leo is given "necessary" as his own. The teacher removes the class's "necessary", and pastes the very same text again.
- *Right answer:* (a) is refused with "The class already has that word.", as it is for any other repeat. In (b), Leo's list has the word once (rule 1), and Mia still has 3 mastered and no list (rule 4). NOTES.md says that a word "that's removed and added again keeps its history", and that an own word which the class also has is one word.
- *What it did:* (a) was saved, and the list is "necessary, necessary, bee". In (b), Leo's list is "necessary, ant, bee, necessary". Mia has 2 mastered, and a list with "necessary" as a new word.

**5. The printed worksheet splits ordinary spelling words across two lines.**
- *Input:* a list has "accommodate, communicate, pronunciation". Open its Worksheet, and print it on A4 from Chromium.
- *Right answer:* each word is whole, since it's the model that the child looks at and copies. The row has room for it.
- *What it did:* it printed "accommodat", "communicat" and "pronunciatio", each with its last letter alone on the next line, and no hyphen. That was in DejaVu Serif, the style sheet's fourth choice, so a narrower font may need longer words. On a phone 360 pixels wide, This week also splits a missed "accommodation" into "accommodati" and "on".

**6. A list isn't ready for much of the day before its test day.** This is small, since it can still be marked.
- *Input:* list 1 is marked at 19:00 on Monday, March 1. Ann opens list 2 at 17:00 on Sunday, March 7.
- *Right answer:* "Ready to test", with no reminder. NOTES.md says that "a list is ready to test from the day before its test day", and the page gives that day with no hour.
- *What it did:* the home screen says "Test on Mon, Mar 8", and the test warns "This test isn't due until Mon, Mar 8."

### For the owner to decide
README.md or NOTES.md allows each of these, or is silent. I saw each, and it could hurt someone.
- **An invitation that the mail relay refuses still counts as "Invited".** Only the server's log says that it was given up, so the teacher waits for a parent who got nothing.
- **A numbered or bulleted list is pasted as the wrong words.** With a tab after each number, as a word processor gives, "1. because" adds the word "1.", with "because" as its sentence. Three bulleted words add the one word "•". With a space, the word is "1. because".
- **"Make admin" acts on one click, with no question.** It's in the same menu as "Disable", and a slip shows a parent every child in the school.
- **"Remove word" has no question and no Undo,** though it's beside Cancel. Adding the word again puts it last, and gives it to a child whose start had passed it over.
