# My Own Spelling List

This is a web app for a school's weekly spelling tests. It makes each child a list of their own, which has the words that they missed, then learned words that are due for one later check, and then new ones. A word that's right at its check is mastered.

- A **teacher** pastes in the year's words, sets the length of a list and any places that it keeps for new words, and invites the parents. They see each child's progress, and the words that keep coming back. They can also give a child a *plan*, with a length of their own, words of their own, or a later start, which *passes over* the class's earlier words.
- A **parent** reads their child's list aloud, and ticks what was right. They see the child's progress, and have a practice game and a worksheet to print.
- An **admin** invites the teachers, and can teach too. Nobody joins by themselves. Admins see every class, and can demote or disable each other.

## Trying it
Start the server from this folder. It saves its data in data/, and Ctrl-C stops it.

    ADMIN_EMAIL=admin@example.com ADMIN_PASSWORD=choose-a-password stet run

1. Open http://127.0.0.1:8080, and sign in with that address and password.
2. Press "New class". Call it `Oaks`, set "Words in a weekly list" to `3`, and press "Make class".
3. Type `ant, bee, cat, dog, eel` under "Words to add", and press "Add words".
4. Under Families, press "Add children", type `Mia`, and press "Add to class".
5. Under Overview, press Mia's name. Her first list is "ant, bee, cat".
6. Press "Start the test", and tick "ant" and "cat". Press "Finish the test" and then "Save marks". She has 2 out of 3.
7. Press "See this week's list". Her next list is "bee, dog, eel", which is the word that she missed and two new ones.

To see it as her parent, press "Add parent" under Families. With no mail settings, the link in their invitation is printed in the terminal. To see a class that's some weeks into its year, press "Try a sample class", which the home screen offers while you have no class.

## Limits
Read these before you use it with a real class.
- **There's no limit on lists per day or week.** A family can mark one list after another, and so master a word in a minute, swell the teacher's count of misses, or save thousands of lists with a script. Everyone is invited, and an admin can disable an account that's misused. Its marks can't be taken back, and its lists only go if the child is removed.
- **A teacher who adds a parent may learn that the address has an account, and the name on it.** The parent can correct that name, and the teacher can't.
- **A mistyped address that has an account gets the child at once,** with no mail and no question. Check the name that appears under Families.
- **"Invited" doesn't mean that the mail arrived.** If the mail relay refuses an invitation, only the server's log says so.
- **"Make admin" acts on one click,** and an admin sees every child in the school.
- **"March" and "march" are one word, and so are "Maße" and "Masse".** A class can have only one of each pair. A paste keeps the first, and says how many it skipped, but not which.
- **Some look-alikes count as two words, and can share a list:** "o'clock" and "oʼclock" (U+02BC), "cat" in Latin and in Cyrillic letters, and the Turkish "ışık" and "Işık".
- **A paste may be a numbered or bulleted list, but nothing else is guessed at.** One "1.", "1)", "•", "-" or "*" is dropped from the start of each line. "Week 1: ant, bee" adds the one word "Week 1", with the rest as its sentence, and a spreadsheet's grid of words adds only its first column. A word that was saved with its number keeps it until you correct it.
- **"Remove word" has no question and no Undo.** Adding the word again keeps its history, but puts it last, and gives it to a child whose start had passed it over.
- **A correction can pass over a word.** If a child's start passed over "ant", and they were then given it as their own, correcting the class's "ant" to "aunt" passes over "aunt".
- **Places kept for new words can stop a child's checks all year.** If missed words and kept places fill their list each week, they master nothing, and the page doesn't say why.
- **A list turns ready six whole days after its week began, to the hour.** After an evening's marking, a test on the afternoon before the next test day still gets a reminder that it's early.

## Working on it
`stet prove` checks the proofs, and `stet test --scripts` runs the tests, which need Node 22.15 or later, Chromium and Python 3. NOTES.md has the rules, and what we decided where SPEC.md is silent. AGENTS.md says what to know before you change the code.

To read the code, start at src/choosing.stet, which chooses a child's words and their list. Then read src/state.stet, which has the saved data and its rules, and src/access.stet, which says who may see what. The page is in site/src/.

## What's proved, and what's only tested
The numbers are those of the rules in NOTES.md. The proofs are all about the server. That the page shows what the server gives, and sends what's on the screen, is only tested.

### Choosing a list (rules 1–3)
These are proved:
- The server gives each child just the list that their own marks, their plan and their class's words and settings call for.
- It has no repeats, even in a class that was saved with two forms of a word, and is within that child's length.
- It has missed words, then due checks, then new words, each with its true reason. Within each kind, the child's own words come first, and then the class's in the teacher's order.
- No place is left free while such a word waits, and a check only comes early if there's nothing else to do.
- A check never takes a place that's kept for new words, though a missed word can. Outside those places, no new word goes ahead of a due check.

Which two spellings count as the same word is only tested. It's also only tested that a paste or a correction adds no second form of a word, and that words, settings and plans are saved as the teacher typed them.

### Mastering a word (rule 4)
These are proved, however the child's words and settings change between lists:
- A word that's right at its check is on no later list.
- A word is only mastered once it has been right in two lists.
- A mastered word stays mastered, whatever is marked later.

The first two don't cover a child whom an earlier release tested on two forms of a word. It's only tested that such a word isn't listed once either form has passed a check. The progress figures and the teacher's overview are only tested too.

### Marking a list (rules 5–6)
These are proved:
- A marked list is never replaced or edited, and is only removed along with its child.
- No list can be saved but the one that the child was set, even in the sample class.
- Marking succeeds just when someone who may see the child sends the open list, it isn't empty, and each ticked word is on it.
- It saves just those ticks, under that person's name. Past lists are given back as they were saved.

It's only tested that one of several people who mark together succeeds, that the others are told who did, and that marks outlast a crash.

The server can't tell which list the ticks were first made on. If the teacher changes a list during a test, it's up to the page to stop the save, in site/src/ticks.stet. That's only tested, by src/changed_lists.tests, which draws ticks, reloads and each kind of change.

### Who sees what (rules 7–10)
These are proved:
- A child's list, past lists and progress are given to their parents, their teacher and the admins, and refused to anyone else.
- A child's marks make no difference to what anyone else gets from those three calls, even when they ask about another child.
- A class's details, words and overview are given to just its teacher and the admins.
- A child's progress names no word that they haven't been tested on.
- The home screen lists only children and classes that the person may see.

It's only tested that the home screen has the right names and leaves nobody out, that a visitor who isn't signed in is refused, and that no other reply gives anything away. Who may see a class's families, and which parents are disabled, is only tested too.

### Who changes what (rules 7–9)
These are proved:
- Only a child's parent, their teacher or an admin can mark their list.
- Only its teacher or an admin can change a class, its words, its children or who their parents are.
- Removing a parent takes just that person from just that child.
- "Invite again" gives nobody a child, and is refused for a disabled account.
- Removing a child leaves every other child and their lists alone. Deleting a class does the same for every other class.
- Only an admin can use the calls of the People screen, or hand a class over.

It's only tested that teachers and admins aren't wrongly refused a change, here or in a plan. It's also only tested that adding a parent links the person who has that address and leaves their role alone, and that no invitation is mailed to a disabled parent.

### Test days (rules 11–12)
These are proved:
- The server gives a test day seven days after the child's week began. It calls them overdue just if they have a list and ten days have passed.
- A change to the class's words, or to a plan, begins a new week for just the children who had no list before it, and have one after.
- A change to the class's settings gives nobody a list, takes none away, and moves no test day.

It's only tested that a week begins when a child is added or their list is marked, and that no other call moves it. The hour at which a list turns ready to test is only tested too.

### Plans (rules 13–15)
These are proved:
- At the moment that a start is picked, it passes over just the earlier class words that the child hasn't been tested on and doesn't have as their own.
- The words that the server names as passed over are just those that are. None of them is on the child's open list, or was on a marked one.
- The call that reads a plan answers just the child's teacher and the admins, and nobody else can change one.
- The step that carries a plan over to a class's new words leaves its length and its own words alone. It sets no own word to be passed over later, unless that word already was.
- Changing a child's plan leaves every other child's words, list, marks and test day alone.

Which words stay passed over after the pick is only tested, as words are moved, corrected, added again or removed from the child's own. So the second half of rule 13 is only proved at the moment of the pick.

It's also only tested that changing one part of a plan, or the class's words, leaves the rest of the plan alone, that a paste adds and leaves out the right words, that the "Own plan" badge is right, and that no other reply gives a plan away.

### Places kept for new words (rules 3, 4 and 12)
These are proved:
- With the setting at 0, no check makes room for a new word.
- Given the same marks, any other setting only gives some checks' places to new words. The list's size and its first half stay as they'd be at 0.
- A check that's left off stays due, unless the teacher changes the gap. Its word is only mastered once it has been right at a check.
- A child has a list until they've mastered all of their words.

Nothing limits how long a check waits. It's only tested that a put-off check does come up in the end, and that until then it counts as learned and isn't shown as late. It's also only tested that a new class keeps no places, and that anything but 0 to 15 is refused with its message. A class from an earlier release keeps none either, which is checked against saved/ and was tried by hand.

### How far that goes
The claims use the definitions in src/history.stet, src/choosing_spec.stet and src/state_spec.stet, none of which runs. src/whole_year.stet has the proofs for rules 4 and 13, and src/privacy.stet proves that marks make no difference to an outsider.

**Where the proofs stop.** They trust Stet's store, its sign-in and its JSON, and say nothing of a call that panics, or of how long a reply takes. Rule 4's proof assumes that each marked list was the one that the child was set, and hasn't changed. Rules 5 and 6 prove that of each save, but no one proof joins the three. The proofs about changes don't cover rows that an earlier release saved.

**Checked as the server runs.** Each save is checked against all of `State.rules`, proved or not. For a marked list, src/second_opinion.stet works the list out again, without src/choosing.stet. These are checked on each save, and not proved: the year's words have no form twice, a child's own have no repeats and are at most 100, a child only joins a class that has room, only a teacher or an admin sets someone else's name, and a deleted class or child leaves no rows behind. The compiler checks that only src/access.stet and those rules can open a child's record or their lists, apart from the index of who their parents are. It also checks that only the page's Add parent form calls `parents.add`.

**How the rest is tested.**
- **Secrecy.** src/access.tests plays a scene twice with a different secret, and compares what an outsider is sent by each route. The outsiders include a classmate's parent, a removed parent, another teacher, a teacher whose class was handed over, a teacher who is a parent in the class, and a visitor.
- **Races.** Three people mark together in about 200 orders on the store alone, and about 90 through the server. Two do so while the server crashes or its disk fails. In test/full_year.sh, two parents race on each of 1,820 lists through the built server.
- **Test days.** src/workbook.tests draws terms of changes, marks and restarts, and compares each child's test day with a diary of when they had a list.
- **Plans.** src/plans_model.tests draws terms of changes to the class and to two children's plans, and compares their lists, progress and test days with a plain model. src/plans.tests races a marking with three changes. test/full_year.sh gives 300 children the largest plan, and slow/widest_plans.sh, which is run by hand, does so in four-byte letters.
- **Kept places.** The plain models in src/choosing.tests and src/plans_model.tests draw the setting too. src/kept_places.tests races it against a marking, and test/full_year.sh sets it to 15 in the largest class.
- **Pasted text.** src/lookalikes.tests draws texts that look alike, and tries them as words, as children's names and in practice. src/word_entry.tests draws lines with any spacing and any marker.
- **Older data.** src/old_words.tests draws classes and marks with several forms of each word, and the plans' model plays terms in such a class. Stet couldn't prove that older classes and plans still load, so that's vouched for in saved/, and was tried by hand on data from three earlier releases.
- **Layout.** src/whole_words.tests measures words of 11 to 40 letters in Chromium, at four widths, one of them A4's with the print styles.
- **The page and its figures** are read back, and compared with answers that were worked out by hand.

## Stet's parts
The page uses the starter's look, data_table, sortable, dialog, toasts, tabs, menus, avatar and icons, and combobox to pick a child's start. It doesn't use combobox's MultiSelect, since words are pasted by the hundred with their sentences, and a plain select holds a school's teachers. It doesn't use tooltips, since most parents will be on a phone, so each explanation is on the page.

## Putting it online
Stet's pages are experimental, and `stet doc KNOWN.pages` lists their known bugs.

For a hosting service, run `stet release --verify --target x86_64-linux-gnu` and then `stet deploy docker`, which adds a Dockerfile and out/backup. Ship everything in out/, and give it these settings. `stet doc DEPLOY BACKUPS` has the rest.
- HOST=0.0.0.0 serves other machines, and PORT is 8080 by default. HOSTS lists the names that people call it by, separated by commas, such as notes.example.com or a router's nas.lan or nas.fritz.box. The server refuses any other, apart from an address or a local name such as localhost.
- STET_BEHIND_PROXY=https says that a proxy in front of it handles TLS. With no proxy, as on a local network, set it to `none`. Passwords and cookies then travel unencrypted.
- DATA is the folder that it saves in, which has to be on a disk that lasts. After the first start, set DATA_THERE=1, so that it won't start empty if that disk is missing. Back it up with `out/backup --from FOLDER --to NEW_FOLDER`, and never with cp.
- ADMIN_EMAIL and ADMIN_PASSWORD add an admin. Use an address that's yours, since its mail can reset the password. If no admin can sign in, a new address adds another.
- Back up before an upgrade, since an earlier release may refuse the data afterwards.
- SMTP is the mail relay's HOST:PORT, and SMTP_LOGIN is user:password@HOST if it needs a login. MAIL_FROM is the sender's address, and SITE_URL is where a mail's links lead.
