# My Own Spelling List

Weekly spelling lists, made for each child. A list takes the words that they missed, then learned words that are due for one later check, then new ones.

- A **teacher** pastes in the year's words, sets the length of a list and any places that it keeps for new words, and invites the parents. They see each child's progress, and the words that keep coming back. On a child's Plan tab, they can give that child their own length, a later start and words of their own.
- A **parent** reads their child's list aloud, and ticks what was right. They see the child's progress, and have a practice game and a worksheet to print.
- An **admin** invites the teachers, and can teach too. Admins see every class, and can demote or disable each other.

NOTES.md has the rules, and what we decided where SPEC.md is silent.

## Limits to know before you start
- **There's no limit on lists per day or week.** A family can mark one list after another, and so master a word in a day, swell the teacher's count of misses, or save thousands of lists with a script. Everyone is invited, and an admin can disable an account that's misused. Its lists only go if the child is removed.
- **A teacher who adds a parent may learn that the address has an account, and the name on it.** The parent can correct that name, and the teacher can't.
- **"March" and "march" are one word, and so are "Maße" and "Masse".** A class can have only one of each pair.

## Starting it
    ADMIN_EMAIL=you@example.com ADMIN_PASSWORD=choose-a-password stet run

Open http://127.0.0.1:8080, sign in, and press "Try a sample class". To see it as a parent, add one under Families. With no mail settings, their invitation's link is printed in the terminal.

`stet prove` and `stet test --scripts` check it. The tests need Node 22.15 or later, Chromium and Python 3.

To read the code, start at src/planning.stet, which chooses a child's words and their list, src/state.stet, which has the saved data and its rules, and src/access.stet, which says who may see what. The page is in site/src/.

## What's proved, and what's only tested
The numbers are those of the rules in NOTES.md.

| Rules | Proved | Only tested |
|-|-|-|
| 1–3 | The list that the server gives for a child is just the one that their own marks call for, with their class's words and settings and any plan. It has no repeats, and is within that child's length. It has missed words, then due checks, then new words, each with its true reason. Within each kind, their own words come first, and then the class's in the teacher's order. No place is free while such a word waits, and a check only comes early if there's nothing else to do. No check has a place that's kept for new words, and no new word has any other while a check is due and left out. | That the page shows that list. Which two spellings count as the same word. That the words and settings are saved as the teacher typed them. |
| 4 | If each of a child's lists was the one that they were set, a word that's right at its check is on no later list, and a word is only mastered once it has been right in two lists. That holds however the child's words and settings change between lists. | The progress figures, and the teacher's overview. |
| 5 | No change can replace or edit a marked list, or remove one without its child. | That one of several people who mark together succeeds, and the others are told who. That marks outlast a crash. |
| 6 | No change can save a list other than the one that the child was set, even in the sample class. Marking succeeds just when someone who may see the child sends their open list, it isn't empty, and each ticked word is on it. It saves just those ticks, under that person's name. Past lists are given back as they were saved. | That the page sends the list and the ticks that are on the screen. |
| 7–10 | A child's list, past lists and progress are given to their parents, their teacher and the admins, and refused to anyone else. Changing a child's marked list makes no difference to those three replies, or their refusals, for someone who may not see that child. The calls for a class's details, words and overview answer just its teacher and the admins. A child's progress names no word that they haven't been tested on. The home screen's queries name no other child or class. | That no other reply gives anything away. Who sees a class's families, and that those show which parents are disabled. That the home screen leaves nobody out. That a visitor who isn't signed in is refused. |
| 7–9 | Only a child's parent, their teacher or an admin can mark their list. Only its teacher or an admin can change a class, its words, its children or who their parents are. Removing a parent takes just that person from just that child, and sending an invitation again gives nobody a child, and is refused for a disabled account. Removing a child leaves every other child and their lists alone, and deleting a class does the same for every other class. The calls that list or manage accounts, or hand a class over, refuse anyone but an admin. | That teachers and admins can make those changes. That adding a parent links the person who has that address, and leaves an existing account's role alone. That no invitation is mailed to a disabled parent. |
| 11–12 | Adding, correcting, moving or removing the class's words, or changing a plan, starts a new week for just the children who had no list before, and have one after. A change of the class's settings gives nobody a list, takes none away, and moves no test day. For a child's page, the home screen and the teacher's overview, the server gives a test day seven days after the week began, and calls a child overdue just if they have a list and ten days have passed. | That a week begins when a child is added or their list is marked, and that no other call moves it. When a list turns from practicing to ready to test. That the page shows all this, and counts those who are overdue. |
| 13 | Picking a start passes over just the earlier class words that the child hasn't been tested on and doesn't have as their own. The server names just the words that are passed over. Whatever is in a plan, such a word isn't on the child's open list, and was on no marked one. | That a word stays passed over when it's moved or corrected, and not when it's added again. What becomes of an own word that's removed. That passed-over words don't count in progress. |
| 14–15 | The call that reads a plan answers just the child's teacher and the admins, and no change by anyone else can alter one. Each of the four calls that change a plan alters only that child's record, so every other child keeps their words, list, marks and test day. | That no other reply gives a plan away. That teachers and admins can make those changes, and which words a paste adds or leaves out. "Own plan", and own words among those that keep coming back. |
| 16 | Nothing beyond rule 13. | That such a word isn't passed over once it's removed from their own. |
| 17–19 | At 0, a list is what the rule gave before there was a setting. Any other setting leaves its size and its first half as they'd be at 0, and only takes checks off it. While the gap is unchanged, a check that's left off stays due, and a word is only mastered once it has been right at a check. A child has a list until they've mastered all of their words. Rules 5 and 11–12 cover a change to the setting. | That a check which is put off does come up in the end, counts as learned, and isn't shown as late. That a new class has 0, and that anything but 0 to 15 is refused with its message. That a class from an earlier release has 0 is checked against saved/, and was tried by hand. |

The claims are worded in src/history.stet, src/planning_spec.stet and src/state_spec.stet, none of which runs. src/whole_year.stet proves rules 4, 13 and 18, and src/privacy.stet proves that marks make no difference to an outsider.

**Where the proofs stop.** They trust Stet's store, its sign-in and its JSON, and say nothing of a call that panics, of how long a reply takes, or of the page. Rule 4's proof starts from what those of rules 5 and 6 show of each change, and no one proof joins the three. The proofs about changes don't cover rows that an earlier release saved.

**Checked as the server runs.** Each save is checked against all of `State.rules`, proved or not. For a marked list, src/second_opinion.stet works the list out again without the planner. These are checked on each save, and not proved: the year's words have no repeats, a child's own have none and are at most 100, a child only joins a class that has room, only a teacher or an admin sets someone else's name, and a deleted class or child leaves no rows behind. The compiler checks that only src/access.stet and those rules can open a child's record or their lists, apart from the index of who their parents are. It also checks that only the page's Add parent form calls `parents.add`.

**How the rest is tested.**
- **Secrecy.** src/access.tests plays a scene twice with a different secret, and compares what an outsider is sent by each route. The outsiders include a classmate's parent, a removed parent, another teacher, a teacher whose class was handed over, a teacher who is a parent in the class, and a visitor.
- **Races.** Three people mark together in about 200 orders on the store alone, and about 90 through the server. Two do so while the server crashes or its disk fails. In test/full_year.sh, two parents race on each of 1,820 lists through the built server.
- **Test days.** src/workbook.tests draws terms of changes, marks and restarts, and compares each child's test day with a diary of when they had a list.
- **Plans.** src/plans_model.tests draws terms of changes to the class and to two children's plans, and compares their lists, progress and test days with a plain model. src/plans.tests races a marking with three changes. test/full_year.sh gives 300 children the largest plan, and slow/widest_plans.sh, which is run by hand, does so in four-byte letters.
- **Kept places.** The plain models in src/planning.tests and src/plans_model.tests draw the setting too. src/kept_places.tests races it against a marking, and test/full_year.sh sets it to 15 in the largest class.
- **Pasted text.** src/lookalikes.tests draws texts that look alike, and tries them as words, as children's names and in practice. Letters of different alphabets that look alike still count as different.
- **The page and its figures** are read back, and compared with answers that were worked out by hand.

## Stet's parts
The page uses the starter's look, data_table, sortable, dialog, toasts, tabs, menus, avatar and icons, and combobox to pick a child's start. It doesn't use combobox's MultiSelect, since words are pasted by the hundred with their sentences, and a plain select holds a school's teachers. It doesn't use tooltips, since most parents will be on a phone, so each explanation is on the page.

## Putting it online
Stet's pages are experimental, and `stet doc KNOWN.pages` lists their known bugs.

For a hosting service, run `stet release --verify --target x86_64-linux-gnu` and then `stet deploy docker`, which adds a Dockerfile and out/backup. Ship everything in out/, and give it these settings. `stet doc DEPLOY BACKUPS` has the rest.
- HOST=0.0.0.0 serves other machines, and PORT is 8080 by default. HOSTS lists the names that people call it by, separated by commas, such as notes.example.com or a router's nas.lan or nas.fritz.box. The server refuses any other, apart from an address or a local name such as localhost.
- STET_BEHIND_PROXY=https says that a proxy in front of it handles TLS. With no proxy, as on a local network, set it to `none`. Passwords and cookies then travel unencrypted.
- DATA is the folder that it saves in, which has to be on a disk that lasts. After the first start, set DATA_THERE=1, so that it won't start empty if that disk is missing. Back it up with `out/backup --from FOLDER --to NEW_FOLDER`, and never with cp.
- ADMIN_EMAIL and ADMIN_PASSWORD add an admin. Use an address that's yours, since its mail can reset the password. If no admin can sign in, a new address adds another.
- SMTP is the mail relay's HOST:PORT, and SMTP_LOGIN is user:password@HOST if it needs a login. MAIL_FROM is the sender's address, and SITE_URL is where a mail's links lead.
