# My Own Spelling List

Weekly spelling lists, made for each child. A list takes the words that they missed, then learned words that are due for one later check, then new ones.

- A **teacher** pastes in the year's words, sets the length of a list, and invites the parents. They see each child's progress, and the words that keep coming back.
- A **parent** reads their child's list aloud, and ticks what was right. They see the child's progress, and have a practice game and a worksheet to print.
- An **admin** invites the teachers, and can teach too. Admins see every class, and can demote or disable each other.

NOTES.md has the rules, and what we decided where SPEC.md is silent.

## Starting it
    ADMIN_EMAIL=you@example.com ADMIN_PASSWORD=choose-a-password stet run

Open http://127.0.0.1:8080, sign in, and press "Try a sample class". To see it as a parent, add one under Families. With no mail settings, their invitation's link is printed in the terminal.

`stet prove` and `stet test --scripts` check it. The tests need Node 22.15 or later, Chromium and Python 3.

To read the code, start at src/planning.stet, which chooses a list, src/state.stet, which has the saved data and its rules, and src/access.stet, which says who may see what. The page is in site/src/.

## What's proved, and what's only tested
| Proved | Only tested |
|-|-|
| The function that chooses a list never exceeds the length, and never repeats a word if the year's words don't. It never leaves out a missed word for another kind, or a due check for a new word. It never lists a mastered word, and gives an empty list only when all are mastered. | That it's given the right child's progress and their class's settings, the order within a list, that every free place is filled, and that a check doesn't come early. |
| Recording a list makes just its unticked words missed, and just its passed checks mastered, and leaves other words alone. | That the ticks on the screen are the ones that are saved, and that all of a child's lists are recorded in order. |
| No change can replace or edit a marked list, or remove one without its child. | That one of several people who mark together succeeds, and the others are told. |
| Only a child's parent, their teacher or an admin can mark their list. Only its teacher or an admin can change a class, its words, its children or who their parents are. | That those people can. |
| The function that opens a child's record does so only for their parents, their teacher and the admins. | That no reply gives away anything else about another family. |

The server checks on every save that the year's words have no repeats, and that a marked list is the one that the child was set. The compiler checks that only src/access.stet and those save-time rules can open a child's record or their lists. The proofs trust Stet's store and its sign-in, and say nothing of a call that panics.

Nothing about the page, the progress figures or the teacher's overview is proved. Tests read them back, and compare them with answers that were worked out by hand.

## Stet's parts
The page uses the starter's look, data_table, sortable, dialog, toasts, tabs, menus, avatar and icons. It doesn't use combobox, since words are pasted by the hundred with their sentences, and a plain select holds a school's teachers. It doesn't use tooltips, since most parents will be on a phone, so each explanation is on the page.

## Putting it online
Stet's pages are experimental, and `stet doc KNOWN.pages` lists their known bugs.

For a hosting service, run `stet release --verify --target x86_64-linux-gnu` and then `stet deploy docker`, which adds a Dockerfile and out/backup. Ship everything in out/, and give it these settings. `stet doc DEPLOY BACKUPS` has the rest.
- HOST=0.0.0.0 serves other machines, and PORT is 8080 by default. HOSTS lists the names that people call it by, separated by commas, such as notes.example.com or a router's nas.lan or nas.fritz.box. The server refuses any other, apart from an address or a local name such as localhost.
- STET_BEHIND_PROXY=https says that a proxy in front of it handles TLS. With no proxy, as on a local network, set it to `none`. Passwords and cookies then travel unencrypted.
- DATA is the folder that it saves in, which has to be on a disk that lasts. After the first start, set DATA_THERE=1, so that it won't start empty if that disk is missing. Back it up with `out/backup --from FOLDER --to NEW_FOLDER`, and never with cp.
- ADMIN_EMAIL and ADMIN_PASSWORD add an admin. Use an address that's yours, since its mail can reset the password. If no admin can sign in, a new address adds another.
- SMTP is the mail relay's HOST:PORT, and SMTP_LOGIN is user:password@HOST if it needs a login. MAIL_FROM is the sender's address, and SITE_URL is where a mail's links lead.
