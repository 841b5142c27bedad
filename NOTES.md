# Notes

## Open questions
None.

## Rules that always hold
### Lists
1. A list never has the same word twice, whichever release saved it.
2. A list is never longer than the teacher has set for that child, which is their own length, or else the class's.
3. A list takes missed words first, then learned words that are due for their check, then new ones. No word gets a place while a missed word is left out. A new word only gets one ahead of a check in a place that's kept for new words.
4. A word that's right at its check never comes back, whichever release saved it.
5. A list is marked once, even if two people try together, and its marks never change.
6. The list that's marked is the one that the child was set, and the one that the person was looking at. Ticks are never saved for a list other than the one that they were made on, until the person has been told that it changed.

### People
7. A **parent** sees only their own children. They can read and mark those children's lists, and see their progress. Of the words that are still to come after this week's, the child's own among them, they see only how many there are.
8. A **teacher** sees only their own classes. They set a class's words, settings, children and parents, and can mark a list for a child who was tested at school. A teacher can also be a parent.
9. An **admin** can do what a teacher can in every class, gives out roles, and can hand a class to another teacher.
10. Anyone else, signed in or not, sees no class and no child.

### Test days
11. A child who gets a list after having none isn't overdue until they've had one for ten days.
12. A change to the words, the settings or a plan never moves the test day of a child who has a list both before and after it.

### Plans
13. A passed-over word is on no list, and a word that the child has been tested on is never passed over.
14. Only a child's teacher or an admin can read or change their plan.
15. A child's plan never changes another child's list, progress or test day.
16. A word that was the child's own when their start was picked isn't passed over by that pick, even once it's removed from their own.

### Places kept for new words
17. With the setting at 0, no check makes room for a new word, so every list is what it was before there was a setting.
18. A check that's put off is never lost: its word is only mastered once it's right at a check.
19. Changing the setting never changes a marked list, takes a list away or moves a test day.

## Other rules that a user would notice
- Nobody joins by themselves. An admin invites teachers, and a teacher invites parents.
- A list has 1 to 30 words. A class has up to 1,600 words, and up to 300 children.
- There's no limit on lists per day or week. Everyone is invited, and an admin can disable an account that's misused.
- A child's next list is ready as soon as the last one is marked. Testing it early gets a reminder, and isn't refused.
- Two words are the same if they differ only in capitals, so "March" and "march" are one word, and so are "Maße" and "Masse". One that the class already has is skipped when words are added.
- One marker is dropped from the start of each pasted line, for a class's words and for a child's own. A marker is digits and then "." or ")", or else one of "•", "-" and "*", and a space of any kind, a tab or the line's end has to follow it. Correcting a word drops nothing.
- In a line of words, the first colon or tab starts the sentence. Any indent is ignored, and a sentence with no word is refused.
- A pasted word is saved as a keyboard would type it, with plain apostrophes, hyphens and spaces, and no ligatures or soft hyphens. Children's names and answers in practice are compared in that form too.
- A word that the first release saved as it was pasted, say with a soft hyphen, is one word with the typed form, and has one history. If a child passed a check on either form, it's mastered, whatever was marked later.
- A class that was saved with two forms of a word shows both under Words until the teacher removes one. Its children only get the first, and a start that passed over either form passes over the word.
- Progress goes by spelling. A word whose spelling is corrected is new to every child, and one that's removed and added again keeps its history.
- Two children in one class can't have the same name, so that a parent isn't linked to the wrong one.
- A parent who already has an account is linked to a child at once, with no mail, and keeps their name and their role.
- A teacher who adds a parent may learn that the address has an account, and the name on it, but nothing of their other children. The parent can correct that name, and the teacher can't.
- A parent who has yet to accept gets a new invitation when they're added only if their last has expired, which takes a week, or ended because they were disabled. Enabling them sends nothing. "Invite again" sends one at any time, and ends the old link.
- Under Families, a disabled parent is shown as "Disabled", with no "Invited" or "Invite again", and the page says that they can't sign in until an admin enables them. A teacher learns this only of the parents in their own classes.
- A disabled parent can be added to a child, with no mail, and removed. An "Invite again" that arrives for one is refused, and sends nothing.
- Only an admin can send a teacher or an admin their invitation again.
- If a teacher's invitation is withdrawn after they were handed a class, it has no teacher until an admin hands it on.
- Only admins see the list of accounts, or disable one. A teacher sees the names and addresses of the parents in their own classes.
- A child's plan has three parts: a length, a start and words of their own. The overview says "Own plan" while they have a length of their own, a word that's passed over or an own word.
- A child's own length stays when the class's changes, until it's cleared.
- Picking a child's start passes over the class's words before it that they've never been tested on, in place of any earlier choice. Those don't count in their progress.
- A passed-over word stays so when it's moved or corrected, unless it's corrected to one that the child has been tested on or has as their own at that moment. It then stays in their words even once it's removed from their own. A change to just a word's capitals or its sentence leaves it as it was. Moving words passes over no others, and a word that's added to the class isn't passed over, even if it was before it was removed.
- A child has up to 100 words of their own, counting those that they've since mastered. A paste that would leave more is refused whole. A word that's already their own, or that they've mastered, is left out, and the page names it and says why.
- An own word that the class also has is one word with one history. While it's their own, it has its own place, spelling and sentence, and isn't passed over. Correcting the class's word leaves the child's as it is.
- An own word that's removed keeps its history. If the class has it, it goes on as a class word, and is passed over again only if it's still untested, it was passed over before it became their own, and no later pick has started them at or before it.
- A child has no list once they've mastered all of their words, leaving out those that are passed over.
- A list that hasn't been marked follows the teacher's changes to the words, the settings and the child's plan at once. A marked one stays as it was.
- A word on a list is only split if it's too wide for a line to itself, so its badge, its tick box or its three spaces move below it first. A sentence that names the missed words may also break at a word's own hyphen or space.
- A saved tick can't be changed. The page names the missed words, and asks before it saves.
- Ticks that haven't been saved outlast a reload. They go if the person chooses to leave the test, or closes its tab.
- If a list changes during a test, the next save is refused, and the one after goes through. Any change counts, even to a sentence or the order, and even if it's undone. Ticks stay on the words that are still there. With nothing ticked, a reload starts afresh.
- Among words of one kind, a child's own come first, in the order entered, and then the class's, in the teacher's order. Missed words that don't fit wait for the next list.
- A class keeps 0 to 15 places for new words, and 0 unless the teacher chooses otherwise. A child's list keeps no more than half of their length, rounded down, and no more than they have new words left. Their untested own words count as new, and passed-over words don't. New words also fill any other places that are free.
- Only checks make room for new words, and missed words never do. So a child with many missed words may get fewer new words than the places kept, and no checks.
- The checks that make room are the last ones, in the usual order. They're put off until a later list has room, where they take their turn in that same order. Until then they're still learned, and nothing marks them as late.
- The gap before a word's check is counted in lists, and not in days. It's three lists unless the teacher chooses another.
- When a child has nothing left but checks that aren't due yet, those are brought forward, even to the very next list.
- A word that's missed at its check is a missed word again. Once it's relearned, it gets another check.
- A child's test day is seven days after the latest of these: they were added, their last list was marked, or they went from having no list to having one. Earlier releases didn't save the last of those, so it doesn't count for a list that appeared under one of them.
- A list turns ready to test six whole days after its week began, to the hour. So after a marking on Monday at 19:00, the next is ready from Sunday at 19:00, though the page only names the day. It's overdue after ten whole days, and can still be marked.
- Removing a child deletes their lists and their plan.
- A word only counts toward a child's progress while they have it, as the class's or their own.
- A word "keeps coming back" if the children who have it now, as the class's or their own, have missed it at least twice in all, and one of them missed it the last time that they tried it. It has one row, with the class's spelling if the class has it.
