# Notes

## Open questions
- Should a save be refused if the list was emptied during the test, and then came back just as it was? Today it goes through, though any other change that's undone is refused once. The ticks still land on the list that they were made on.

## Rules that always hold
### Lists
1. A list never has the same word twice, in any form.
2. A list is never longer than the teacher has set for that child, which is their own length, or else the class's.
3. A list takes missed words first, then learned words that are due for their check, then new ones. No word gets a place while a missed word is left out. A new word only gets one ahead of a check in a place that's kept for new words.
4. A word is only mastered once it's right at a check, so a check that's put off is never lost. It then never comes back, in any form, whatever is marked later.
5. A list is marked once, even if two people try together. Its words and its marks then never change.
6. The list that's marked is the one that the child was set, and the one that the person was looking at. Ticks are never saved for a list other than the one that they were made on, until the person has been told that it changed.

### People
7. A **parent** sees only their own children. They can read and mark those children's lists, and see their progress. Of the words that are still to come after this week's, the child's own among them, they see only how many there are.
8. A **teacher** sees only their own classes. They set a class's words, settings, children and parents, and can mark a list for a child who was tested at school. A teacher can also be a parent.
9. An **admin** can do what a teacher can in every class, gives out roles, and can hand a class to another teacher.
10. Anyone else, signed in or not, sees no class and no child.

### Test days
11. A child who gets a list after having none isn't overdue until they've had one for ten days.
12. A change to the words, the settings or a plan never moves the test day of a child who has a list both before and after it. A change to the settings never takes a list away.

### Plans
13. A passed-over word is on no list, and a word that the child has been tested on is never passed over. Picking a start doesn't pass over a word that's the child's own at that moment, even once it's removed from their own.
14. Only a child's teacher or an admin can read or change their plan.
15. A child's plan never changes another child's list, progress or test day.

## Other rules that a user would notice
README.md gives some more, under "Limits".

### Words
- A class has up to 1,600 words. One that it already has is skipped when words are added.
- In a pasted line, the first colon or tab starts the sentence. Any indent is ignored, and a sentence with no word is refused.
- The marker that's dropped from a pasted line may have any digits, and a space of any kind, a tab or the line's end has to follow it. That goes for a child's own words too. Correcting a word drops nothing.
- Forms of a word that differ only in their apostrophes, hyphens, spaces, ligatures or hidden characters are one word, with one history. A pasted word is saved as a keyboard would type it, and children's names and answers in practice are compared that way too. The first release saved words as they were pasted, so a class may have two forms of one. Both show under Words until the teacher removes one, and its children only get the first. A check that was passed on either form counts for the word, and so does a start that passed over either.
- Progress goes by spelling, and a word only counts toward it while the child has it, as the class's or their own. A word whose spelling is corrected is new to every child, and one that's removed keeps its history for if it comes back.
- A word "keeps coming back" if the children who have it now, as the class's or their own, have missed it at least twice in all, and one of them missed it the last time that they tried it. It has one row, with the class's spelling if the class has it.

### Lists
- A list has 1 to 30 words. Among words of one kind, a child's own come first, in the order entered, and then the class's, in the teacher's order. Missed words that don't fit wait for the next list.
- A list that hasn't been marked follows the teacher's changes to the words, the settings and the child's plan at once.
- The gap before a word's check is counted in lists, and not in days. It's three lists unless the teacher chooses another, from 2 to 12.
- A word that's missed at its check is a missed word again. Once it's relearned, it gets another check.
- When a child has nothing left but checks that aren't due yet, those are brought forward, even to the very next list. They have no list once they've mastered all of their words, leaving out those that are passed over.
- A class keeps 0 to 15 places for new words, and 0 unless the teacher chooses otherwise. A child's list keeps no more than half of their length, rounded down, and no more than they have new words left. Their untested own words count as new, and passed-over words don't. New words also fill any other places that are free.
- Only checks make room for new words, so a child with many missed words may get fewer new words than the places kept. The checks that make room are the last ones, and they take their turn, in the same order, once a later list has room. Until then they're still learned, and nothing marks them as late.
- A word on a list is only split if it's too wide for a line to itself, so its badge, its tick box or its three spaces move below it first. A sentence that names the missed words may also break at a word's own hyphen or space.

### Tests
- A child's test day is seven days after their week began, which is the latest of these: they were added, their last list was marked, or they went from having no list to having one. Earlier releases didn't save the last of those, so it doesn't count for a list that appeared under one of them.
- A child's next list can be tested as soon as the last is marked. An early test gets a reminder, and isn't refused. A list is overdue after ten whole days, and can still be marked.
- Before it saves, the page names the missed words and asks.
- Ticks that haven't been saved outlast a reload. They go if the person chooses to leave the test, or closes its tab.
- If a list changes during a test, the next save is refused, and the one after goes through. Any change counts, even to a sentence or the order, and even if it's undone, apart from the open question above. Ticks stay on the words that are still there. With nothing ticked, a reload starts afresh.

### Plans
- The overview says "Own plan" while a child has a length of their own, a word that's passed over or an own word.
- A child's own length stays when the class's changes, until it's cleared.
- A child has up to 100 words of their own, counting those that they've since mastered. A paste that would leave more is refused whole. A word that's already their own, or that they've mastered, is left out, and the page names it and says why.
- An own word that the class also has is one word with one history. While it's their own, it has its own place, spelling and sentence, and correcting the class's word leaves it as it is. Once it's removed from their own, it goes on as a class word.
- Picking a child's start passes over the class's untested words before it, in place of any earlier pick, and those don't count in their progress. After that:
  - Moving words changes nothing, and nor does a change to just a word's capitals or its sentence.
  - A word that's added to the class isn't passed over, even if it was before it was removed.
  - A passed-over word stays so when it's corrected, unless it becomes one that the child has been tested on or has as their own at that moment. That one stays in their words even once it's removed from their own.
  - A passed-over word that's given to them as their own isn't passed over while it's theirs. Once it's removed, it's passed over again if it's still untested, and no later pick has started them at or before it.

### People
- A class has up to 300 children. No two have the same name, so that a parent isn't linked to the wrong one.
- Removing a child deletes their lists and their plan.
- A parent who already has an account keeps their name and their role when they're added to a child. The teacher learns nothing of their other children.
- A parent who has yet to accept gets a new invitation when they're added only if their last has expired, which takes a week, or ended because they were disabled. Enabling them sends nothing. "Invite again" sends one at any time, and ends the old link.
- Only an admin can send a teacher or an admin their invitation again.
- Only admins see the list of accounts, or disable one. A teacher sees the names and addresses of the parents in their own classes, and which of those are disabled.
- Under Families, a disabled parent is shown as "Disabled", with no "Invited" or "Invite again", and the page says that they can't sign in until an admin enables them. They can be added to a child, with no mail, and removed. An "Invite again" that arrives for one is refused, and sends nothing.
- A class is only handed to a teacher or an admin who isn't disabled. If their invitation is then withdrawn, it has no teacher until an admin hands it on.
