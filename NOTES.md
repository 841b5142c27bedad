# Notes

## Open questions
- **Does "weekly" limit a child to one list a week?** We took it not to. A child's next list is ready as soon as the last one is marked, so that they can practice it, and its test day is a week later. Testing early gets a reminder and isn't refused, so a family can catch up after a holiday. But one family can then master a word in a day, swell the teacher's count of misses, or with a script save 3,000 lists (up to 26 MB) in two minutes, which only go if the child is removed. The alternative is a limit of a few lists a day.
- **How much later is the "later check"?** The teacher chooses, and it's three lists unless they do. It's counted in lists and not in days, so a holiday doesn't make every check fall due at once.
- **Should a check ever come early?** We bring it forward when a child has nothing else to do. So if a teacher enters words a week at a time, one can be checked in the very next list, whatever gap they set, and never come back. The alternative is to give no list until there are more words.
- **What if a word is missed at its check?** It's a missed word again. Once it's relearned, it gets another check.
- **Can a wrong tick be put right?** No, since a list is marked once. The page names the missed words and asks before it saves.
- **May a teacher find out who has an account?** One who adds an address as a parent in their own class sees whether it already has an account, and the name on it. They see nothing of that person's other children. The name is the first that was typed, perhaps by another teacher, and a teacher can't correct it. The alternative is for each class to keep its own name for a parent, and for the parent to accept each child.
- **Is a test overdue if the child had no list to practice?** Today it is. If the words are entered three weeks after the children, every first list is overdue at once. The alternative is to save when a child last had no words, and count from then.
- **Should a teacher be shown that a parent's account is disabled?** Today such a parent can be added, and is listed like any other, though they can't sign in.
- **May a class have both "March" and "march"?** Today the second is skipped, as is "Masse" after "Maße". The alternative is to tell them apart, which would also let a stray capital repeat a word.

## Rules that always hold
### Lists
1. A list never has the same word twice.
2. A list is never longer than the teacher has set.
3. A list takes missed words first, then learned words that are due for their check, then new ones. No word gets a place while one of an earlier kind is left out.
4. A word that's right at its check never comes back.
5. A list is marked once, even if two people try together, and its marks never change.
6. The list that's marked is the one that the child was set, and the one that the person was looking at.

### People
7. A **parent** sees only their own children. They can read and mark those children's lists, and see their progress. Of the words that are still to come after this week's, they see only how many there are.
8. A **teacher** sees only their own classes. They set a class's words, settings, children and parents, and can mark a list for a child who was tested at school. A teacher can also be a parent.
9. An **admin** can do what a teacher can in every class, gives out roles, and can hand a class to another teacher.
10. Anyone else, signed in or not, sees no class and no child.

## Other rules that a user would notice
- Nobody joins by themselves. An admin invites teachers, and a teacher invites parents.
- A list has 1 to 30 words. A class has up to 1,600 words, and up to 300 children.
- Two words are the same if they differ only in capitals. One that the class already has is skipped when words are added.
- In a line of words, the first colon or tab starts the sentence. Any indent is ignored, and a sentence with no word is refused.
- A pasted word is saved as a keyboard would type it, with plain apostrophes, hyphens and spaces, and no ligatures or soft hyphens. Children's names and answers in practice are compared in that form too.
- Progress goes by spelling. A word whose spelling is corrected is new to every child, and one that's removed and added again keeps its history.
- Two children in one class can't have the same name, so that a parent isn't linked to the wrong one.
- A parent who already has an account is linked to a child at once, with no mail, and keeps their name and their role.
- A parent who has yet to accept gets a new invitation when they're added only if their last has expired, which takes a week. "Invite again" always sends one, and ends the old link.
- Only an admin can send a teacher or an admin their invitation again.
- If a teacher's invitation is withdrawn after they were handed a class, it has no teacher until an admin hands it on.
- Only admins see the list of accounts, or disable one. A teacher sees the names and addresses of the parents in their own classes.
- A list that hasn't been marked follows the teacher's changes to the words and the settings at once. A marked one stays as it was.
- Ticks that haven't been saved outlast a reload. They go if the person chooses to leave the test, or closes its tab.
- Words of one kind are listed in the teacher's order. Missed words that don't fit wait for the next list.
- When a child has nothing left but checks that aren't due yet, those are brought forward.
- A list is ready to test six days after the last was marked, or after the child was added. It's overdue after ten, and can still be marked.
- Removing a child deletes their lists.
- A word that the teacher removes no longer counts toward anyone's progress.
- A word "keeps coming back" if the class has missed it at least twice in all, and some child missed it the last time that they tried it.
