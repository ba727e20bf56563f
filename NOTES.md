# Notes

## Open questions

- **Does a CSV's row with an address and a blank name name nobody?** Here its sender is just the address, such as "Mill Street", which can't be told from a name. So two such rows are one respondent, unless their name cells say "Anonymous".
- **Is a From line with no text below it a sender, or the last line of the letter before?** Here it stays in that letter if it ends as a sentence does. Otherwise, where From lines divide, it's a sender who wrote nothing, and is left out. The preview quotes it, and dividing by dashes or by nothing keeps it.
- **Should names that an earlier build guessed be reviewed?** Its saved letters and backups don't record which senders were guessed, so here their signatures still need no review. The alternative would reopen every older letter that's signed with its sender's name.
- **May the copy that an earlier build made of a damaged save be erased?** When it overwrote one, the browser kept that text under "letters.unread" or "review.unread". It's in no backup, but removing a letter doesn't reach it. Here it's left, since it may be the only copy of some letters.
- **How long should labels wait for letters that were discarded as unreadable?** Here they go with any other wording that no letter has, at the next correction, removal or change to what's set apart. The question before the discard says so. To keep them for longer would keep residents' words that the officer can't see or erase.

## Rules that must always hold

- A label reaches only sentences with the same words in the same order. It reaches all of those, including later arrivals, unless they've been set apart, or only one is listed under a "not".
- A line break or a page break alone never cuts a "not" off from the rest of its sentence, apart from the cases under Other rules.
- However a paste is divided, none of a writer's words is lost.
- Every letter that's added is put up for review, with all its words but a signature.
- A respondent counts once for each issue and stance.
- A letter is read only while all its sentences are reviewed. That's worked out, and never stored.
- A guess about a name never lets a letter be marked read with that line unreviewed.
- No label or count depends on the guesses about campaigns and changed words.
- No saved letter or label is overwritten unless the officer chose that.
- Letters aren't sent anywhere.

## Other rules

- A passage is a sentence, a greeting, a sign-off, a subject line or a list's item. The cutting knows English. It doesn't cut at a wrapped line, an ellipsis or a common abbreviation, or before a lone "Not!", however that's punctuated. A subject or a greeting with no comma runs on into a lower-case line that leads to a "not".
- A blank line is taken for a page break, and doesn't cut, if the sentence is unfinished and either has a "not" in it or goes on with one or in lower case. Words such as "no", "never", "hardly" and "don't" count as a "not". So a title that has a "not" and no full stop is read as one passage with the sentence after it.
- An unfinished sentence with a "not" still ends before a list's item, a greeting or a sign-off. A subject line with one runs on into the next line, but ends at a blank one unless the "not" is its last word or it goes on in lower case.
- A sentence in a list is a copy only of those with as many "not"s in their lead-in. That's the sentence before the first item, and any that ends a line with a colon. The list lasts until a sign-off, or a paragraph that isn't an item.
- The end of a CSV's cell ends any list too, except that a cell which ends with a colon leads into the whole of the next. A correction shows each cell in a field of its own. Letters that an earlier build saved are one cell.
- A last sentence that's just the sender's name is a signature, and needs no review, unless the sender was guessed. Then it's a sentence like any other, even after a correction, so its letter counts as having own words.
- Shared sentences need review too before a letter is read, but only once for all their copies.
- Each letter with no sender, or with one such as "Anonymous, n/a", "[Redacted]", "Not given" or "A local resident", is from a respondent of its own, and is listed as "Unnamed". Any address that it gave is shown when it's edited.
- Where From lines divide, any line that starts with "From:" begins a letter, even in the middle of another. Headers directly above it go with it, if the email has a subject or follows a blank line.
- A row of dashes is three or more of "-" or "=". One choice of dividers covers the paste and all its text files, which are never joined, and goes back to both once they're added.
- A pasted letter loses the Date, Sent, To and Cc lines above its text, unless they end as a sentence does.
- A CSV's text comes from its columns Text, Letter, Response, Comment, Comments, Message and Body. Its sender comes from Name, First name, Forename, Given name, Last name, Surname, Family name, Full name, From, Sender, Respondent, Address, Email and Email address. Other columns are left out, and the preview names those that aren't empty.
- A passage takes one stance on an issue. A respondent can take both in different passages, and is then counted on both sides.
- A passage that loses its last label, even by the removal of an issue, has to be reviewed again.
- A sentence that's set apart starts with no labels, and counts as its writer's own.
- Wording that no letter has any longer is forgotten, with its labels, whenever a letter is corrected or removed, or a sentence is set apart or shared again.
- Escape asks before it discards changes to a letter, and Cancel doesn't.
- Saving or removing a letter asks first if another tab has changed it since its dialog opened.
- What's set apart is saved with the letters. If those are discarded as unreadable, it has to be set apart again.
- Undo goes back 100 steps. A reload or a change in another tab clears it.
- A backup is opened from the first screen, so start over to reach it. It and the sample ask first if they'd replace labels whose letters were discarded.
