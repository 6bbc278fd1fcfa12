# Notes

## Open questions
- When older spellings that differ only in their apostrophes are joined, should one that has syllable breaks win over one that has none? For now the first in Unicode order wins, so joining ng'ombe and ngʼo-mbe leaves one syllable.

## Rules that must always hold
1. Splitting or merging meanings never loses or duplicates an example.
2. A person counts once toward a meaning, however often they said it, and under however many linked codes. Linking and unlinking never lose or change an example, or its consent.
3. Once my withdrawal is confirmed, no later request shows or counts my example, even through a cursor or a transaction that was already open.
4. What I shared only for research never reaches the public, and nor do my speaker codes. The public learns nothing from a link beyond which public examples share a speaker.
5. Nobody sees my edits until I commit. Then they're saved all together or not at all, and never over another editor's.
6. As I page through a view, nothing is repeated, skipped or reordered, whatever others add, edit or correct.
7. Every match is explained by steps that really lead from what I typed to the spelling that was found.
8. Whichever of README.md's apostrophes or spaces I type, I reach the same word or place, and get the same answer.
9. Opening older data loses no meaning or example, changes no consent, and brings back nothing that was withdrawn.
10. If a person's withdrawal gets `ok`, none of their examples is left under any of their codes, and if their restriction does, none is public, even after a restart. Nobody else's are touched.
11. A person's codes are all known for as long as any of them has an example. Once none has, the codes and links are forgotten, and leave the saved files as withdrawn examples do.
12. A correction changes only the neighborhood and year that it gives, of the example that it names. The id, meaning, spelling, text, speaker, links and consent stay as they were.
13. Nothing else changes an example's neighborhood or year, and nothing at all changes its spelling, text or speaker.
14. My own uncommitted links and unlinks never lead me to withdraw or restrict other codes than I was shown.
15. Syllable breaks change only when I send new ones.
16. A search never leaves out a match without saying so, within my `max_cost` and `limit`.

## Other rules
- Spellings and neighborhoods are kept in lower case. A spelling is one word of letters, digits and apostrophes, and is never removed.
- Where older spellings are joined, the first in Unicode order wins. The word takes the first of its old headwords, as they're now read. A spelling keeps the syllable breaks of the first way that it was saved, and ' comes before ʻ and ʼ.
- A sound that was substituted isn't substituted again in the same match.
- Matches of equal cost go by spelling, and meanings with equally many speakers go by id. A meaning's quotes are its first three examples by id.
- A control character is one of U+0000 to U+001F and U+007F to U+009F. Other invisible characters, such as a zero-width space, don't count as blank.
- A year has four digits, and a filter includes both of its years.
- An example's spelling has to be known, but needn't be grouped with its meaning's.
- There are two levels of consent. Anyone may read a `public` example, and only researchers and editors a `research` one. Spellings and glosses are always public.
- A withdrawal lowers an open cursor's counts, and keeps its order. A meaning that falls below `min_speakers` is left out.
- A speaker who withdrew may be recorded again, under new example ids, and each of their codes is then a new person. The ids that they withdrew are barred for good.
- A withdrawn example leaves only its id and the time. The rest is erased from the store's files within an hour, if the server is running and can write, though not from backups.
- A change of consent is saved even when memory or the disk has no room for new data, for as long as the store's reserve on the disk lasts. Without room for one change, `withdraw_speaker` and `restrict_speaker` are saved in parts of 100 examples, so after `unconfirmed` or no reply some may be left as they were. Send it again until it gets `ok` or `missing`.
- Each part of a withdrawal or a restriction goes by the links that are committed by then. So a code that's unlinked partway keeps the examples that no part has reached, and one that's linked partway is included. But if the sender's own open transaction links or unlinks that new code, the request stops there, and gets `unconfirmed`.
- An open `speakers` cursor lists the codes that it saw, even one that has since been unlinked and forgotten, for as long as the person whom it saw has an example to count.
- A transaction sees the latest saved data with its own edits on top. An example that's added meanwhile follows a merge, and stays behind in a split.
- Of two transactions that edit the same meaning, regroup the same word, or link or unlink the same person, the first to commit wins. If the other has already made its edit, it gets `conflict` for its edits, its commit and any new read, until it rolls back. If it sends that edit after the winner's commit, only that edit gets `conflict`, and the transaction goes on. A link or an unlink that changes nothing counts too.
- A transaction also gets `conflict` if a code is forgotten after it has linked or unlinked it, even if that code is then recorded again.
- An `unlink` forgets whichever side it leaves without an example. The transaction's later requests get `missing` for those codes.
- Adding spellings, substitutions, meanings or examples, or correcting an example, is refused inside a transaction. A change of consent is saved at once even there, unless it's refused for rule 14, and a rollback doesn't undo it.
- A correction gives no editor a `conflict`. Of two corrections of one field, the later wins. A `null` neighborhood or year is `invalid`, as in `add_example`.
- Without room for new data, a correction may get `unavailable`, like other fieldwork.
- Cursors and transactions end with their connection. That's closed after 30 idle minutes, a wrong token, or a line that's too long or doesn't begin with `{`. A line that takes over 30 s to arrive closes it too, with no reply.
- Signing in as someone else rolls back a connection's transaction and closes its cursors. A first sign-in keeps them, and so does signing in again under the same name and role.
- A cursor keeps the role that opened it, and one that was opened in a transaction keeps those edits even after a rollback. `speaker_examples` gives the meaning that each example had when the cursor was opened.
- Sizes: a request has up to 1 MiB, a spelling 48 bytes and 8 syllables, a sound 8 bytes, a neighborhood 64 bytes, and a gloss or an example's text 1,000 bytes.
- Quotas: 1,000 substitutions, 200 edits in a transaction, 8 open cursors on a connection, and 200,000 rewrites in a search.
- A request that runs out of memory gets `unavailable`, or `unconfirmed` if it may have been saved. Its connection keeps its transaction and cursors. But if a full server hasn't room even for the line that it's reading or sending, it resets the connection.
- All clients' cursors share the server's spare memory. The public's may have half of it, though each connection's first 64 KB (about 1,000 examples) is allowed even beyond that. Without room, a list that needs a cursor gets `unavailable`.
- There's no quota for each reader, so one can take all of the public's connections, or its memory for long cursors.
