# Notes

## Rules that must always hold
1. Splitting or merging meanings never loses or duplicates an example.
2. A person counts once toward a meaning, however often they said it, and under however many linked codes. Linking and unlinking never lose or change an example, or its consent.
3. Once my withdrawal gets `ok`, no later request shows or counts what I withdrew, even through a cursor or a transaction that was already open, or after a restart. A person's withdrawal leaves none of their examples under any of their codes, and their restriction leaves none public. Nobody else's are touched.
4. My own uncommitted links and unlinks never lead me to withdraw or restrict other codes than I was shown.
5. What I shared only for research never reaches the public, and nor do my speaker codes. The public learns nothing from a link beyond which public examples share a speaker.
6. A person's codes are all known for as long as any of them has an example. Once none has, the codes and links are forgotten, and leave the saved files as withdrawn examples do.
7. Nothing changes an example's spelling, text or speaker. Only a correction changes its neighborhood or year, and that changes nothing but the fields that it gives, in the example that it names.
8. Nobody sees my edits until I commit. Then they're saved all together or not at all, and never over another editor's.
9. As I page through a view, nothing is repeated, skipped or reordered, whatever others add, edit or correct.
10. Every match is explained by steps that really lead from what I typed to the spelling that was found. A search never leaves out a match within my `max_cost` and `limit` without saying so.
11. Whichever of README.md's apostrophes or spaces I type, I reach the same word or place, and get the same answer.
12. Syllable breaks change only when I send new ones.
13. Opening older data loses no meaning or example, changes no consent, and brings back nothing that was withdrawn.

## Other rules

### Words
- Spellings and neighborhoods are kept in lower case, without the white space around them. A spelling is one word of letters, digits and apostrophes, and is never removed.
- In `add_spelling`, white space before a final hyphen is inside the word, and so is `invalid`. Every other request ignores a spelling's hyphens, wherever they are.
- When older spellings are joined, the first in Unicode order keeps its syllable breaks, even if it has none. A researcher can send the hyphens again. In that order ' comes before ʻ and ʼ. The joined word takes the first of its old headwords, as they're now read.
- A sound that was substituted isn't substituted again in the same match. Matches of equal cost go by spelling.

### Examples
- A control character is one of U+0000 to U+001F and U+007F to U+009F. Other invisible characters, such as a zero-width space, don't count as blank.
- A year has four digits.
- An example's spelling has to be known, but needn't be grouped with its meaning's.
- Of two corrections of one field, the later wins.

### Lists
- Meanings with equally many speakers go by id. A meaning's quotes are its first three examples by id.
- A cursor keeps the role that opened it. One that was opened in a transaction keeps those edits, even after a conflict or a rollback. A connection never uses a cursor's number twice.
- A withdrawal lowers an open cursor's counts, and keeps its order. A meaning that falls below `min_speakers` is left out.
- An open `speakers` cursor lists the codes that it saw, even one that has since been unlinked and forgotten, for as long as the person whom it saw has an example to count. `speaker_examples` gives the meaning that each example had when the cursor was opened.

### Consent
- A withdrawn example leaves only its id, which is barred for good, and the time. The rest is erased from the store's files within an hour, if the server is running and can write, though not from backups.
- A speaker who withdrew may be recorded again, under new example ids, and each of their codes is then a new person.
- A change of consent is saved even when memory or the disk has no room for new data, for as long as the store's reserve on the disk lasts. Without room for one change, `withdraw_speaker` and `restrict_speaker` are saved in parts of 100 examples, so after `unconfirmed` or no reply some may be left as they were. Send it again until it gets `ok` or `missing`.
- Each part goes by the links that are committed by then. So a code that's unlinked partway keeps the examples that no part has reached, and one that's linked partway is included. But if the sender's own open transaction links or unlinks that new code, the request stops there, and gets `unconfirmed`.

### Transactions
- A transaction sees the latest saved data with its own edits on top. An example that's added meanwhile follows a merge, and stays behind in a split.
- Of two transactions that edit the same meaning, regroup the same word, or link or unlink the same person, the first to commit wins. A link or an unlink that changes nothing counts too, and a correction doesn't.
- A transaction that has linked or unlinked a code gets `conflict` once that code is forgotten, even if it's then recorded again.
- An `unlink` forgets whichever side it leaves without an example. The transaction's later requests get `missing` for those codes.

### Connections and limits
- A line may end with CR LF, and have spaces around its request. A blank line gets no reply.
- A `null` for the `spelling` of `meanings`, the `speaker` of `speakers` or a part of a filter is the same as leaving it out. Anywhere else it's `invalid`.
- Cursors and transactions end with their connection. That's closed after 30 idle minutes, a wrong token, or a line that's too long or doesn't begin with `{`. A line that takes over 30 s to arrive closes it too, with no reply.
- Signing in as someone else rolls back a connection's transaction and closes its cursors. A first sign-in keeps them, and so does signing in again under the same name and role.
- Sizes: a request has up to 1 MiB, a spelling 48 bytes and 8 syllables, a sound 8 bytes, a neighborhood 64 bytes, and a gloss or an example's text 1,000 bytes.
- Quotas: 1,000 substitutions, 200 edits in a transaction, 8 open cursors on a connection, and 200,000 rewrites in a search.
- A request that runs out of memory gets `unavailable`, or `unconfirmed` if it may have been saved. Its connection keeps its transaction and cursors. But if a full server hasn't room even for the line that it's reading or sending, it resets the connection.
- All clients' cursors share the server's spare memory. The public's may have half of it, though each connection's first 64 KB (about 1,000 examples) is allowed even beyond that. Without room, a list that needs a cursor gets `unavailable`.
- There's no quota for each reader, so one can take all of the public's connections, or its memory for long cursors.
