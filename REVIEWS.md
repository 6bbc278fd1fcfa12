# Reviews

## 2027-01-08, at 3615b84
No bug was found.

### What was tried, on the built server
- Odd input: every Unicode space, accents, the longest spellings, repeated, null and unknown fields, huge numbers, bad UTF-8, and lines of about 1 MB.
- 2,000 requests sent at once before a half close. Then 16 clients who edited, linked, added, corrected, withdrew and paged through 12 kills and shutdowns. No confirmed example or correction was lost, nothing withdrawn was shown, and the counts of people added up.
- 130,000 spellings and 200,000 examples, with 40 strangers ranking them all. A withdrawal still took 0.01 s.
- A full 64 MB server, with 20 strangers sending long lines and asking for rankings. All 300 changes of consent were saved.
- Erasure, by the real clock. Withdrawn words and codes left the files in 1 minute, and in 14 on a full server.
- Data that the program at 45cdf8e wrote, with clashing apostrophes and groups, which was then linked, corrected and restricted.
- A linked data folder, a second server on one folder, and a file cut short. The second server didn't start. Nor did one whose file had lost a write after a clean stop. After a kill, the store takes a cut for an unfinished write, logs it, and starts without that write, even if it was a withdrawal.

### For the owner to decide
README.md or NOTES.md names each of these gaps, so none is counted as a bug. Each was seen, and could hurt a user. The worst is first.

1. **A withdrawal can get `ok` and leave examples that the editor was just shown as that person's.** An editor sends `begin`, and links k0 and k1. `speakers` gives one person with both codes. `withdraw_speaker` for k0 gets `ok`, but k1's example stays public, and the commit gets `conflict`. Should the withdrawal be refused, or warn, while the sender has an uncommitted link of that person?
2. **A search for a known word can be refused at the default settings.** With 17 common substitutions and 7 sounds that may be dropped (h, w, y, a, i, u, n), all at cost 10, a search for a stored spelling got `limit` for 22 of 50 words among 130,000 random spellings, and for 1 of 50 among 10,000. With 5 such sounds, none did. A lower `max_cost` or `limit` worked where it was tried. Should the search give the matches that it has found, and say that it stopped?
3. **A large merge slows the rest of its transaction.** After a merge of 100,000 examples, 198 `reword`s took 79 s, against 0.03 s without it. Twenty such merges in one transaction hadn't been saved when the trial was stopped, after nearly 5 minutes. Is "make a very large merge last" enough?
4. **The public can estimate how many research examples a meaning has.** An empty list took 1.0 ms for a meaning with 5,000 of them, and 0.04 ms for one with none.
5. **One stranger can shut out the rest of the public.** On a 64 MB server, 28 idle connections were enough. Staff were still served.
6. **A quote can be outside its cursor's filter.** With a cursor open for Kibera, e1 was corrected to Dandora, and the next page quoted it with dandora. This is the open question in NOTES.md.

## 2027-01-08, at 15582b3
This review looked where the one above didn't. It found one bug, which loses no data.

### The bug: strangers can take the connections that are kept for staff
**Input.** Start the server with `STET_MEMORY=64M`, which gives it 32 connections. Connect from the loopback address, as clients do behind the proxy or tunnel that README.md asks for.
1. Open 28 connections, and send one `word` request on each.
2. Open 4 more. On each, send `{` and then 10,000 spaces a second, with no newline. Reconnect each at least every 25 s.
3. On a new connection, send a researcher's `sign_in` as the first line.

**The right answer** is `signed_in`. NOTES.md says that an eighth of the connections are kept for staff, and README.md says to send `sign_in` first to get one. A researcher who can't sign in can't record a withdrawal, so the example stays public.

**What it did.** Of 120 sign-ins over two minutes, all but the first two got `unavailable` ("the server is full"). Signing in worked again once the strangers stopped. In similar runs, 90 of 98 were refused with 256 MB and with 1 GB, and 30 of 120 with no memory setting (12,000 connections). Strangers who sent 1,000 bytes a second or less kept nobody out. An editor who was already signed in could still withdraw an example.

### What else was tried, on the built server
- 2,000 searches in 40 random dictionaries after a restart, against a new model that also follows each explanation. They had letters of up to four bytes, typed as decomposed capitals. All agreed.
- 65,000 letters in spellings, each found again by the headword that the server gave. Lines of 1 MB of combining marks, brackets or digits were refused at once.
- 12 editors who each tried 1,500 times to add one to a gloss. It ended equal to the number of commits that got `ok`.
- A limit on file size, and injected errors for no space and failed syncs, each followed by a kill. Every `ok` was kept, and nothing `unavailable` was saved. The disk itself was never filled.
- 18,900 withdrawals through six takeovers by a new process, and a shutdown during a long commit. None was lost, and the counts added up.
- Restarts of a 64 MB server that was full of spellings, meanings, examples or codes. Changes of consent were still saved. So were they among 100 strangers making the broadest searches, or 27 who never read their replies.
- Merges of 500,000 examples, and blank lines that keep a transaction's connection alive.
- Erasure from a store of 200,000 examples that was killed every 40 s. It took 11 minutes.

### For the owner to decide
An owner could have meant each of these, so none is counted as a bug. Each was seen.

1. **A transaction can be committed after one of its edits got `conflict`.** Edna begins, and rewords wood. Eli rewords coin, and commits. Edna's `reword` of coin gets `conflict`, but her later reads, edits and commit succeed, and only wood is saved. That fits "a refusal changes nothing", but NOTES.md says that the loser gets `conflict` "until it rolls back". Which is meant when the rival commits before the edit is sent?
2. **Ordinary merges slow a transaction too.** 200 merges of 500 examples each took 56 s to send, and 0.7 s to commit. None is very large, so README.md's advice to make that one last doesn't help. Should it say to commit often?
3. **Adding a known spelling without hyphens erases its syllable breaks.** After `mba-o` and then `mbao`, both `ok`, a search for omba finds nothing. A script that adds each example's spelling first would do that to every word. Should a spelling with no hyphens leave known breaks alone?
4. **A line that takes over 30 s to arrive closes its connection, with no reply,** and so ends its transaction. NOTES.md's list of what closes a connection leaves this out. Should it be listed, or get an error?
