# Reviews

## 2027-01-08, at 3615b84
No bug was found.

### What was tried, on the built server
- Odd input: every Unicode space, accents, the longest spellings, repeated, null and unknown fields, huge numbers, bad UTF-8, and lines of about 1 MB.
- 2,000 requests sent at once before a half close. Then 16 clients who edited, linked, added, corrected, withdrew and paged through 12 kills and shutdowns. No confirmed example or correction was lost, nothing withdrawn was shown, and the counts of people added up.
- 130,000 spellings and 200,000 examples, with 40 strangers ranking them all. A withdrawal still took 0.01 s.
- A full 64 MB server, with 20 strangers sending long lines and asking for rankings. All 300 changes of consent were saved.
- Erasure, by the real clock. Withdrawn words and codes left the files in 1 minute, and in 14 on a full server.
- Data that the program at 45cdf8e wrote, with clashing apostrophes and groups, which was then linked, corrected and restricted.
- A linked data folder, a second server on one folder, and a file cut short. The second server didn't start. Nor did one whose file had lost a write after a clean stop. After a kill, the store takes a cut for an unfinished write, logs it, and starts without that write, even if it was a withdrawal.

### For the owner to decide
README.md or NOTES.md names each of these gaps, so none is counted as a bug. Each was seen, and could hurt a user. The worst is first.

1. **A withdrawal can get `ok` and leave examples that the editor was just shown as that person's.** An editor sends `begin`, and links k0 and k1. `speakers` gives one person with both codes. `withdraw_speaker` for k0 gets `ok`, but k1's example stays public, and the commit gets `conflict`. Should the withdrawal be refused, or warn, while the sender has an uncommitted link of that person?
2. **A search for a known word can be refused at the default settings.** With 17 common substitutions and 7 sounds that may be dropped (h, w, y, a, i, u, n), all at cost 10, a search for a stored spelling got `limit` for 22 of 50 words among 130,000 random spellings, and for 1 of 50 among 10,000. With 5 such sounds, none did. A lower `max_cost` or `limit` worked where it was tried. Should the search give the matches that it has found, and say that it stopped?
3. **A large merge slows the rest of its transaction.** After a merge of 100,000 examples, 198 `reword`s took 79 s, against 0.03 s without it. Twenty such merges in one transaction hadn't been saved when the trial was stopped, after nearly 5 minutes. Is "make a very large merge last" enough?
4. **The public can estimate how many research examples a meaning has.** An empty list took 1.0 ms for a meaning with 5,000 of them, and 0.04 ms for one with none.
5. **One stranger can shut out the rest of the public.** On a 64 MB server, 28 idle connections were enough. Staff were still served.
6. **A quote can be outside its cursor's filter.** With a cursor open for Kibera, e1 was corrected to Dandora, and the next page quoted it with dandora. This is the open question in NOTES.md.
