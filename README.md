# Living Slang Dictionary

A dictionary server for Sheng, Nairobi's changing urban speech. It finds a word across variant spellings and swapped syllables, explains each match, and ranks meanings by how many different people used them. Editors work in private transactions, and speakers can take back their consent at any time.

    stet build
    export RESEARCHERS="rita:$(openssl rand -hex 16)" EDITORS="edna:$(openssl rand -hex 16)"
    echo "$EDITORS"
    tmp/main --listen 127.0.0.1:7254

Each variable lists `name:token` pairs, with commas between them. Make each token random, and at least 16 bytes long. A token that's in both lists makes an editor. The data is saved in ./data, or in the folder that `DATA` names. Connections aren't encrypted, so put a TLS proxy or a tunnel in front before you serve other machines.

## A session
Connect over TCP, and send one JSON object on each line. Each gets one line back. Here `>` marks what you send, `TOKEN` is Edna's token, and replies of `{"reply":"ok"}` are left out.

    > {"op":"sign_in","token":"TOKEN"}
    {"reply":"signed_in","role":"editor"}
    > {"op":"add_spelling","spelling":"fe-gi"}
    > {"op":"set_substitution","sounds":["g","k"],"cost":10}
    > {"op":"search","query":"kife"}
    {"reply":"matches","matches":[{"spelling":"fegi","cost":40,"steps":[{"step":"substitute","from":"k","to":"g","gives":"gife","cost":10},{"step":"swap","syllables":["gi","fe"],"gives":"fe-gi","cost":30}]}]}

    > {"op":"add_meaning","id":"cigarette","spelling":"fegi","gloss":"a cigarette"}
    > {"op":"add_example","id":"t1","meaning":"cigarette","spelling":"fegi","text":"Nipe fegi","speaker":"s1","neighborhood":"Kibera","year":2024,"consent":"public"}
    > {"op":"add_example","id":"t2","meaning":"cigarette","spelling":"fegi","text":"Twende fegi","speaker":"s2","neighborhood":"Dandora","year":2026,"consent":"research"}
    > {"op":"begin"}
    > {"op":"split","meaning":"cigarette","into":"smoke-break","gloss":"a break to smoke","examples":["t2"]}
    > {"op":"commit"}

    > {"op":"meanings","spelling":"fegi","filter":{"from_year":2020},"limit":1}
    {"reply":"meanings","meanings":[{"id":"cigarette","spelling":"fegi","gloss":"a cigarette","speakers":1,"examples":1,"quotes":[{"id":"t1","spelling":"fegi","text":"Nipe fegi","speaker":"s1","neighborhood":"kibera","year":2024,"consent":"public"}]}],"cursor":1}
    > {"op":"withdraw","example":"t2"}
    > {"op":"next","cursor":1}
    {"reply":"meanings","meanings":[]}

## Requests
A field in brackets can be left out. A `limit` is 1 to 100, and 20 by default.

| Anyone may | Fields | |
|-|-|-|
| `sign_in` | token | Makes this connection a researcher's or an editor's. Send it first, to get one of the connections that are kept for staff. |
| `search` | query, [max_cost], [limit] | Finds related spellings, cheapest first. `max_cost` is 0 to 1000, and 100 by default. |
| `word` | spelling | Gives its headword, and the spellings that are grouped with it. |
| `meanings` | [spelling], [filter], [min_speakers], [limit] | Ranks a word's meanings, or the whole dictionary's, with up to three quotes each. `min_speakers` is 1 by default, so pass 0 to see meanings with no evidence. |
| `examples` | meaning, [filter], [limit] | Lists a meaning's examples, by id. |
| `next` | cursor, [limit] | Gives the next page of any list. The last page has no cursor. |
| `close` | cursor | Ends a cursor early. |

In a spelling, a query, a sound or a neighborhood, each of these is read as `'`: ’ (U+2019), ‘ (U+2018), ʼ (U+02BC), ʻ (U+02BB) and \` (U+0060). In a neighborhood, any run of white space is read as one space. Sizes are measured after that. Glosses and examples' texts stay exactly as they were typed.

A new text or gloss is `invalid` if it has nothing but white space and control characters. So is a new neighborhood that has a control character other than white space.

A `filter` has any of `neighborhood`, `from_year`, `to_year` and `consent`, and includes both of its years. Without signing in, you only see and count `public` examples, and never see speaker codes. Spellings and glosses are always public.

A correction moves no example into or out of a cursor that's already open, and changes none of its counts. Its later pages quote the corrected neighborhood and year, even if those are outside its filter.

A match's steps are substitutions, at their own costs, then up to two swaps of syllables, at 30 each, and then perhaps a move to a grouped variant, at 5.

A search that reaches its quota gives the matches that it's sure of, with `"partial":true`. They're the first matches of the complete answer, with none skipped, and a lower `max_cost` may let it finish. It gets `limit` only if it's sure of none, so a stored spelling always finds itself. A complete reply has no `partial`.

| Researchers may also | Fields | |
|-|-|-|
| `add_spelling` | spelling | Hyphens mark the syllables, and replace a known spelling's breaks. With no hyphen, a known spelling keeps its breaks, and a new one is one syllable. To make a word one syllable, end it with its only hyphen, as in `doo-`. |
| `set_substitution` | sounds, cost | Lets two sounds stand for each other, at a cost of 1 to 100. If one is `""`, the other may be dropped or added. |
| `remove_substitution` | sounds | |
| `add_meaning` | id, spelling, gloss | |
| `add_example` | id, meaning, spelling, text, speaker, neighborhood, year, consent | `consent` is `public` or `research`. |
| `correct_example` | example, [neighborhood], [year] | Replaces those that are given, and needs at least one. They're read as in `add_example`. |
| `set_consent` | example, consent | |
| `withdraw` | example | Erases the example for good. |
| `withdraw_speaker` | speaker | Erases all of the person's examples, under all of their codes. |
| `restrict_speaker` | speaker | Makes all of the person's examples `research`. Later ones have the consent that they're added with. |
| `speakers` | [speaker], [filter], [limit] | Lists the people who have an example that passes the filter, in order of their first code, or only this code's person. |
| `speaker_examples` | speaker, [filter], [limit] | Lists the person's examples under all meanings, by id. The reply is `examples`, and each quote also has `meaning`. |

Ids and speaker codes are 1 to 64 of `a-z`, `0-9`, `.`, `_` and `-`. A public example's id is public too, so don't put a speaker's name in it.

| Editors may also | Fields | |
|-|-|-|
| `begin`, `commit`, `rollback` | | The edits below need a transaction. Only your own reads see them until you commit. |
| `group` | spelling, into | Joins two words, under the headword of `into`. |
| `ungroup` | spelling | Makes it a word of its own, with the meanings that were added under it. |
| `split` | meaning, into, gloss, examples | Moves those examples to the new meaning `into`. |
| `merge` | meaning, into | Moves every example to another meaning of the same word, and removes `meaning`. |
| `reassign` | meaning, into, examples | Moves those examples to a meaning that exists. |
| `reword` | meaning, gloss | |
| `link` | speakers | Takes a pair of different codes, and joins the two people with all of their codes. |
| `unlink` | speaker | Makes that code a person of its own. The other codes stay linked. |

A change of consent is saved at once even inside a transaction, and a rollback doesn't undo it.

## Errors
A write is answered once it's on disk. After `{"reply":"unconfirmed"}`, or no reply, it may or may not have been saved, and sending it again can't add anything twice.

A refusal is `{"reply":"error","code":…,"message":…}`, and changes nothing.

| Code | What it means |
|-|-|
| `invalid` | The request is malformed, or a value is out of range. |
| `bad_token` | The token isn't known. The server then closes the connection. |
| `forbidden` | Your role doesn't allow the request. |
| `missing` | The request names a spelling, substitution, meaning, example, speaker code or cursor that doesn't exist. |
| `exists` | The id is already in use. |
| `withdrawn` | The example was withdrawn, which is final. |
| `transaction` | You sent an edit, `commit` or `rollback` outside a transaction, or `begin` or fieldwork inside one. Or you sent `withdraw_speaker` or `restrict_speaker` while you have an uncommitted `link` or `unlink` of that person. |
| `conflict` | Since your transaction began, another editor has committed an edit of the same thing, a code that you linked or unlinked was forgotten, or some other change has made one of your edits impossible. |
| `limit` | The request would go over one of the server's quotas, which NOTES.md lists. |
| `unavailable` | The server is full or busy, has no room for the request, or couldn't save it. |

If a `conflict` is only about the edit that you just sent, that edit is refused, and the transaction goes on. If it's about an edit that you had already made, your further edits, your commit and any new read all get `conflict` until you roll back. Open cursors and changes of consent still work.

## People
Field teams give out their own codes, so one person can have several. A new code is a person of its own until an editor links it. Every count of speakers counts people, and each example keeps the code that it was recorded under. A cursor goes by the links that it saw when it was opened.

    > {"op":"begin"}
    > {"op":"link","speakers":["k1","d7"]}
    > {"op":"commit"}
    > {"op":"speakers","speaker":"k1"}
    {"reply":"speakers","speakers":[{"codes":["d7","k1"],"examples":3,"public":2}]}

The counts are of their examples that pass the filter, and the public ones among those. Once a person has no example, their codes and links are forgotten, and a code that isn't known gets `missing`.

`withdraw_speaker` and `restrict_speaker` go by committed links only. So they get `transaction` while your own open transaction has a `link` or an `unlink` of any of that person's committed codes, even if it has a conflict. Commit or roll back, and send the request again. Nobody else's transaction stops one.

## Connections
An eighth of the connections are kept for staff. The rest are the public's share, and every connection that hasn't signed in counts toward it. While the public has more than its share, a connection has 2 s to finish its first line, or it gets `unavailable` and is closed. One that came while there was room is checked again every 2 s. Once readers fill the share, that line also has to be a `sign_in`. A reader who has been served keeps their place.

A client who keeps sending after being closed holds their place for up to 2 s more. Strangers who reconnect at once get those seconds each time, so they can still keep staff from connecting for as long as they go on. Four are enough on a 64 MB server. They can't disconnect staff who have signed in, so stay signed in, or have the proxy limit how often an address may connect.

## Older data
Data from before there were links opens with nobody linked. Back it up first, since the older program can't open it afterward.

Blank texts and glosses that are already saved open as they are, and so do neighborhoods with control characters. A filter still finds such a neighborhood, so that you can correct it.

Data that was saved when those apostrophes and spaces were kept apart is read by the same rules. Spellings that now coincide become one, and their words are joined, with all of their meanings and examples. Substitutions that coincide keep the lowest cost, and one whose two sounds become the same is dropped.

The server does this before it listens, which added 3 s to a first start with 130,000 spellings. If it hasn't the memory or the disk space to save the result, it exits, and the next start goes on from there. Back up the data first, since the older program can't open it afterward.

## What's proved
These hold for every input, given that the library's store works as it says, and that the request doesn't panic or run out of memory.

The proofs are mostly about the code that changes the data and builds the pages. So for every rule below, these steps around that code are only tested:
- reading a request, and passing its fields to the change or the list that it names
- that a good request is accepted, and that a refusal has the right code
- keeping a connection's role, transaction and cursors from one request to the next
- sending the reply on unchanged, as JSON

**Examples are kept**
- A split, a merge, a reassignment, a link, an unlink or a whole commit leaves exactly the same examples, with the same words, speakers and consent.
- An edit that succeeds puts the examples that it should move under their new meaning, and moves no others. That a commit makes all of your edits is only tested.
- No request can leave an example without a meaning, change its spelling, text or speaker, remove an example without recording its withdrawal, or add a withdrawn id again. The store also checks these at every change.

**Corrections**
- Correcting an example gives it the neighborhood and year that were given, and changes nothing else about it, any other example, the meanings or the links. An unknown or withdrawn id is refused. That a correction gives no editor a `conflict` is only tested.
- No request but `correct_example` changes an example's neighborhood or year.
- A correction doesn't change which examples an open cursor shows and counts. Correcting a research example changes none of the public's lists.

**Syllables**
- Adding a spelling changes no known spelling's breaks, unless it's that spelling with a hyphen. Grouping and ungrouping change none. That hyphens give the right breaks is only tested.

**Counts and pages**
- A list has each of a meaning's examples once, if it passed the filter and you could read it when the list was opened.
- A person counts once toward a meaning, by the links that there were when the list was opened. Only their examples that still exist, and that you may still read, are counted.
- A ranking is ordered by how many speakers each meaning had when it was opened, most first. That it has just the word's meanings, once each, and the order of ties, are only tested.
- Each page goes on from where the last one ended, in order, and leaves out only what can no longer be shown. Opening or reading a cursor never moves or closes another.
- Each quote has the id and text of an example that's saved when the page is made, even if the cursor is old or was opened in a transaction. That its other fields are right, such as a corrected year, is only tested. So is what `speakers` and `speaker_examples` list and count.

**Consent**
- Withdrawing an example removes it, and no other. `set_consent` gives its example that consent, and changes no other.
- Once a person's withdrawal has finished, none of their examples is left under any of their codes. Once their restriction has finished, none is public, and only their consent has changed. Nobody else's examples are touched.
- If your transaction passes the check for a person's withdrawal or restriction, it gives that person exactly their committed codes. That each part of those requests makes the check is only tested.
- Fieldwork, `set_consent`, `withdraw` or `commit` gets `ok` only after the store has saved a change for it. `withdraw_speaker` or `restrict_speaker` gets it only once its last part is saved, or no example is left. That it's told correctly which part is the last is only tested.
- A client who hasn't signed in only gets quotes that are `public` when the page is made. They have no speaker code, and that client never gets a page of `speakers`.
- The public's lists don't depend on research examples, withdrawn ones, speaker codes or links, apart from which public examples share a speaker (src/privacy.stet). That covers the counts, the order, the quotes, whether there's another page, and a refusal of the list. But a cursor keeps the order that it was opened with, so an example that's withdrawn or restricted later still affects that order.
- The proof of that doesn't cover how long a reply takes, or a refusal for lack of memory. Either can hint at how many research examples there are. That other replies, such as a search's, give nothing away is only tested.

**People**
- A link joins all the codes of both people, and changes nobody else's links. An unlink makes its code a person of its own, and the other codes stay linked if they have an example. Both rely on no two people getting the same internal number, which is checked each time that one is given out.
- A withdrawal keeps all of a person's codes if they still have an example. A withdrawal or an unlink that leaves them none removes their codes from the data. That an unlinked code with an example stays known, and that forgotten codes leave the files, are only tested.

**Signing in**
- A client who hasn't signed in saves nothing. No edit or read saves anything, and only an editor can commit.
- A connection's role only changes at a sign-in, to the role that the check of its token gave. That check is only tested.
- Whoever signs in after a colleague gets neither their transaction nor their cursors. What's proved is that both end whenever a signed-in connection's name or role changes. That a sign-in does change them to the newcomer's is only tested.

**Rival editors**
- A commit never changes a meaning, the examples under it, a spelling or a person's links, if another commit has edited them since its transaction began.
- Three parts of that are only tested: that a transaction remembers when it began, that an edited person is still recognized after further links, and that a forgotten code makes a conflict.

## What's only tested
- Search by substitutions, swaps and grouped variants, with every `max_cost` and `limit` that cuts its matches, against a slow model that also follows each explanation step by step.
- That a search which reaches its quota gives the first matches and says so, and that a stored spelling finds itself.
- Which texts, glosses and neighborhoods are refused, and that blank ones in saved files still open.
- Each reply to a reader, a researcher and two rival editors, against a plain model of random histories. They have filters, every kind of cursor, codes from older data, corrections, changes of consent, overlapping transactions with every kind of edit, and colleagues who trade connections. This is what checks that nobody else sees an edit before its commit.
- That apostrophes and spaces are read alike. Both of those models' words, sounds and places are typed in random ways.
- Opening older data: files that the older program wrote, and random data against a model, with crashes and disk faults as it's converted.
- That the public is sent the same bytes, refusals included, by two stores that differ in their research examples, speaker codes, links and open transactions.
- On a simulated machine: tokens, clients that act at once, what's logged, erasure from the files, that commits, corrections and changes of consent survive crashes, disk faults and retries, even for a withdrawal or a restriction that's saved in parts, and that a change of consent is saved when memory or the disk has no room for new data.
- On the built server (test/): the largest requests, 50 clients at once, a person with 2,000 codes, thousands of corrections under an open cursor, changes of consent when memory is full, requests that run out of memory, and that staff are served while the public holds all the connections and cursors that it can, or strangers never stop sending.

Nothing checks how long a reply takes.

## Size
All the data is held in memory. With 130,000 spellings and 200,000 examples, an ordinary search took under a millisecond, and ranking everything took half a second. A commit that moved all 200,000 examples held up other writes for 5 s. Withdrawals wait too, and nothing limits how long. Each request in a transaction replays its edits, so commit often, and make a very large merge last. 20 merges of 500 examples took 0.3 s in one transaction, and 200 took 38 s. A merge also needs about 2 KB of spare memory for each example that it moves.

A search that reaches its quota took 0.2 s, and up to 50 MB. Without that much to spare it may get `unavailable`, even for a stored spelling, so try a lower `max_cost` or `limit`.

With 200,000 examples, listing everyone took 0.2 s, and restricting one person's 50,000 took 0.3 s. A withdrawal or a restriction needs memory for each of the person's codes, even in parts. A full 64 MB server managed 2,000 of the longest codes, and answered `unavailable` for 3,000.
