# Living Slang Dictionary

This is a dictionary server for Sheng, Nairobi's changing urban speech. Researchers record the spellings and examples that they hear. The server finds a word across variant spellings and swapped syllables, explains each match, and ranks meanings by how many different people used them. Editors tidy the dictionary in private transactions, and speakers can take back their consent at any time.

## Start the server
Run these in bash, from the top of the project. They build the server, and start it in the background.

    stet build
    TOKEN=$(openssl rand -hex 16)
    export EDITORS="edna:$TOKEN" RESEARCHERS="rita:$(openssl rand -hex 16)"
    tmp/main --listen 127.0.0.1:7254 &

`EDITORS` and `RESEARCHERS` say who may sign in. Each lists `name:token` pairs, with commas between them. Make each token random, and at least 16 bytes long. A token that's in both lists makes an editor. The data is saved in ./data, or in the folder that `DATA` names. Connections aren't encrypted, so put a TLS proxy or a tunnel in front before you serve other machines.

## A first session
A client connects over TCP and sends one JSON object on each line, and each gets one line back. Once the server has printed that it's listening, run these in the same shell. They open a connection, and define `ask`, which sends a request on it and prints the reply.

    exec 3<>/dev/tcp/127.0.0.1/7254
    ask() { printf '%s\n' "$1" >&3; head -n 1 <&3; }

The examples below follow on from each other, beginning with an empty dictionary. Type what comes after each `$`. First, sign in as Edna, add a word and a sound that varies, and search for the word as someone else might say it.

    $ ask '{"op":"sign_in","token":"'$TOKEN'"}'
    {"reply":"signed_in","role":"editor"}
    $ ask '{"op":"add_spelling","spelling":"fe-gi"}'
    {"reply":"ok"}
    $ ask '{"op":"set_substitution","sounds":["g","k"],"cost":10}'
    {"reply":"ok"}
    $ ask '{"op":"search","query":"kife"}'
    {"reply":"matches","matches":[{"spelling":"fegi","cost":40,"steps":[{"step":"substitute","from":"k","to":"g","gives":"gife","cost":10},{"step":"swap","syllables":["gi","fe"],"gives":"fe-gi","cost":30}]}]}

Record a meaning with two examples. Then split the meaning in two, in a transaction.

    $ ask '{"op":"add_meaning","id":"cigarette","spelling":"fegi","gloss":"a cigarette"}'
    {"reply":"ok"}
    $ ask '{"op":"add_example","id":"t1","meaning":"cigarette","spelling":"fegi","text":"Nipe fegi","speaker":"s1","neighborhood":"Kibera","year":2024,"consent":"public"}'
    {"reply":"ok"}
    $ ask '{"op":"add_example","id":"t2","meaning":"cigarette","spelling":"fegi","text":"Twende fegi","speaker":"s2","neighborhood":"Dandora","year":2026,"consent":"research"}'
    {"reply":"ok"}
    $ ask '{"op":"begin"}'
    {"reply":"ok"}
    $ ask '{"op":"split","meaning":"cigarette","into":"smoke-break","gloss":"a break to smoke","examples":["t2"]}'
    {"reply":"ok"}
    $ ask '{"op":"commit"}'
    {"reply":"ok"}

Page through the word's meanings. The second meaning's only example is withdrawn meanwhile, so the open cursor no longer shows it.

    $ ask '{"op":"meanings","spelling":"fegi","filter":{"from_year":2020},"limit":1}'
    {"reply":"meanings","meanings":[{"id":"cigarette","spelling":"fegi","gloss":"a cigarette","speakers":1,"examples":1,"quotes":[{"id":"t1","spelling":"fegi","text":"Nipe fegi","speaker":"s1","neighborhood":"kibera","year":2024,"consent":"public"}]}],"cursor":1}
    $ ask '{"op":"withdraw","example":"t2"}'
    {"reply":"ok"}
    $ ask '{"op":"next","cursor":1}'
    {"reply":"meanings","meanings":[]}

Field teams give out their own speaker codes, so one person can have several. Here another team has recorded s1 as d7, and linking the two codes makes them count as one person.

    $ ask '{"op":"add_example","id":"t3","meaning":"cigarette","spelling":"fegi","text":"Sina fegi","speaker":"d7","neighborhood":"Dandora","year":2025,"consent":"research"}'
    {"reply":"ok"}
    $ ask '{"op":"begin"}'
    {"reply":"ok"}
    $ ask '{"op":"link","speakers":["s1","d7"]}'
    {"reply":"ok"}
    $ ask '{"op":"commit"}'
    {"reply":"ok"}
    $ ask '{"op":"speakers","speaker":"s1"}'
    {"reply":"speakers","speakers":[{"codes":["d7","s1"],"examples":2,"public":1}]}

When you've finished, `kill $!` stops the server.

## Requests
Each request names what it does in `op`. A field in brackets can be left out. A `limit` is 1 to 100, and 20 by default.

| Anyone may | Fields | What it does |
|-|-|-|
| `sign_in` | token | Makes this connection a researcher's or an editor's. Send it first, to get one of the connections that are kept for staff. |
| `search` | query, [max_cost], [limit] | Finds related spellings, cheapest first. `max_cost` is 0 to 1000, and 100 by default. |
| `word` | spelling | Gives its headword, and the spellings that are grouped with it. |
| `meanings` | [spelling], [filter], [min_speakers], [limit] | Ranks a word's meanings, or the whole dictionary's, with up to three quotes each. `min_speakers` is 1 by default, so pass 0 to see meanings with no evidence. |
| `examples` | meaning, [filter], [limit] | Lists a meaning's examples, by id. |
| `next` | cursor, [limit] | Gives the next page of any list. The last page has no cursor. |
| `close` | cursor | Ends a cursor early. |

| Researchers may also | Fields | What it does |
|-|-|-|
| `add_spelling` | spelling | Adds a spelling, with hyphens between its syllables, or replaces a known one's breaks. |
| `set_substitution` | sounds, cost | Lets two sounds stand for each other, at a cost of 1 to 100. If one is `""`, the other may be dropped or added. |
| `remove_substitution` | sounds | Removes that substitution. |
| `add_meaning` | id, spelling, gloss | Adds a meaning to a known spelling. |
| `add_example` | id, meaning, spelling, text, speaker, neighborhood, year, consent | Records one time that someone was heard using the word. `consent` is `public` or `research`. |
| `correct_example` | example, [neighborhood], [year] | Replaces those that are given, and needs at least one. They're read as in `add_example`. |
| `set_consent` | example, consent | Changes who may read the example. |
| `withdraw` | example | Erases the example for good. |
| `withdraw_speaker` | speaker | Erases all of the person's examples, under all of their codes. |
| `restrict_speaker` | speaker | Makes all of the person's examples `research`. Later ones have the consent that they're added with. |
| `speakers` | [speaker], [filter], [limit] | Lists the people who have an example that passes the filter, in order of their first code, or only this code's person. |
| `speaker_examples` | speaker, [filter], [limit] | Lists the person's examples under all meanings, by id. The reply is `examples`, and each quote also has `meaning`. |

| Editors may also | Fields | What it does |
|-|-|-|
| `begin`, `commit`, `rollback` | | Open, save and discard a transaction. The edits below need one, and only your own reads see them until you commit. |
| `group` | spelling, into | Joins two words, under the headword of `into`. |
| `ungroup` | spelling | Makes it a word of its own, with the meanings that were added under it. |
| `split` | meaning, into, gloss, examples | Moves those examples to the new meaning `into`. |
| `merge` | meaning, into | Moves every example to another meaning of the same word, and removes `meaning`. |
| `reassign` | meaning, into, examples | Moves those examples to a meaning that exists. |
| `reword` | meaning, gloss | Replaces the meaning's gloss. |
| `link` | speakers | Takes a pair of different codes, and joins the two people with all of their codes. |
| `unlink` | speaker | Makes that code a person of its own. The other codes stay linked. |

The researchers' requests from `add_spelling` to `correct_example` are called fieldwork, and can't be sent inside a transaction. The four that follow them are changes of consent. Those are saved at once even inside a transaction, and a rollback doesn't undo them.

## How it behaves
NOTES.md has the finer rules, and the limits on sizes.

### What you type
In a spelling, a query, a sound or a neighborhood, each of these is read as `'`: ’ (U+2019), ‘ (U+2018), ʼ (U+02BC), ʻ (U+02BB) and \` (U+0060). In a neighborhood, any run of white space is read as one space. Sizes are measured after that. Glosses and examples' texts stay exactly as they were typed.

In `add_spelling`, hyphens mark the syllables. With no hyphen, a known spelling keeps its breaks, and a new one is one syllable. To make a known word one syllable, end it with its only hyphen, as in `doo-`.

A new text or gloss is `invalid` if it has nothing but white space and control characters. So is a new neighborhood that has a control character other than white space.

Ids and speaker codes are 1 to 64 of `a-z`, `0-9`, `.`, `_` and `-`. A public example's id is public too, so don't put a speaker's name in it.

### Search
A match's steps are substitutions, at their own costs, then up to two swaps of syllables, at 30 each, and then perhaps a move to a grouped variant, at 5.

A search that reaches its quota gives the matches that it's sure of, with `"partial":true`. They're the first matches of the complete answer, with none skipped, and a lower `max_cost` may let it finish. It gets `limit` only if it's sure of none, so a stored spelling always finds itself. A complete reply has no `partial`.

### Lists and cursors
If a list has more than one page, its reply has a `cursor` to pass to `next`. The later pages keep to the list as it was when you opened it, but they leave out any example that you may no longer read.

A `filter` has any of `neighborhood`, `from_year`, `to_year` and `consent`, and includes both of its years. Without signing in, you only see and count `public` examples, and never see speaker codes. Spellings and glosses are always public.

A correction moves no example into or out of a cursor that's already open, and changes none of its counts. Its later pages quote the corrected neighborhood and year, even if those are outside its filter.

### People
A new speaker code is a person of its own until an editor links it. Every count of speakers counts people, and each example keeps the code that it was recorded under. A cursor goes by the links that it saw when it was opened.

`speakers` counts each person's examples that pass the filter, and the public ones among those. Once a person has no example, their codes and links are forgotten, and a code that isn't known gets `missing`.

`withdraw_speaker` and `restrict_speaker` go by committed links only. So they get `transaction` while your own open transaction has a `link` or an `unlink` of any of that person's committed codes, even if it has a conflict. Commit or roll back, and send the request again. Nobody else's transaction stops one.

### Connections
An eighth of the connections are kept for staff. The rest are the public's share, and every connection that hasn't signed in counts toward it. While the public has more than its share, a connection has 2 s to finish its first line, or it gets `unavailable` and is closed. One that came while there was room is checked again every 2 s. Once readers fill the share, that line also has to be a `sign_in`. A reader who has been served keeps their place.

A client who keeps sending after being closed holds their place for up to 2 s more. Strangers who reconnect at once get those seconds each time, so they can still keep staff from connecting for as long as they go on. Four are enough on a 64 MB server. They can't disconnect staff who have signed in, so stay signed in, or have the proxy limit how often an address may connect.

### Older data
Data from before there were links opens with nobody linked. Back it up first, since the older program can't open it afterward.

Blank texts and glosses that are already saved open as they are, and so do neighborhoods with control characters. A filter still finds such a neighborhood, so that you can correct it.

Data that was saved when those apostrophes and spaces were kept apart is read by the same rules. Spellings that now coincide become one, and their words are joined, with all of their meanings and examples. Substitutions that coincide keep the lowest cost, and one whose two sounds become the same is dropped.

The server does this before it listens, which added 3 s to a first start with 130,000 spellings. If it hasn't the memory or the disk space to save the result, it exits, and the next start goes on from there. Back up the data first, since the older program can't open it afterward.

## Errors
A write is answered once it's on disk. After `{"reply":"unconfirmed"}`, or no reply, it may or may not have been saved, and sending it again can't add anything twice.

A refusal is `{"reply":"error","code":…,"message":…}`, and changes nothing.

| Code | What it means |
|-|-|
| `invalid` | The request is malformed, or a value is out of range. |
| `bad_token` | The token isn't known. The server then closes the connection. |
| `forbidden` | Your role doesn't allow the request. |
| `missing` | The request names a spelling, substitution, meaning, example, speaker code or cursor that doesn't exist. |
| `exists` | The id is already in use. |
| `withdrawn` | The example was withdrawn, which is final. |
| `transaction` | You sent an edit, `commit` or `rollback` outside a transaction, or `begin` or fieldwork inside one. Or you sent `withdraw_speaker` or `restrict_speaker` while you have an uncommitted `link` or `unlink` of that person. |
| `conflict` | Since your transaction began, another editor has committed an edit of the same thing, a code that you linked or unlinked was forgotten, or some other change has made one of your edits impossible. |
| `limit` | The request would go over one of the server's quotas, which NOTES.md lists. |
| `unavailable` | The server is full or busy, has no room for the request, or couldn't save it. |

If a `conflict` is only about the edit that you just sent, that edit is refused, and the transaction goes on. If it's about an edit that you had already made, your further edits, your commit and any new read all get `conflict` until you roll back. Open cursors and changes of consent still work.

## What's proved
These rules hold for every input, given that the library's store works as it says, and that the request doesn't panic or run out of memory. They're proved of the code that changes the data and builds the pages. The next section has what's only tested, which includes the code around that.

**Examples are kept**
- A split, a merge, a reassignment, a link, an unlink or a whole commit leaves exactly the same examples, with the same words, speakers and consent.
- An edit that succeeds puts the examples that it should move under their new meaning, and moves no others.
- No request can leave an example without a meaning, change its spelling, text or speaker, remove an example without recording its withdrawal, or add a withdrawn id again. The store also checks these at every change.

**Corrections**
- Correcting an example gives it the neighborhood and year that were given, and changes nothing else about it, any other example, the meanings or the links. An unknown or withdrawn id is refused.
- No request but `correct_example` changes an example's neighborhood or year.
- A correction doesn't change which examples an open cursor shows and counts. Correcting a research example changes none of the public's lists.

**Syllables**
- Adding a spelling changes no known spelling's breaks, unless it's that spelling with a hyphen. Grouping and ungrouping change none.

**Counts and pages**
- A list has each of a meaning's examples once, if it passed the filter and you could read it when the list was opened.
- A person counts once toward a meaning, by the links that there were when the list was opened. Only their examples that still exist, and that you may still read, are counted.
- A ranking is ordered by how many speakers each meaning had when it was opened, most first.
- Each page goes on from where the last one ended, in order, and leaves out only what can no longer be shown. Opening or reading a cursor never moves or closes another.
- Each quote has the id and text of an example that's saved when the page is made, even if the cursor is old or was opened in a transaction.

**Consent**
- Withdrawing an example removes it, and no other. `set_consent` gives its example that consent, and changes no other.
- Once a person's withdrawal has finished, none of their examples is left under any of their codes. Once their restriction has finished, none is public, and only their consent has changed. Nobody else's examples are touched.
- If your transaction passes the check for a person's withdrawal or restriction, it gives that person exactly their committed codes.
- Fieldwork, `set_consent`, `withdraw` or `commit` gets `ok` only after the store has saved a change for it. `withdraw_speaker` or `restrict_speaker` gets it only once a part that reports being the last is saved, or no example is left.

**Privacy**
- A client who hasn't signed in only gets quotes that are `public` when the page is made. They have no speaker code, and that client never gets a page of `speakers`.
- What the public's lists say doesn't depend on research examples, withdrawn ones, speaker codes or links, apart from which public examples share a speaker (src/privacy.stet). That covers the counts, the order, the quotes, whether there's another page, and any refusal of the list that isn't for lack of memory. But a cursor keeps the order that it was opened with, so an example that's withdrawn or restricted later still affects that order.

**People**
- A link joins all the codes of both people, and changes nobody else's links. An unlink makes its code a person of its own, and the other codes stay linked if they have an example. Both rely on no two people getting the same internal number, which is checked each time that one is given out.
- A withdrawal keeps all of a person's codes if they still have an example. A withdrawal or an unlink that leaves them none removes their codes from the data.

**Signing in**
- A client who hasn't signed in saves nothing. No edit or read saves anything, and only an editor can commit.
- A connection's role only changes at a sign-in, to the role that the check of its token gave.
- A signed-in connection's transaction and cursors end whenever its name or role changes.

**Rival editors**
- A commit marks each meaning, spelling or person whose data it changes, which includes the examples under a meaning and a person's links. It never changes one that another commit has marked since the start that its transaction records.

## What's only tested
**The code around every proof.** No rule above is proved of these steps:
- A request is read, and its fields are passed to the change or the list that it names.
- A good request is accepted, and a refusal has the right code.
- A connection keeps its role, transaction and cursors from one request to the next.
- The reply is sent on unchanged, as JSON.

**Where each proof stops**
- **Edits.** A commit makes all of your edits, and nobody else sees one before that.
- **Corrections.** A correction gives no editor a `conflict`.
- **Syllables.** Hyphens give the right breaks.
- **Counts and pages.** A ranking has just the word's meanings, once each, with ties in order. A quote's other fields are right, such as a corrected year. `speakers` and `speaker_examples` list and count the right people and examples.
- **Consent.** Each part of a person's withdrawal or restriction checks your transaction, and reports correctly whether it's the last. Withdrawn examples leave the files.
- **Privacy.** Replies other than lists, such as a search's, give nothing away.
- **People.** An unlinked code that has an example stays known, and forgotten codes leave the files.
- **Signing in.** The check of a token is right, and a sign-in gives the connection the name and role of the token's owner.
- **Rival editors.** A transaction records when it really began, an edited person is still recognized after further links, and a forgotten code makes a conflict.

**Whole jobs.** Search, reading apostrophes and spaces alike, refusing blank text, opening older data, surviving a crash and deciding who keeps a connection are only tested.

**How it's tested**
- Search is compared with a slow model that also follows each explanation step by step, at every `max_cost` and `limit` that cuts its matches. A search that reaches its quota has to give the first matches and say so, and a stored spelling has to find itself (src/search.tests).
- Each reply to a reader, a researcher and two rival editors is compared with a plain model of random histories. They have filters, every kind of cursor, codes from older data, corrections, changes of consent, overlapping transactions with every kind of edit, and colleagues who trade connections. Here and in the tests of search, apostrophes and spaces are typed in random ways (src/session.tests).
- Two stores that differ in their research examples, speaker codes, links and open transactions have to send the public the same bytes, refusals included (src/session.tests).
- Random older data is opened and compared with a model, with crashes and disk faults as it's converted (src/older.tests).
- The whole server runs on a simulated machine (src/scenes/). That tests tokens, clients that act at once, what's logged, erasure from the files, which texts are refused, and files that older programs wrote. Commits, corrections and changes of consent have to survive crashes, disk faults and retries, even when they're saved in parts. A change of consent has to be saved when memory or the disk has no room for new data.
- The built server is tried with the largest requests, 50 clients at once, a person with 2,000 codes, thousands of corrections under an open cursor, changes of consent when memory is full, and requests that run out of memory. Staff have to be served while the public holds all the connections and cursors that it can, or strangers never stop sending (test/).

## What isn't checked
Nothing checks how long a reply takes. That time, or a refusal for lack of memory, can hint to the public at how many research examples there are.

## Size
All the data is held in memory. With 130,000 spellings and 200,000 examples, an ordinary search took under a millisecond, and ranking everything took half a second. A commit that moved all 200,000 examples held up other writes for 5 s. Withdrawals wait too, and nothing limits how long. Each request in a transaction replays its edits, so commit often, and make a very large merge last. 20 merges of 500 examples took 0.3 s in one transaction, and 200 took 38 s. A merge also needs about 2 KB of spare memory for each example that it moves.

A search that reaches its quota took 0.2 s, and up to 50 MB. Without that much to spare it may get `unavailable`, even for a stored spelling, so try a lower `max_cost` or `limit`.

With 200,000 examples, listing everyone took 0.2 s, and restricting one person's 50,000 took 0.3 s. A withdrawal or a restriction needs memory for each of the person's codes, even in parts. A full 64 MB server managed 2,000 of the longest codes, and answered `unavailable` for 3,000.

## Working on the code
`stet test` runs the tests. Before a change lands, `stet prove --thorough` and `stet test --thorough --scripts` have to pass.

| In src/ | What it has |
|-|-|
| main, talk, admission, seats | Starting up, one connection's loop, and who keeps a connection |
| protocol, rejection, access | The requests and replies, the error codes, and the roles |
| session, cursors, editing | Carrying out one client's requests, with their cursors and transaction |
| state, saving | The stored data with its rules, and every write to it |
| spellings, lexicon, swaps, search | Words, and finding them |
| examples, corpus, people | Meanings, examples, consent, and which codes are one person |
| evidence, views, privacy | What a reader is shown, the four kinds of list, and the proof that they keep secrets |
