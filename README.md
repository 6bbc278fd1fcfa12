# Living Slang Dictionary

A dictionary server for Sheng, Nairobi's changing urban speech. It finds a word across variant spellings and swapped syllables, explains each match, and ranks meanings by how many different speakers used them. Editors work in private transactions, and speakers can take back their consent at any time.

    stet build
    export RESEARCHERS="rita:$(openssl rand -hex 16)" EDITORS="edna:$(openssl rand -hex 16)"
    echo "$EDITORS"
    tmp/main --listen 127.0.0.1:7254

Each variable lists `name:token` pairs, with commas between them. The data is saved in ./data, or in the folder that `DATA` names. Connections aren't encrypted, so put a TLS proxy or a tunnel in front before you serve other machines.

## A session
Connect over TCP, and send one JSON object on each line. Each gets one line back. Here `>` marks what you send, `TOKEN` is Edna's token, and replies of `{"reply":"ok"}` are left out.

    > {"op":"sign_in","token":"TOKEN"}
    {"reply":"signed_in","role":"editor"}
    > {"op":"add_spelling","spelling":"fe-gi"}
    > {"op":"set_substitution","sounds":["g","k"],"cost":10}
    > {"op":"search","query":"kife"}
    {"reply":"matches","matches":[{"spelling":"fegi","cost":40,"steps":[{"step":"substitute","from":"k","to":"g","gives":"gife","cost":10},{"step":"swap","syllables":["gi","fe"],"gives":"fe-gi","cost":30}]}]}

    > {"op":"add_meaning","id":"cigarette","spelling":"fegi","gloss":"a cigarette"}
    > {"op":"add_example","id":"t1","meaning":"cigarette","spelling":"fegi","text":"Nipe fegi","speaker":"s1","neighborhood":"Kibera","year":2024,"consent":"public"}
    > {"op":"add_example","id":"t2","meaning":"cigarette","spelling":"fegi","text":"Twende fegi","speaker":"s2","neighborhood":"Dandora","year":2026,"consent":"research"}
    > {"op":"begin"}
    > {"op":"split","meaning":"cigarette","into":"smoke-break","gloss":"a break to smoke","examples":["t2"]}
    > {"op":"commit"}

    > {"op":"meanings","spelling":"fegi","filter":{"from_year":2020},"limit":1}
    {"reply":"meanings","meanings":[{"id":"cigarette","spelling":"fegi","gloss":"a cigarette","speakers":1,"examples":1,"quotes":[{"id":"t1","spelling":"fegi","text":"Nipe fegi","speaker":"s1","neighborhood":"kibera","year":2024,"consent":"public"}]}],"cursor":1}
    > {"op":"withdraw","example":"t2"}
    > {"op":"next","cursor":1}
    {"reply":"meanings","meanings":[]}

## Requests
A field in brackets can be left out. A `limit` is 1 to 100, and 20 by default.

| Anyone may | Fields | |
|-|-|-|
| `sign_in` | token | Makes this connection a researcher's or an editor's. |
| `search` | query, [max_cost], [limit] | Finds related spellings, cheapest first. `max_cost` is 0 to 1000, and 100 by default. |
| `word` | spelling | Gives its headword, and the spellings that are grouped with it. |
| `meanings` | [spelling], [filter], [min_speakers], [limit] | Ranks a word's meanings, or the whole dictionary's, with up to three quotes each. `min_speakers` is 1 by default, so pass 0 to see meanings with no evidence. |
| `examples` | meaning, [filter], [limit] | Lists a meaning's examples, by id. |
| `next` | cursor, [limit] | Gives the next page of either list. The last page has no cursor. |
| `close` | cursor | Ends a cursor early. |

A `filter` has any of `neighborhood`, `from_year`, `to_year` and `consent`. Without signing in, you only see and count `public` examples, and never see speaker codes.

A match's steps are substitutions, at their own costs, then up to two swaps of syllables, at 30 each, and then perhaps a move to a grouped variant, at 5.

| Researchers may also | Fields | |
|-|-|-|
| `add_spelling` | spelling | Hyphens mark the syllables. Send it again to correct them. |
| `set_substitution` | sounds, cost | Lets two sounds stand for each other, at a cost of 1 to 100. If one is `""`, the other may be dropped or added. |
| `remove_substitution` | sounds | |
| `add_meaning` | id, spelling, gloss | |
| `add_example` | id, meaning, spelling, text, speaker, neighborhood, year, consent | `consent` is `public` or `research`. |
| `set_consent` | example, consent | |
| `withdraw` | example | Erases the example for good. |
| `withdraw_speaker` | speaker | Erases all of their examples. |

Ids and speaker codes are 1 to 64 of `a-z`, `0-9`, `.`, `_` and `-`. A public example's id is public too, so don't put a speaker's name in it.

| Editors may also | Fields | |
|-|-|-|
| `begin`, `commit`, `rollback` | | The edits below need a transaction. Only your own reads see them until you commit. |
| `group` | spelling, into | Joins two words, under the headword of `into`. |
| `ungroup` | spelling | Makes it a word of its own, with the meanings that were added under it. |
| `split` | meaning, into, gloss, examples | Moves those examples to the new meaning `into`. |
| `merge` | meaning, into | Moves every example to another meaning of the same word, and removes `meaning`. |
| `reassign` | meaning, into, examples | Moves those examples to a meaning that exists. |
| `reword` | meaning, gloss | |

A write is answered once it's on disk. A refusal is `{"reply":"error","code":…,"message":…}`, and changes nothing (src/rejection.stet lists the codes). After `{"reply":"unconfirmed"}`, or no reply, a write may or may not have been saved, and sending it again can't add anything twice.

## What's proved
These hold for every input, given that the library's store works as it says.
- A split, a merge, a reassignment or a whole commit leaves exactly the same examples, with the same words, speakers and consent. An edit that succeeds puts the examples that it should move under their new meaning, and moves no others.
- No request can leave an example without a meaning, rewrite what was heard, remove an example without recording its withdrawal, or add a withdrawn id again. The store also checks these at every change.
- A withdrawal removes the example, or all of the speaker's, and no others.
- Among the examples that were found for a meaning, each speaker counts once, and an example counts exactly when it still exists, passes the filter and may be read. Finding those examples, and putting the counts on the page, are only tested.
- Every quote on a page is of an example in the data that the page is built from, however old the cursor. For the public, it's `public` there and has no speaker code. That each page is built from the latest data, and for the client's role, is only tested.

## What's only tested
- Search by substitutions and swaps, against a slow model that also follows each explanation step by step. Grouped variants have example tests.
- The order and stability of pages, against a plain model of random histories.
- Roles, which edits are accepted, the privacy of transactions, conflicts between editors, erasure from the files, and that commits and withdrawals survive crashes and disk faults, on a simulated machine.
- The largest requests and 50 clients at once, on the built server (test/run.py).

## Size
All the data is held in memory. With 130,000 spellings and 200,000 examples, an ordinary search took under a millisecond, and ranking everything took half a second. A commit that moved all 200,000 examples held up other writes for 5 s. Each request in a transaction replays its edits, so make a very large merge last.
