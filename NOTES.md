# Notes

## Open questions
- **What are the levels of consent?** SPEC.md filters by consent, but names no levels. Here an example is `public` (anyone may read it) or `research` (only researchers and editors may).
- **Does a withdrawal rerank an open cursor?** The view has to be stable, and the example has to disappear. Here the counts drop and the order stays, so that no meaning is skipped or repeated.

## Rules that must always hold
1. Splitting or merging meanings never loses or duplicates an example.
2. A speaker counts once toward a meaning, however often they said it.
3. Once I withdraw my consent, nobody is shown my example or counts it again, even through a cursor or a transaction that was already open.
4. What I shared only for research never reaches the public, and nor does my speaker code.
5. Nobody sees my edits until I commit. Then they're saved all together or not at all, and never over another editor's.
6. As I page through a view, nothing is repeated, skipped or reordered, whatever others add or edit.
7. Every match is explained by steps that really lead from what I typed to the spelling that was found.
