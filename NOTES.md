# Notes

## Open questions about the spec
- **Is "A and C" always about other choices?** It can mean vitamins, blood types or beakers. Where that isn't sure, the words are left alone and choices A and C keep their letters, which is right on either reading.
- **What if "none of the above" isn't typed last?** It's moved to the end, with a warning.
- **May a test use only some of a passage's questions?** Only if no mix of whole passages and single questions meets the quota, and then with a warning.
- **Do versions have the same questions?** Yes, so that they're equally hard. Only the order differs.

## Rules that must always hold
1. Each key matches its own version exactly.
2. A choice that names other choices still means the same ones after shuffling.
3. "None of the above" stays last, and "all of the above" has the same choices above it.
4. Questions that share a passage stay together beneath it.
5. Every version has exactly the number of questions that I asked for from each topic, and none twice.
6. No question vanishes without a word: it's in the clean copy, or I'm told why not.
7. My banks, and the tests and keys that I've already made, are never overwritten.
