# Notes

## Open questions
SPEC.md is a short brief. These were decided without the owner, and are the likeliest to be wrong.

1. **How often is "usually"?** Three times in four, and at least three times.
2. **Half of a monthly pair comes outside its usual week. Is the other half absent?** No. SPEC.md
   says "only in its usual week", and that wins over the pair.
3. **Which folder is the coming issue?** The first that's dated today or later, and otherwise the
   latest.

## Rules that must always hold
1. If a piece comes every week and isn't in this issue, I'm told.
2. A piece that normally changes is flagged when it's byte for byte what it was last time.
3. A standing notice is never called carried over.
4. I'm asked for a monthly piece in its usual week, and in no other.
5. If one half of a Samoan and English pair is in, I'm told when the other isn't.
6. A past folder that can't be read counts neither for nor against a pattern.
7. The volunteers' files are never changed.
