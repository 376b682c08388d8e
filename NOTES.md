# Notes

## Open questions about the spec

- **Does a minimum stay bind only the guests who arrive on its date?** The spec says that a
  restriction on a night applies to every stay that includes it, but it also lists "minimum stay"
  apart from "a minimum for any stay touching a date". We follow the trade: `MIN` and `CTA` are on an
  arrival, `CTD` is on a checkout, and `THRU` is on a night.
- **Are the four codes that it names the only ones?** We added `MAX` and `CLOSED`. Without them,
  common patterns such as YYYNNNN have no readable codes, or none at all.
- **How long a stay counts when we look for nights that no permitted stay includes?** Only as long
  as a pattern covers, which is 7 nights unless the user says otherwise. With no limit, the spec's
  four codes could never strand a night, since one stay could span the whole calendar.
- **When no codes reproduce the patterns, which way should the recovered ones be wrong?** Ours never
  refuse a stay that the patterns permit. So they permit some that the patterns refuse, and those
  are listed.

## Rules that must always hold

1. A pattern says Y for exactly the stays that the codes permit.
2. A restriction on a night applies to every stay that includes that night, and the checkout date is
   never a night stayed.
3. Recovered codes reproduce the patterns exactly, or else every arrival and length that differs is
   listed, and no other.
4. If any codes could reproduce the patterns, the recovered ones do.
5. Recovered codes never turn away a stay that the patterns permit.
6. A refused stay is explained by every code that refuses it, and a permitted stay by none.
7. A night is listed exactly when no permitted stay includes it.
