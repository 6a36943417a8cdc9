# Notes

## Open questions
SPEC.md is a short brief, so these were decided without the owner.

- **Which side is a reading that equals the threshold on?** Neither. It comes back exactly, and no other reading comes back equal to the threshold. So a count of hot readings is unchanged whether it uses > or >=.
- **What is a failed sensor?** One whose cell is empty, NA, NaN or a code that the user names. The coder doesn't guess that a sensor has failed, so a stuck or drifting one is kept like any other.
- **How far ahead does a trial look?** Over one block of moments. A profile that would only pay for itself in later blocks isn't stored.

## Rules that must always hold
1. Every reading comes back within the tolerance that I chose.
2. No reading changes sides of my heat-stress threshold.
3. A missing reading comes back missing, and a real one never goes missing.
4. A failed sensor never shapes the profile.
5. A new profile is stored when the trial shows that it saves bytes, and only then.
6. Each reading comes back with its own time and depth.
7. A damaged archive is refused, and never read as other temperatures.
