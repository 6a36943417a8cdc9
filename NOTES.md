# Notes

## Open questions
None.

## Rules that must always hold
1. Every reading comes back within the tolerance that I chose.
2. No reading changes sides of my heat-stress threshold.
3. A missing reading comes back missing, and a real one never goes missing.
4. A failed sensor never shapes the profile.
5. A new profile is stored when the trial shows that it saves bytes, and only then.
6. Each reading comes back with its own time and depth.
7. A damaged archive is refused, and never read as other temperatures.
8. An archive that I saved keeps restoring the same table in every later version.
9. Without `--force`, `-o` never changes a file that already has something in it.
10. Every reading above my threshold, in the times that I chart, has a mark in its column, and every mark has such a reading.
11. Whatever the tolerance, the hours, hot hours, spells and longest spell are those of my original table.
12. My original table's degree-hours are never below `least` or above `most`.
13. An archive that was packed with `--places N` never restores a reading with more than N decimal places.
14. `--from` and `--to` never change what counts as a pause.

## Other rules
These are the rules that neither SPEC.md nor README.md gives.

### Tables
- A reading that equals the threshold is on neither side. It comes back exactly, and no other reading comes back equal to the threshold. So a count of hot readings is unchanged whether it uses > or >=.
- The tolerance and the threshold have no defaults, and at most 6 decimal places.
- A `--missing` code that's a plain decimal names every cell of the same value, so 85 also names +085.00, and 0 names -0.00. Any other code has to match exactly, apart from the spaces and quotes around it. Each `--missing` names one code, so one with a comma is refused.
- Times are kept to the microsecond, and a finer time or a leap second is refused. They come back in the first row's style and zone (or in UTC, if that zone would put one outside the years 0 to 9999), and one table can't mix seconds, times with a zone and times without.
- Rows and columns may be in any order, which is kept. Times and depths may repeat. Blank lines are dropped.
- The warning of a table that may have been cut off is for any last line that isn't blank and doesn't end in a line feed. That includes a heading with no rows, and a row that ends in a carriage return. The line is read as it stands. The warning comes once the archive is saved, and gives the line's number, which counts blank lines.

### Profiles
- A trial looks over one block, so a profile that would only pay for itself in later blocks isn't stored. The first profile has to win a trial too, so a very short record may have none.
- A profile reaches from the top to the bottom sensor that has a reading in the block that it's learned from. A sensor that starts to work beyond the profile in use isn't used to find the lift until a profile that reaches it wins a trial.

### The chart
- The layers are drawn from the restored readings. They reach from the top to the bottom sensor that ever works, so a dead one beyond those isn't shown. Where sensors share a depth, they show the warmest that works.
- A column between two moments holds no reading, so it has no mark even if its blended water is orange. A chart that has only one time stretches it over every column, so a hot reading then marks the whole strip.
- A pause is judged among the gaps between the whole archive's different times, in time order. Near either end it goes by as many gaps as there are, and of two middle gaps the median is the shorter.
- The lift is drawn from the stored displacements. It's measured from the profile in use, so it may jump at a new one. It's averaged over that profile's depths, and is blank before the first profile and while no sensor there works.
- A wide gap is judged by the different depths that have a reading in the block where the profile begins, and one depth alone has no gap. The middle half leaves out a quarter of them at each end, rounded down. In an archive from before profiles had their own depths, the stretch to a failed top or bottom sensor is a gap too.

### Heat stress
- Each sensor's readings are taken in time order, without its missing cells. Of several at one time, only the warmest counts. The last covers one usual interval. Uncovered time is neither hot nor cool, and ends a spell.
- A sensor's median gap is taken over the whole archive. It's the shorter of two middle gaps, and 0 if there's no gap. `--interval` replaces it for every sensor. That's above 0, with up to 6 decimal places, and has to fit a 64-bit count of microseconds (292,000 years).
- A reading at `--to` adds nothing. If `--from` and `--to` leave no sensor any time, `heat` exits with 1 and writes nothing.
- Sensors whose depths are the same to the millimeter are listed in column order.
- `--base` is from -50 up to the threshold, with up to 6 decimal places. `least` lowers each hot reading by the tolerance that `info` gives, but not below the threshold, and `most` raises it by that.
- Each figure but `spells` has four decimal places, and is rounded once from its exact value: `least` down, `most` up, and the others to the nearest, with halves up.
- `--daily` gives every sensor a row on each day on which any has covered time. Covered time is cut at midnight, so a spell across it counts in both days. Where times are seconds, a day is the seconds divided by 86400, rounded down. A day beyond the years 0 to 9999 keeps the first row's zone, and is written like `10000-01-01` or `-0001-12-31`.
- `degree_weeks` adds the exact degree-hours of calendar days, and only those from `--from` to `--to`. On a day when a sensor has no covered time it's empty, even if the 83 days before had heat. That heat still counts on the next day that the sensor covers.
