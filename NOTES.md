# Notes

## Open questions
None.

## Rules that must always hold
1. Every reading comes back within the tolerance that I chose.
2. No reading changes sides of my heat-stress threshold.
3. A missing reading comes back missing, and a real one never goes missing.
4. A failed sensor never shapes the profile.
5. A new profile is stored when the trial shows that it saves bytes, and only then.
6. Each reading comes back with its own time and depth.
7. A damaged archive is refused, and never read as other temperatures.
8. An archive that I saved keeps restoring the same table in every later version.
9. Without `--force`, `-o` never changes a file that already has something in it.
10. Every reading above my threshold, in the times that I chart, has a mark in its column, and every mark has such a reading.
11. Whatever the tolerance, the hours, hot hours, spells and longest spell are those of my original table.
12. My original table's degree-hours are never below `least` or above `most`.
13. An archive that was packed with `--places N` never restores a reading with more than N decimal places.
14. Without `--places`, `pack` saves the same archive as before, unless the top or the bottom sensor is failed for all of a block in which others work.
15. `--from` and `--to` never change what counts as a pause.

## Other rules
- A reading that equals the threshold is on neither side. It comes back exactly, and no other reading comes back equal to the threshold. So a count of hot readings is unchanged whether it uses > or >=.
- A failed sensor is one whose cell is empty, NA, NaN or a code that the user names. The coder doesn't guess that a sensor has failed, so a stuck or drifting one is kept like any other, and so are readings taken on deck.
- A trial looks over one block, which is 512 moments, so a profile that would only pay for itself in later blocks isn't stored. A tie keeps the old profile, and the first profile has to win a trial too, so a very short record may have none.
- A profile reaches from the top to the bottom sensor that has a reading in the block that it's learned from. A sensor that starts to work beyond the profile in use isn't used to find the lift until a profile that reaches it wins a trial.
- An empty column can tip a close trial, and so change the other readings within their limits.
- A reading is from -50 to 150 degrees. Any other number is refused unless `--missing` names it, so that a logger's -999 is never taken for water.
- Readings come back with as many decimal places as the longest had, up to `--places`, which is from 0 to 7, and is 7 if it isn't given. Zeros at a reading's end count as places, and a missing cell has none. If no reading has more, the option doesn't change the archive. Zero never has a minus sign.
- Rounding counts toward the tolerance, and `info` and `heat` go by the whole tolerance that was asked for. `--places` refuses a table, with exit code 1, exactly when some reading has no number with that many places within the tolerance and on its side of the threshold. The message names a reading that equals the threshold, or else the one that has to move furthest and the least tolerance that will do.
- `--places` is only for readings. Times, headings, the limits and `heat`'s figures keep their digits, and a `--missing` code is matched before any rounding.
- The tolerance and the threshold have no defaults, and at most 6 decimal places.
- A `--missing` code that's a plain decimal names every cell of the same value, so 85 also names +085.00, and 0 names -0.00. Any other code has to match exactly, apart from the spaces and quotes around it. Each `--missing` names one code, so one with a comma is refused.
- A missing reading comes back as an empty cell, whatever marked it.
- Times are kept to the microsecond, and a finer time or a leap second is refused. They come back in the first row's style and zone (or in UTC, if that zone would put one outside the years 0 to 9999), and one table can't mix seconds, times with a zone and times without.
- Rows and columns may be in any order, which is kept. Times and depths may repeat. Blank lines are dropped. Rows that are nearly at the same time aren't joined into one moment.
- A last line that isn't blank and doesn't end in a line feed is read as it stands. That includes a heading with no rows, and a row that ends in a carriage return. Once the archive is saved, `pack` warns that it may have been cut off, and gives its number, which counts blank lines.
- An archive's expansion isn't limited, since a limit would refuse some real archives.
- An output file is replaced all at once. Even with `--force` it's never the input file, named or redirected with `<`. A pipe doesn't say which file it came from, so with a piped input `pack` replaces only an archive or an empty file, and `unpack`, `chart` and `heat` never replace an archive. These refusals come before the one that asks for `--force`.
- Two runs that save to one name at the same instant don't shut each other out. Without `--force`, the file is looked at before the input is read and again before it's written, and a new name once more when the output is complete. What another program saves there after the last look is replaced.
- The shell's own `>` and `>>` aren't checked, but `-o /dev/stdout` needs `--force` if it leads to a file that has something in it.
- The chart's layers are drawn from the restored readings, and its lift from the stored displacements. The lift is measured from the profile in use, so it may jump at a new one. It's averaged over that profile's depths, and is blank before the first profile and while no sensor there works.
- A profile's lift isn't drawn if its string has a wide gap, as README.md defines that. It goes by the different depths that have a reading in the block where the profile begins, and one depth alone has no gap. The middle half leaves out a quarter of them at each end, rounded down. In an archive from before profiles had their own depths, the stretch to a failed top or bottom sensor is a gap too.
- The layers show each column's mean, and the strip below them marks each column that holds a reading above the threshold. A column between two moments holds none, so it has no mark even if its blended water is orange.
- A chart that has only one time stretches it over every column, so a hot reading then marks the whole strip.
- Where sensors share a depth, the chart shows the warmest that works. It reaches from the top to the bottom sensor that ever works, so a dead one beyond those isn't shown.
- The chart leaves a pause blank. Of the gaps between the whole archive's different times, in time order, a pause is one that's more than three times the median of itself and the five gaps on each side, or as many as there are (of two middle gaps, the shorter). `heat` has its own rule.
- For `heat`, each sensor's readings are taken in time order, without its missing cells. Of several at one time, only the warmest counts.
- A sensor's usual interval is the median gap between those readings over the whole archive (of two middle gaps, the shorter), or 0 if there's no gap. `--interval` replaces it for every sensor. That's above 0, with up to 6 decimal places, and has to fit a 64-bit count of microseconds (292,000 years).
- A reading covers the time until the next one's, if that's at most 1.5 usual intervals away. Otherwise, or if it's the last, it covers one usual interval. That time is hot if the reading is above the threshold. Uncovered time is neither hot nor cool, and ends a spell.
- `heat`'s `--from` and `--to` cut covered time at those instants, so a reading at `--to` adds nothing. If no sensor has any time left, it exits with 1 and writes nothing.
- `heat` lists the sensors shallowest first, and in column order where their depths are the same to the millimeter. One with no covered time has `0.0000` hours, and its later cells are empty.
- Degree-hours are over hot time only, and are measured from the threshold or from `--base`, which is from -50 up to the threshold, with up to 6 decimal places. `least` lowers each hot reading by the tolerance that `info` gives, but not below the threshold, and `most` raises it by that.
- Each of `heat`'s figures but `spells` has four decimal places, and is rounded once from its exact value: `least` down, `most` up, and the others to the nearest, with halves up.
- `--daily` has rows for each day on which any sensor has covered time. Covered time is cut at midnight, so a spell across it counts in both days. `degree_weeks` is the exact degree-hours of that day and the 83 calendar days before it, from `--from` to `--to`, divided by 168.
- On a day when a sensor has no covered time, its `degree_weeks` is empty, even if the 83 days before had heat. That heat still counts on the next day that the sensor covers.
- Days run from midnight in the first row's zone. Where times are seconds, a day is the seconds divided by 86400, rounded down. A day beyond the years 0 to 9999 keeps that zone, and is written like `10000-01-01` or `-0001-12-31`.
