# Notes

## Open questions
- The format's details were written from memory, without AAVSO's document at hand. Are the filter
  codes and field lengths current? In case they aren't, breaking either is only a warning.
- Does an ensemble's check star need a magnitude as well as a name? We say yes, since it confirms
  nothing without one.
- Does a single-star row need CMAG or a check star? The spec only asks it to identify its
  comparison star, so lacking either is a warning.
- May the check star have the comparison star's name? They must be separate stars, but two stars on
  a chart can share a label, so it's a warning.
- May CMAG or KMAG be a fainter-than limit? We say no: the spec's limits are the row's own
  magnitude, and a star that wasn't seen can't be compared with.
- May the delimiter be `|`? We accept it, though AAVSO may now reserve it for use inside NOTES.

## Rules that must always hold
1. My rows are split on the delimiter that I declared, and never on a guessed one.
2. A magnitude such as `<14.5` is accepted, and stays a limit. It never becomes a measurement.
3. An ensemble row passes only with no comparison magnitude, and with a check star.
4. A single-star row passes only if it identifies its comparison star.
5. Each row is judged by its own method, whatever the rows around it use.
6. Each problem is listed with the number of its line, and one bad row doesn't hide the next.
7. I'm never told that a report passed if it has an error, or a row that couldn't be checked.
