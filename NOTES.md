# Notes

## Open questions
- **Should a word of other invisible characters count as blank?** Here "blank" is what it was for a whole field: white space, U+200B to U+200D, U+2060 and U+FEFF. So a lone U+200F or soft hyphen is printed, and can be wrapped onto a line that looks empty.
- **Does a no-break space that's kept count toward the most text?** Here it does, since what it holds together is one word. It only matters in a tie.
- **Do two layouts print "the same words" if different losses happen to leave them?** Here they don't, so the one that's taken may not fill the earlier lines. Comparing them would have the search remember the width of every line.

## Rules that must always hold
1. My text never runs off the label: there are never too many lines, and none is too long.
2. A protected field is never shortened, split or dropped.
3. Only my abbreviations are used, only my optional fields are dropped, and fields keep their order.
4. I get the least costly layout that there is.
5. Giving it more room never produces a more costly result, or a refusal.
6. I'm told of everything that was lost, and the costs add up.
7. I'm only refused when nothing fits, and the rest does fit without the fields that are named.
8. No control character, including those that override direction, ever reaches my label.
9. I never lose more text than another layout would with the same cost and as many drops and abbreviations.
10. No line of my label is blank.

## Other rules
- Of layouts that cost the same, it takes the one with the fewest drops, then the fewest abbreviations, then the most text, then the fewest wraps, then the fewest lines. Of those that print the same words, it takes the one that fills the earlier lines.
- The most text is the most characters in the printed words, not counting the spaces between them or any separator.
- A field may join across a dropped or blank one only if that one could have joined too. It uses its own separator and cost.
- A separator is printed only when its field shares a line, so never at a line's start or end.
- A field may start on a shared line and then wrap, and the next may join its last line.
- Outside protected fields and separators, each run of Unicode's White_Space characters becomes one ordinary space, and those at the ends are removed. So is a word that would be blank as a whole field, such as a lone U+200B. This costs nothing and isn't listed.
- A run made only of no-break spaces (U+00A0, U+2007, U+202F), with other text on both sides, is kept, and holds its words together.
- An abbreviation's long and short forms are tidied in the same way. A sacrifice gives it as the caller wrote it.
- In a protected field or a separator, a tab or any line ending is a control character. But a field whose text is blank, even a protected one, is never invalid for that text.
- A word is never cut, even at a hyphen.
- A long form may touch any of `,;:.!?¡¿()[]"'“”„‘’«»`, which are kept, but nothing else, such as a hyphen or a slash. A short form's final period isn't doubled.
- Each occurrence of a long form is shortened or kept by itself. A short form may wrap at its spaces, and is never shortened again.
- A character is what a reader sees as one (a grapheme cluster).
- Each word is measured by itself, with the space or separator before it. So characters that merge across an empty separator count as two. Rules 4 and 7 use this measure.
- A long form's accents have to be encoded as the field's are.
- A refusal gives room to protected fields first and then to required ones, each in order, and names those left over.
- A blank required field isn't an error. It takes no room and costs nothing.
- Names don't have to differ.
- The control characters are Unicode's, with U+2028, U+2029, U+202A to U+202E and U+2066 to U+2069.
- An invalid field is refused even if it's optional or blank, or the fault is in a setting that wouldn't be used. The first such field is named.
