# Notes

## Open questions
- **Which spaces part words?** Here only ASCII white space does. So a Japanese name with an ideographic space (U+3000) is refused where wrapping would fit it. A stray no-break or zero-width space isn't trimmed either, and can be wrapped onto a line that looks empty. It could wrap at every space that Unicode allows, and trim them all.
- **Should a rare line ending become a space?** Here U+000B, U+0085, U+2028 and U+2029 make a field invalid, even an optional one that holds nothing else. They could be tidied as a line feed is.

## Rules that must always hold
1. My text never runs off the label: there are never too many lines, and none is too long.
2. A protected field is never shortened, split or dropped.
3. Only my abbreviations are used, only my optional fields are dropped, and fields keep their order.
4. I get the least costly layout that there is.
5. Giving it more room never produces a more costly result, or a refusal.
6. I'm told of everything that was lost, and the costs add up.
7. I'm only refused when nothing fits, and the rest does fit without the fields that are named.
8. No control character, including those that override direction, ever reaches my label.
9. I never lose more text than another layout would with the same cost and as many drops and abbreviations.

## Other rules
- Of layouts that cost the same, it takes the one with the fewest drops, then the fewest abbreviations, then the most text, then the fewest wraps, then the fewest lines. Of those that print the same words, it takes the one that fills the earlier lines.
- The most text is the most characters in the printed words, not counting the spaces between them or any separator.
- A field may join across a dropped or blank one only if that one could have joined too. It uses its own separator and cost.
- A separator is printed only when its field shares a line, so never at a line's start or end.
- A field may start on a shared line and then wrap, and the next may join its last line.
- Outside protected fields, each run of ordinary spaces, tabs, form feeds, line feeds and carriage returns becomes one space, and those at the ends are removed. In a protected field or a separator, a tab or a line ending is a control character.
- A word is never cut, even at a hyphen.
- A long form may touch any of `,;:.!?¡¿()[]"'“”„‘’«»`, which are kept, but nothing else, such as a hyphen or a slash. A short form's final period isn't doubled.
- Each occurrence of a long form is shortened or kept by itself. A short form may wrap at its spaces, and is never shortened again.
- A character is what a reader sees as one (a grapheme cluster).
- Each word is measured by itself, with the space or separator before it. So characters that merge across an empty separator count as two. Rules 4 and 7 use this measure.
- A long form's accents have to be encoded as the field's are.
- A refusal gives room to protected fields first and then to required ones, each in order, and names those left over.
- A blank required field isn't an error. It takes no room and costs nothing.
- Names don't have to differ.
- The control characters are Unicode's, with U+2028, U+2029, U+202A to U+202E and U+2066 to U+2069.
- An invalid field is refused even if it's optional or blank, or the fault is in a setting that wouldn't be used. The first such field is named.
