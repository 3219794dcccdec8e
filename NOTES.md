# Notes

## Rules that must always hold
1. My text never runs off the label: there are never too many lines, and none is too long.
2. A protected field is never shortened, split or dropped.
3. Only my abbreviations are used, only my optional fields are dropped, and fields keep their order.
4. I get the least costly layout that there is.
5. Giving it more room never produces a more costly result, or a refusal.
6. I'm told of everything that was lost, and the costs add up.
7. I'm only refused when nothing fits, and the rest does fit without the fields that are named.
8. No control character, including those that override direction, ever reaches my label.
9. I never lose more text than another layout would with the same cost and as many drops and abbreviations.
10. No line of my label is only white space and default ignorable characters.
11. A split never loses or changes anything: the pieces, without any added hyphen, make up my word.
12. A word is only split where I allowed it, never between two numerals, and I'm told of each split.
13. Every word of a field that I put in capitals is printed in capitals, unless the field is protected.
14. No other field's letters ever change their case.
15. A program that only adds the package and calls it can be released.
16. A missing field never puts a numeral straight after another, unless my own separator starts with one.
17. In a room of a label's size, time and memory grow only in step with a word's length.

## Other rules
- Of layouts that cost the same, it takes the one with the fewest drops, then the fewest abbreviations, then the most text, then the fewest splits, then the fewest wraps, then the fewest lines.
- Of those with the same words, drops and abbreviations, it takes the one that fills the earlier lines. If they split a word, that's only among those with the same list of sacrifices. An added hyphen doesn't make a line fuller.
- The most text is the most characters in the printed words, not counting the spaces between them, any separator or an added hyphen. A no-break space that's kept does count.
- A field may join across a dropped or blank one only if that one could have joined too. It uses its own separator and cost.
- If that separator is empty, and a numeral would then be printed straight after a numeral, one ordinary space goes between them. It counts as a separator, and is free and isn't listed. Other joins are never changed.
- A line ends in a numeral if its last word does, read by itself, or if only accents have been joined to one that does.
- A separator is printed only when its field shares a line, so never at a line's start or end.
- A field may start on a shared line and then wrap, and the next may join its last line.
- The blank characters are Unicode's White_Space, and its default ignorable characters that aren't control characters. A field, or a side of an abbreviation, is blank if it has no others.
- Outside protected fields and separators, each run of Unicode's White_Space characters becomes one ordinary space, and those at the ends are removed. So is a word that would be blank as a whole field, such as a lone U+200B. This costs nothing and isn't listed.
- A run made only of no-break spaces (U+00A0, U+2007, U+202F), with other text on both sides, is kept, and holds its words together.
- An abbreviation's long and short forms are tidied in the same way. A sacrifice gives it as the caller wrote it.
- In a protected field or a separator, a tab or any line ending is a control character. But a field whose text is blank, even a protected one, is never invalid for that text.
- A word may only be split in a field that has a split cost and a wrap cost, and isn't protected. The places are:
  1. After U+002D or U+2010, with a letter on each side.
  2. After a Chinese or Japanese letter (all of the Han script, even 〇 and the radicals, U+3041 to U+3096, U+30A1 to U+30FA and ー), before another or a decimal digit, but never before ー, 々 or a small kana, even at a soft hyphen.
  3. At any other place where soft hyphens have a letter on each side. One "-" is added, and counts toward the line's width.
- A letter is a character, as a reader sees it, that starts with a letter of any alphabet, other than a blank one such as U+3164. So a split never parts one from its accents, or cuts a conjunct.
- A numeral is a character, as a reader sees it, that starts with a decimal digit or one of 〇一二三四五六七八九十百千万. None of those places is between two numerals. Otherwise the Han ones are letters.
- Apart from marking those places, soft hyphens in such a field and its abbreviations are read as if they weren't there. That comes before white space is tidied. A separator keeps its soft hyphens.
- Each split costs the split cost, in place of a wrap. It's listed even if it's free, with the whole word as it would be printed unsplit.
- A word may be split several times. Its first piece may be on a shared line, and the next field may join its last.
- A long form never matches a piece of a word, and a short form is never split.
- A long form may touch any of `,;:.!?¡¿()[]"'“”„‘’«»`, which are kept, but nothing else, such as a hyphen or a slash. A short form's final period isn't doubled.
- Each occurrence of a long form is shortened or kept by itself. A short form may wrap at its spaces, and is never shortened again.
- In a field that's in capitals and isn't protected, the words and short forms are printed in Unicode's full upper case, whatever the language. It's free and isn't listed. The separator is printed as given.
- There a long form still matches the text as it was written, and is listed as it was written. Widths, the most text, the places to split and the word that a split lists all go by the capitals, so "ß" counts as two.
- A character is what a reader sees as one (a grapheme cluster).
- Each word, or each piece of one that may be split, is measured by itself, with the space or separator before it. So characters that merge across an empty separator count as two. Rules 4 and 7 use this measure.
- A long form's accents have to be encoded as the field's are.
- A refusal gives room to protected fields first and then to required ones, each in order, and names those left over.
- A blank required field isn't an error. It takes no room and costs nothing.
- Names don't have to differ.
- The control characters are Unicode's, with U+2028, U+2029, U+202A to U+202E and U+2066 to U+2069.
- An invalid field is refused even if it's optional or blank, or the fault is in a setting that wouldn't be used. The first such field is named.
