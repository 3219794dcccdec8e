# Notes

## Rules that must always hold
1. My text never runs off the label: there are never too many lines, and none is too long.
2. A protected field is never shortened, split or dropped.
3. Only my abbreviations are used, only my optional fields are dropped, and fields keep their order.
4. I get the least costly layout that there is. It never loses more text than another would with the same cost and as many drops and abbreviations.
5. Giving it more room never produces a more costly result, or a refusal.
6. I'm told of everything that was lost and of each split, and the costs add up.
7. I'm only refused when nothing fits, and the rest does fit without the fields that are named.
8. No line of my label has a control character, including those that override direction, or is only white space and default ignorable characters.
9. A word is only split where I allowed it, and never between two numerals. Its pieces, without any added hyphen, make up my word.
10. Every word of a field that I put in capitals is printed in capitals, unless the field is protected. No other field's letters ever change their case.
11. A missing field never puts a numeral straight after another, unless my own separator starts with one.
12. In a room of a label's size, time and memory grow only in step with a word's length.
13. A program that only adds the package and calls it can be released.

## Other rules
These are the ones that neither SPEC.md nor README.md gives.

- In a tie, the text that's counted is the characters in the printed words, including a no-break space that's kept. Other spaces and separators don't count. Nor does an added hyphen, which doesn't make a line fuller either.
- A field may start on a shared line and then wrap or be split, even several times in one word, and the next field may join its last line.
- A long form may touch any of `,;:.!?¡¿()[]"'“”„‘’«»`, which are kept, but nothing else, such as a hyphen or a slash. A short form's final period isn't doubled.
- Each occurrence of a long form is shortened or kept by itself. A short form may wrap at its spaces, and is never shortened again.
- A sacrifice gives an abbreviation as the caller wrote it, and not as it was tidied.
- Letters and numerals are characters as a reader sees them, and go by their first code point.
- The Chinese and Japanese letters are all of the Han script, even its numerals and radicals, and U+3041 to U+3096, U+30A1 to U+30FA and ー. Not even a soft hyphen parts one from a ー, a 々 or a small kana after it.
- Soft hyphens are hidden before white space is tidied.
- In a field that's in capitals, the places to split are those of the capitals.
- A line ends in a numeral if its last word does, read by itself, or if only accents have been joined to one that does.
- An invalid field is refused even if it's optional or blank, or the fault is in a setting that wouldn't be used.
- Names don't have to differ.
