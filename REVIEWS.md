# Reviews

## 2027-01-08, of 15e5598
**No bug found.**

### What I tried
All through a caller that isn't committed. `<2063>` stands for that one character, a room is lines × width, and " / " separates lines.
- About 310,000 random sets of up to six fields, against a separate Python program that writes out every layout from the rules in NOTES.md. They mixed joins, drops, overlapping abbreviations, splits, soft hyphens, odd spaces, capitals and many ties. Lines, sacrifices, costs and the filling of earlier lines all agreed. After each refusal the rest fitted, but not with any named field put back.
- Each character up to U+1EFFF in capitals, against Python's upper case. They only differ where Stet's Unicode is newer.
- Empty and huge rooms, the largest costs, repeated names, the demo, and README.md's examples in a program that added the package.
- Eight fields, each with a table of 500 abbreviations: about a millisecond. A thousand words or fields, with several kinds of cost and room: at most 0.8 s and 680 MB.

### Gaps for the owner to decide
Each follows the rules as they're written, but could hurt a user. The worst is first.

1. **One long word can use up the memory.** With a split cost, 30,000 × "山" (90 KB) took 5.2 GB to be refused in 4 × 20, and 30,000 × "a-" took 3.5 GB. README.md stops at 10,000 letters and 580 MB. Time can grow in the same way, which it doesn't mention: 40,000 × "क्" counts as one character, took 16 s, and was printed whole. No real address is like these, but a form that doesn't limit its input could be sent one. Should there be a limit on a field's size?
2. **A separator's words are lost without a sacrifice.** "12 Harbor Road" and then "4", with a free join by " Apt ", are "12 Harbor Road" / "4" in 2 × 19, at cost 0. The last ticket's case 5 asks for this, but README.md didn't say so.
3. **An invisible field can push out a real one.** With "Ada", "<3164>" (the Hangul filler), "Globe" optional at 5, and "London" in 3 × 10, Globe is dropped and the second line looks empty. With "Ada", "<FE0F>" (which a deleted emoji can leave behind) and "London" in 2 × 10, London is refused. "<2063>" gets a line too. Should all of Unicode's default ignorable characters be blank?
4. **A number in Han numerals can be split.** With a split cost, "一〇五番地" (number 105) is "一〇" / "五番" / "地" in 3 × 2. The split is listed, and the last ticket settled that Han counts as letters, but a reader of "never between two digits" wouldn't expect it.
5. **A protected field can look changed.** The protected "SW1Y 4JA" and then "<0301>x", with an empty separator, show as "SW1Y 4JÁx". And the protected "123 45" may share a line with "תל אביב" or "London<200F>" before it, with nothing to stop a printer from drawing its two groups in the other order. I saw those lines, but didn't print them.
6. **Wide letters count as one.** "東京都千代田区丸の内" fits 1 × 10, and needs 20 columns on a printer that draws them twice as wide.
7. **A long form that looks the same may not match, which can cause a refusal.** "Allée" doesn't match "Alle<0301>e", "Street" doesn't match "Street<200E>", "Avenue" doesn't match in "Avenue<00A0>Foch", and with no split cost "Hauptstraße" doesn't match "Haupt<00AD>straße".
8. **A blank protected or required field passes without a word.** "Ada" with an empty protected postcode is "Ada", at cost 0.
9. **Capitals can misspell a town.** "Çiğli" is "ÇIĞLI" and not "ÇİĞLİ", and "Αθήνα" is "ΑΘΉΝΑ". The ticket accepted that every language is treated alike.
10. **A refusal may name more than it has to.** "aaa bbb ccc", "x" and "y" in 3 × 3 names x and y, though leaving out the first would do.
