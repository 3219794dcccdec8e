# Reviews

## 2027-01-08, of 15e5598
**No bug found.**

### What I tried
All through a caller that isn't committed. `<2063>` stands for that one character, a room is lines × width, and " / " separates lines.
- About 310,000 random sets of up to six fields, against a separate Python program that writes out every layout from the rules in NOTES.md. They mixed joins, drops, overlapping abbreviations, splits, soft hyphens, odd spaces, capitals and many ties. Lines, sacrifices, costs and the filling of earlier lines all agreed. After each refusal the rest fitted, but not with any named field put back.
- Each character up to U+1EFFF in capitals, against Python's upper case. They only differ where Stet's Unicode is newer.
- Empty and huge rooms, the largest costs, repeated names, the demo, and README.md's examples in a program that added the package.
- Eight fields, each with a table of 500 abbreviations: about a millisecond. A thousand words or fields, with several kinds of cost and room: at most 0.8 s and 680 MB.

### Gaps for the owner to decide
Each follows the rules as they're written, but could hurt a user. The worst is first.

1. **One long word can use up the memory.** With a split cost, 30,000 × "山" (90 KB) took 5.2 GB to be refused in 4 × 20, and 30,000 × "a-" took 3.5 GB. README.md stops at 10,000 letters and 580 MB. Time can grow in the same way, which it doesn't mention: 40,000 × "क्" counts as one character, took 16 s, and was printed whole. No real address is like these, but a form that doesn't limit its input could be sent one. Should there be a limit on a field's size?
2. **A separator's words are lost without a sacrifice.** "12 Harbor Road" and then "4", with a free join by " Apt ", are "12 Harbor Road" / "4" in 2 × 19, at cost 0. The last ticket's case 5 asks for this, but README.md didn't say so.
3. **An invisible field can push out a real one.** With "Ada", "<3164>" (the Hangul filler), "Globe" optional at 5, and "London" in 3 × 10, Globe is dropped and the second line looks empty. With "Ada", "<FE0F>" (which a deleted emoji can leave behind) and "London" in 2 × 10, London is refused. "<2063>" gets a line too. Should all of Unicode's default ignorable characters be blank?
4. **A number in Han numerals can be split.** With a split cost, "一〇五番地" (number 105) is "一〇" / "五番" / "地" in 3 × 2. The split is listed, and the last ticket settled that Han counts as letters, but a reader of "never between two digits" wouldn't expect it.
5. **A protected field can look changed.** The protected "SW1Y 4JA" and then "<0301>x", with an empty separator, show as "SW1Y 4JÁx". And the protected "123 45" may share a line with "תל אביב" or "London<200F>" before it, with nothing to stop a printer from drawing its two groups in the other order. I saw those lines, but didn't print them.
6. **Wide letters count as one.** "東京都千代田区丸の内" fits 1 × 10, and needs 20 columns on a printer that draws them twice as wide.
7. **A long form that looks the same may not match, which can cause a refusal.** "Allée" doesn't match "Alle<0301>e", "Street" doesn't match "Street<200E>", "Avenue" doesn't match in "Avenue<00A0>Foch", and with no split cost "Hauptstraße" doesn't match "Haupt<00AD>straße".
8. **A blank protected or required field passes without a word.** "Ada" with an empty protected postcode is "Ada", at cost 0.
9. **Capitals can misspell a town.** "Çiğli" is "ÇIĞLI" and not "ÇİĞLİ", and "Αθήνα" is "ΑΘΉΝΑ". The ticket accepted that every language is treated alike.
10. **A refusal may name more than it has to.** "aaa bbb ccc", "x" and "y" in 3 × 3 names x and y, though leaving out the first would do.

## 2027-01-08, of 9179bfe
**One bug found: a program that imports the package can't be released.** I found no wrong layout.

### Bug
1. **`stet release` fails for README.md's first example.**
   - **Input.** Make a program with `stet new DIR tool`, and remove the starter's src/rules.stet, src/main.tests and test/. Add the package as README.md says, with `stet add FOLDER labels/fieldfit`. Put README.md's first example in src/main.stet, unchanged, and run `stet release`.
   - **Right answer.** It writes out/main. SPEC.md asks for "a package that other programs import", and a release is how a Stet program is shipped. The caller has no claim of its own, and the failure is in code that isn't theirs.
   - **What it did.** After about 70 s it exits with 1, and builds nothing:
     ```text
     deps/labels.fieldfit/internal/search.stet:78: not proved: no proof was found. The search reached its limit where the function ends at line 98.
       It couldn't prove `covers_move(result, frontiers[move.from], move, room)` (line 79).
     …
     release: FAILED: the claim at deps/labels.fieldfit/internal/search.stet:78 isn't proved.
     ```
   - It's the same for a second caller of mine, with an empty STET_CACHE, after `stet prove deps`, and with the package's proofs/found/ copied into the caller.
   - The package's own `stet release` passes, and so do the caller's `stet build` and `stet prove deps`, so none of those shows it.
   - It used to work. The example of 43d67d8, from before words could be split, is released. That of 1761d37, from before capitals, fails in the same way.

### What I tried
All through callers that aren't committed, and written as in the last review.
- Adding the package to a program, and then building, proving and releasing that.
- 20,000 longer inputs, of up to 12 fields and 72 words, against a separate Python search. They had hyphens and soft hyphens planted among odd spaces, and letters whose capitals change size. Costs, refusals and lines all agreed, including the filling of earlier lines.
- The widths of 58,000 texts with emoji, flags, Hangul, Thai and accents, against Perl's count. Each fitted just that width, and not one less.
- 50,000 sets of such fields, each in three rooms. None panicked, and more room never cost more.
- 50,000 sets without capitals, against 1761d37. The answers were the same, and so was an address's time (12 µs). Their lines, given back as protected fields, came out unchanged.
- Tables of up to 40,000 abbreviations (at most 12 ms for an address), and a field of 100,000 words (0.1 s).
- About 50 cases by hand: joins across a missing field, punctuation beside a separator, pasted lines, and Japanese, Thai and German addresses.

### More gaps for the owner to decide
Each follows the rules as they're written, but could hurt a user. The worst is first. The last review's ten still stand.

1. **A missing field can run two numbers together.** Take "丸の内1-9-2", the building "グラントウキョウ" optional at 5, and the floor "15F", the last two with a free join by an empty separator. In 1 × 16 they're "丸の内1-9-215F", which is another address, and only the drop is listed. With a blank building that's the answer in 1 × 30 too, with no sacrifice. Should a join across a missing field be allowed to put a digit against a digit?
2. **A field can be dropped from a nearly empty label.** "Globe Trading Company", optional at 0, gives no lines at all in 9 × 15, since a wrap would cost 1. "Department of Applied Mathematics", optional at 1, is dropped in 9 × 12. Those are the least costs, but README.md's "Nothing is dropped or abbreviated without need, even if it's free" only holds in a tie.
3. **A line break that the user typed is forgotten.** "Flat 2<000A>12 Harbor Road" in 2 × 14 is "Flat 2 12" / "Harbor Road", though the two lines as typed fit at the same cost.
4. **Half-width katakana can overrun the label.** "ｶﾞｲｴﾝﾏｴﾋﾞﾙﾃﾞｨﾝｸﾞ" fits 1 × 12, but each voicing mark takes a column of its own, so it needs 16. README.md only warns of bytes and of wide characters.
5. **Some words have a natural break that a split cost doesn't allow.** "ジョン・スミス" is refused in 2 × 4, and "Joh.-Seb.-Bach-Straße" in 4 × 12. So are the katakana above in 4 × 8, and the Thai "กรุงเทพ<200B>มหานคร", whose zero-width space is there to mark a break.
6. **Punctuation is doubled beside a separator.** "12 Harbor Street," and then "London", joined by ", ", are "12 Harbor Street,, London". With "Street" → "St." and a join by ". ", "12 Harbor Street" and "London" are "12 Harbor St.. London" in 1 × 22.
7. **A printed sacrifice can have control characters.** A line ending in a long form, or an escape in a field's name, is printed as it is. The label is safe, but a log or a terminal may not be.
8. **A refusal can take longer than README.md says.** It gives 10 s for ten thousand fields, but they took 28 s in a room that was one line short. A thousand fields with a split cost and 500 abbreviations each took 11 s.
