# Notes

## Open questions
- **What is a character?** Here it's what a reader sees as one (a grapheme cluster). A printer that counts bytes, or draws some characters twice as wide, needs a narrower room.
- **Which fields does a refusal name, when each would fit alone?** Here the room goes to protected fields first and then to required ones, each in order, and those left over are named.
- **Is a blank required field an error?** Here it isn't, since many addresses have no region or postal code. It takes no room and costs nothing.

## Rules that must always hold
1. My text never runs off the label: there are never too many lines, and none is too long.
2. A protected field is never shortened, split or dropped.
3. Only my abbreviations are used, only my optional fields are dropped, and fields keep their order.
4. I get the least costly layout that there is.
5. Giving it more room never produces a more costly result, or a refusal.
6. I'm told of everything that was lost, and the costs add up.
7. I'm only refused when nothing fits, and the rest does fit without the fields that are named.
