# Reviews

## 2027-01-09, after "Split a wall in two"

"The house" is the one that TICKET.md's cases start from. "The north wall" is an east–west wall on its north side, 1,820 long from 2,730, as in case 4.

### What I tried

I drove the built page in Chromium, with a mouse, keys and touch.

- **Figures:** 500 random houses, of up to 30 m and 400 walls, with cut-outs and upper floors. Each verdict and each row of the report's results agreed with a model that I wrote separately.
- **Split:** odd entries (1,820, １８２０, 1.820, 1e3, 20 digits), double clicks and taps, shortcuts while its form is open, Undo and Redo, a refused length left in the panel, and another tab shortening the wall meanwhile.
- **Saved work:** replacing a survey and getting it back, reloading, and files that are empty, cut short, doubled, or have a repeated name or overlapping walls. Also Japanese typed through an input method, and odd years.
- **Cut-outs:** half-typed and refused changes, resizing, and the names round recesses on three sides.
- **Size and print:** with 399 and 400 walls, each click took under a second. I looked at pages of A4 PDFs of that survey, and of the example in dark mode.

### One bug

**Split gives no warning of a piece that's too short to count, if the wall isn't fully inspected.**

- **Input:** on As found, the house has the north wall as W5, recorded as plywood with hold-down bolts, with its decay not seen. Split it with a first piece of 1,300. Then record both pieces as sound.
- **Right answer:** a warning in the form. README.md says "The form warns if that would leave one too short to count", and 520 mm is too short for plywood, or for anything else. It matters because such a split can hide a lopsided house. Left whole and recorded as sound, this wall makes the house "Lopsided", with east–west at 1.44 and 0.173.
- **What it did:** it split the wall with no warning. The house then passed as "Strong enough and balanced", at 1.39 and 0.129, with no caveat. There's no warning either if nothing has been recorded yet, or for a cross brace whose decay isn't seen, split into 1,000 and 820.

### For the owner to decide

I saw each of these. README.md allows them, or could be read to, but each could hurt a user.

1. **Should a short piece that meets another wall be in doubt?** Propose the north wall in plywood, which is "Stronger, but lopsided" at 0.173, and split it at 1,300. After the form's warning, it passes at 0.129, though the same wall will be built. The engineer sees a plain pass, with only a 0.00 in the wall schedule to hint at it. A new cross brace of 1,700 there (0.179) likewise passes at 0.000 once it's halved. README.md asks whether to refuse such a split, but that wouldn't catch pieces that are entered by hand.
2. **Should a wing with no bracing be pointed out?** Take the house's roof and site, and a floor of 9,100 × 14,560, less 7,280 × 7,280 at its northeast. Give it sound plywood with hold-down bolts, each wall starting at 0: 2,730 on the south side, 6,370 east–west at 7,280 from the south, 3,640 on the west side and 3,185 on the east. It passes, though the wing is 7,280 long and has no wall in it. Only the report's last note says that floors are taken to be rigid.
3. **Should the page say when a resize removes a cut-out?** With no walls yet, and 3,640 × 2,730 cut from the house's northeast corner, mistype the depth as 2,780 and correct it to 7,280. The cut-out has gone, with no message, and the floor is weighed as a rectangle.
4. **Should Split warn when it changes the verdict in other ways?** Neither of these has a warning:
   - Make the proposed north wall 1,548 long, and split it at 601. Rounding alone takes it from "Stronger, but lopsided" at 0.151 to a pass at 0.150.
   - Halve an inspected 800 mm brace, or a 500 mm wall, in the house. Its pass becomes "Balance unconfirmed".
5. **Should damage to the browser's copy be refused, as it is in a file?** On very soft soil the house is too weak, at 0.75. With "soil" misspelled in the browser's storage, it opens on ordinary soil and passes at 1.12, with no notice. That takes an edit by hand, or by another version of the page.
