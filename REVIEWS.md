# Reviews

## 2027-01-09, after "Split a wall in two"

"The house" is the one that TICKET.md's cases start from. "The north wall" is an east–west wall on its north side, 1,820 long from 2,730, as in case 4.

### What I tried

I drove the built page in Chromium, with a mouse, keys and touch.

- **Figures:** 500 random houses, of up to 30 m and 400 walls, with cut-outs and upper floors. Each verdict and each row of the report's results agreed with a model that I wrote separately.
- **Split:** odd entries (1,820, １８２０, 1.820, 1e3, 20 digits), double clicks and taps, shortcuts while its form is open, Undo and Redo, a refused length left in the panel, and another tab shortening the wall meanwhile.
- **Saved work:** replacing a survey and getting it back, reloading, and files that are empty, cut short, doubled, or have a repeated name or overlapping walls. Also Japanese typed through an input method, and odd years.
- **Cut-outs:** half-typed and refused changes, resizing, and the names round recesses on three sides.
- **Size and print:** with 399 and 400 walls, each click took under a second. I looked at pages of A4 PDFs of that survey, and of the example in dark mode.

### One bug

**Split gives no warning of a piece that's too short to count, if the wall isn't fully inspected.**

- **Input:** on As found, the house has the north wall as W5, recorded as plywood with hold-down bolts, with its decay not seen. Split it with a first piece of 1,300. Then record both pieces as sound.
- **Right answer:** a warning in the form. README.md says "The form warns if that would leave one too short to count", and 520 mm is too short for plywood, or for anything else. It matters because such a split can hide a lopsided house. Left whole and recorded as sound, this wall makes the house "Lopsided", with east–west at 1.44 and 0.173.
- **What it did:** it split the wall with no warning. The house then passed as "Strong enough and balanced", at 1.39 and 0.129, with no caveat. There's no warning either if nothing has been recorded yet, or for a cross brace whose decay isn't seen, split into 1,000 and 820.

### For the owner to decide

I saw each of these. README.md allows them, or could be read to, but each could hurt a user.

1. **Should a short piece that meets another wall be in doubt?** Propose the north wall in plywood, which is "Stronger, but lopsided" at 0.173, and split it at 1,300. After the form's warning, it passes at 0.129, though the same wall will be built. The engineer sees a plain pass, with only a 0.00 in the wall schedule to hint at it. A new cross brace of 1,700 there (0.179) likewise passes at 0.000 once it's halved. README.md asks whether to refuse such a split, but that wouldn't catch pieces that are entered by hand.
2. **Should a wing with no bracing be pointed out?** Take the house's roof and site, and a floor of 9,100 × 14,560, less 7,280 × 7,280 at its northeast. Give it sound plywood with hold-down bolts, each wall starting at 0: 2,730 on the south side, 6,370 east–west at 7,280 from the south, 3,640 on the west side and 3,185 on the east. It passes, though the wing is 7,280 long and has no wall in it. Only the report's last note says that floors are taken to be rigid.
3. **Should the page say when a resize removes a cut-out?** With no walls yet, and 3,640 × 2,730 cut from the house's northeast corner, mistype the depth as 2,780 and correct it to 7,280. The cut-out has gone, with no message, and the floor is weighed as a rectangle.
4. **Should Split warn when it changes the verdict in other ways?** Neither of these has a warning:
   - Make the proposed north wall 1,548 long, and split it at 601. Rounding alone takes it from "Stronger, but lopsided" at 0.151 to a pass at 0.150.
   - Halve an inspected 800 mm brace, or a 500 mm wall, in the house. Its pass becomes "Balance unconfirmed".
5. **Should damage to the browser's copy be refused, as it is in a file?** On very soft soil the house is too weak, at 0.75. With "soil" misspelled in the browser's storage, it opens on ordinary soil and passes at 1.12, with no notice. That takes an edit by hand, or by another version of the page.

## 2027-01-09, a second review

The program hasn't changed since the review above, so its bug and its questions still stand. "The house" is the same one.

### What I tried

I drove the released page in Chromium, and looked where that review hadn't.

- **Refused entries:** each of Undo, New survey, and adding or deleting the upper floor, with one left in the Floors form. Both bugs are here.
- **Suggestions:** I searched 40,000 four-wall houses for dead ends, in a model of the search, and tried two of them on the page. With 399 weak walls and the processor slowed six times, Try it took under a second.
- **Saved work:** killing the browser a second after a change, a tab that was frozen or left for another page while a second tab made changes, typing in two tabs, and unreadable storage. Also odd names for a saved file, and files with a byte order mark, nulls or fractions.
- **Input:** double clicks on the lists of walls and on the schedule, Delete in dialogs and selects, half-typed and impossible dates, the schedule's search, drawing during a shake, and three other languages and time zones.
- **Print:** the first four pages of a B5 PDF, and of an A4 one with 60 lines of notes.

### Two bugs

**1. Deleting or adding the upper floor throws away a refused entry, with no message.**

- **Input:** on the House step, add an upper floor to the house. Type a ground floor cut-out of 4,550 × 4,550, at 4,550 from the west and 2,730 from the south. It's refused, since "The upper floor can't overhang a cut-out of the ground floor". So choose **Delete the upper floor**.
- **Right answer:** the cut-out is made, now that nothing is in its way. README.md says that a refused change "stays there" in the form, "and is tried again along with the next change". With that cut-out the house is "Lopsided", with north–south at 0.178. At the least, the page should say that the entry wasn't kept, as it does when you leave the step.
- **What it did:** the cut-out's fields and the refusal both vanished. The floor stayed a rectangle, and the house passed as "Strong enough and balanced". Undo doesn't bring the entry back. A refused width is lost in the same way, and so is a refused cut-out when you choose **Add an upper floor**.

**2. A new survey can inherit the old survey's refused entry.**

- **Input:** on the House step, type a cut-out in the house of 1,820 × 1,820, at 0 and 0. It's refused because of W1. Choose **New survey** and **Replace it**, and then set the width to 10,010.
- **Right answer:** a plain floor of 72.87 m², which needs 27.70 kN. Nobody entered a cut-out for this house.
- **What it did:** the new survey's form still had the cut-out, and said "That would leave W1 where its floor is cut out", though it has no walls. Setting the width then saved the cut-out, for 69.56 m² and 26.44 kN. A refused width of 8,190 carries over too. I saw this with an old house of the same size as a new one, 9,100 × 7,280.

### For the owner to decide

1. **Should a replacement be allowed to be longer than the old wall?** Give the house a sound lath and plaster wall with hold-down bolts on its north side, 1,365 long from 4,550, and propose 1,820 of plywood in its place. Demolishing it and drawing the new wall is refused, so you replace it and add 455. That passes at 0.135, with no caveat in the report, where one wall of 1,820 is "Stronger, but lopsided" at 0.173. This is the first question above again, but it takes no split, and the refusal itself leads you to it.
2. **Should suggestions try braces, or two walls at once?** Make the house's W1 and W2 mud walls of 4,550, which score 0.86. The page finds "No helpful change to one wall", and advises new walls or a lighter roof. Yet replacing W1 with a single brace passes, at 1.01 and 0.084. At 3,640 each it says the same, and replacing both with plywood passes at 1.50. README.md says that tests find a suggestion "whenever strengthening a single wall" would pass, but they try only repairs and the two plywoods.
3. **Should a reload come back to the step that you were on?** It opens on Proposal, even if you were on As found. The next wall that you draw is then new plywood, and not an uninspected old wall. The panel shows that, but it's easy to miss.
4. **Should the report's plans be easier to read?** Names overlap even on a plan of six walls. Add two of 910 to the house, both from the point on its west side that's 5,460 from the south, one running east and one north, and "W5" is printed over "W6". On a floor of 14,560 × 10,920, half of the first digit of the ruler's "10920" is cut off.
