# Timber House Bracing Survey

This web page helps a contractor to plan the earthquake retrofit of a wooden house. Adding strong walls to only one side of a house can make it twist. So the page totals the bracing on each floor and in each direction, compares that with what an earthquake demands, and flags work that would make the house stronger but leave it lopsided. It ends with a before-and-after report to print. It has no server, and keeps the survey in the browser.

**The coefficients are samples.** The report is for an engineer to review, and isn't a certified diagnosis. Stet's pages are experimental, and this one has been tried only in Chromium.

## Starting it

Run `stet run --watch` in this folder, and open http://127.0.0.1:8080. To put the page on a web host, run `stet release`, which writes the site to site/dist.

Each floor gets two figures in each direction. Its **score** is its strength over the demand, and has to reach 1.00. Its **balance** says how far its stiffness is from its weight, and has to be at most 0.150.

### A worked example

A first visit opens on an example house, whose proposal puts all its new plywood on the north side. You can get back to it by **Help** and then **Open the example**.

1. Read the verdict on **Proposal**, which is "Stronger, but lopsided". On the card for "Ground floor, east–west", the work takes the score from 0.47 to 0.88, but the balance from 0.125 to 0.262.
2. Under the plan, the page suggests "W3: Replace with plywood, hold-down bolts." That wall is on the south side. Choose **Try it**. The score becomes 1.24 and the balance 0.122. The verdict is now "Balance unconfirmed", and says "W6: not fully inspected. Inspect it."
3. Go to **As found**, and select W6 on the plan. Set **Construction** to "Mud wall", **Joints** to "Tenons and nails", and **Decay** to "Sound".
4. Go back to **Proposal**. The verdict is "Strong enough and balanced". The same card has a score of 1.30 and a balance of 0.123, and reads "Holds 58.45 kN, needs 44.85 kN".
5. Go to **Report**, which has "Balanced, but too weak" as found, and "Strong enough and balanced" after the work. Choose **Print or save as PDF**.

### Your own house

Choose **New survey**, and take the four steps in turn. On a touch screen, turn on **Draw by touch** before you drag.

1. **House.** Enter the floors' dimensions, the roof, the seismic zone and the soil. For a floor that's shaped like an L, a T or a U, enter the rectangle round it. Then drag out each [cut-out](#cut-outs) on the plan, or type it under **Add a cut-out**.
2. **As found.** Drag along the 910 mm grid to draw each bracing wall, or type its position under **Add a wall**. Select a wall to record its construction, joints and decay.
3. **Proposal.** Repair, replace or demolish walls, draw new ones, or change the roof. To work on part of a wall, [split it](#splitting-a-wall) first. Keep the diamond, which is the center of stiffness, inside the green zone round the center of weight. **Shake** shows the twist, exaggerated.
4. **Report.** Print the before-and-after survey, with its plans and its working.

## What's proved, and what's only tested

The four rules of [the brief](SPEC.md) are proved for every survey.

- **A wall contributes only on its own floor and along its own direction.** Each total of strength and stiffness is the sum over exactly those walls. As in any eccentricity check, the same floor's walls in the other direction do help to resist a twist.
- **Uninspected walls receive no assumed strength,** and no stiffness. A wall is uninspected until its construction, joints and decay have all been recorded. Repairing one earns nothing, and replacing it earns the new wall's strength.
- **A proposal that adds strength but exceeds the balance limit is always flagged.** The verdict is "Stronger, but lopsided" exactly when some floor and direction gains strength and some floor and direction, not always the same, is over 0.150. The flag at the top of the page has that verdict too, whatever kind of work it was.
- **Every replaced wall is counted once.** Replacing a wall takes the old one out of the total and puts the new one in. No survey has two walls on the same stretch, so a new wall can't be drawn over an old one either.

So are most of the sums behind the figures, and the rules for when a house passes, for its shape and for a split. [The full list](#also-proved) is further down. The proofs have three limits.

- They cover the calculations. That the page hands them what you entered, and shows their answers in the right places, is only tested. So are the forms, the plans, Undo, files, printing and [the rest of this list](#only-tested).
- They take the coefficients as they stand, and check only that each construction's stiffness is from a seventh to a fifth of its strength. Nothing checks that a coefficient is true of a real house.
- They're about the walls that count, so a lopsided house can pass if one of its walls is entered as several [short ones](#short-walls).

## The rules and limits

### The method

All the coefficients are in [coefficients.stet](site/src/rules/coefficients.stet), and the report prints those that it uses.

- A wall's **strength** and **stiffness** are its construction's figure × its length × a factor for its joints × one for its decay.
- A floor's **demand** is the weight that its walls carry × a shear coefficient × the zone × the soil.
- Its **balance** is the eccentricity ratio: the offset between the centers of weight and stiffness, over the elastic radius. A direction with no bracing, or with nothing to resist a twist, is over the limit.
- Its **score** uses only the strength that's credited. Past the balance limit, that's 99% down to 50% of it.

Lengths and centers are in whole millimeters, and a wall's strength and stiffness are rounded down to whole units. From there on, strengths and scores are rounded down, and demands and balances up.

A center of weight is the nearest millimeter, except under the upper floor of a house without cut-outs. There the two parts' weights and middles are rounded first, so the center can be just over a millimeter from the unrounded one.

A floor is taken to be rigid, whatever its shape, so a wing isn't checked by itself. Enclosed courtyards, slanting sides and foundations aren't modeled.

### Floors and walls

- A house has one or two floors, with the upper within the lower. Each is a rectangle of 1.82 m to 30 m a side, less up to six cut-outs. The work can't change a floor's shape.
- A new upper floor starts with the ground floor's shape.
- A house has up to 400 walls, which run east–west or north–south.
- Parallel walls whose lines are less than 105 mm apart are taken to be in the same place.
- A new wall is refused where one is demolished. So a replacement has the old wall's length, and any extension is a second wall.

### Cut-outs

A floor's area is what its cut-outs leave, and its weight is spread evenly over that. Cut-outs and walls are measured from the rectangle's southwest corner, even if that's been cut away. A cut-out has to:

- be at least 455 mm each way, and within the rectangle;
- reach one side of the rectangle, or two sides that meet;
- be at least 910 mm from each side that it doesn't reach; and
- be at least 910 mm from every other cut-out of its floor, either east–west or north–south.

A wall may run along a cut-out's inner edge. No part of any wall, even a demolished one, may be inside a cut-out or on a stretch of side that's been cut away. No part of the upper floor may be over a cut-out of the ground floor.

A cut-out is changed by typing, and can't be moved or stretched by a drag. When a floor is resized, a cut-out still reaches the sides that it did, and its other edges stay put. One that's left wholly outside goes, with no message. One whose own figures you've changed in the same entry is taken as typed, and doesn't follow the resize.

### Walls in doubt

The survey can't say how stiff some walls are. A wall that stands at a stage is **in doubt** at that stage if it's uninspected, whether kept or repaired, wherever it is and whatever its length. So are [short walls that meet](#short-walls).

A house that would pass, but has a wall in doubt, is **"Balance unconfirmed"**. The verdict names each such wall, with what settles it: inspect it, or enter the walls that meet as one. The suggestion says the same, and offers no work. Any other verdict stays as it is, with a caveat.

On that wall's own floor and direction, a row of the report says "Unconfirmed" in place of "Passes", and the Balance gauge has a question mark in place of a tick.

### Short walls

**A brace under 900 mm, or any other wall under 600 mm, counts for nothing.** It has no strength and no stiffness. Walls aren't joined, so each is judged by its own length.

- **Short walls that meet are in doubt.** That's a standing wall under 600 mm that meets another standing wall under 600 mm end to end, whatever their constructions. Two walls meet if they have the same floor and direction, their lines are less than 105 mm apart, and so are their ends.
- **Any other inspected or new wall that's too short raises no doubt.** That includes a brace of 600 to 899 mm, even if it meets another, and a replacement's short extension. So walls that are entered by hand can pass, where the same stretch as one wall would be lopsided.
- **Those that raise no doubt are named under every verdict,** a pass too, on the page and in the report, if they stand at that stage. The caveat says that the real balance may differ, and changes no verdict or figure.
- **A split can't make a short wall.** Each piece has to be at least 600 mm. That's 900 mm if the wall is a brace, as found or after the work, or if its construction as found isn't recorded. Any other split is refused, with the least length and the reason for it. A saved survey that has shorter pieces still opens.

### Splitting a wall

On As found or Proposal, select any wall, old or new, and choose **Split**. Type the length of the first piece, which is the west or south one, in whole millimeters. It offers half the wall's length, rounded down, and the second piece is the rest. For a stretch in the middle of a wall, split twice.

- The first piece keeps the wall's number. The second takes the number that a newly added wall would, and becomes the selected wall.
- Both keep the wall's floor, direction and line, its findings, and its work or new design. From then on each is a wall like any other, so an old wall that's split on Proposal is split on As found too.
- A split is refused if a piece would be [short](#short-walls), or if there are already 400 walls.
- Each piece's strength and stiffness are rounded down, so a split may move a last digit, even across a limit, as from 0.151 to 0.150.
- One Undo takes a split back. No command joins two walls, so once it can't be undone, delete one piece and lengthen the other.

### Suggestions

The page suggests one wall to strengthen next. It tries only repairs and the two plywoods, and looks only one wall ahead. So it can miss a brace or a pair of walls that would pass, and may not find the cheapest plan, or any. It tries cross walls too, and offers one if it would bring the floor's other direction within both limits. A suggestion to replace an uninspected wall adds that inspecting it first might save the work.

### The plans

- A floor is balanced while its diamond is inside the green zone. The diamond is red if the floor is lopsided, and otherwise amber if it has a wall in doubt.
- A drag snaps to 455 mm, or to an edge of the floor.
- Every plan marks the join wherever one wall ends and the next begins on the same line.
- A wall's name crosses to the wall's other side if a cut-out's name or another wall's is in its way, but not onto the ruler. It has only those two places, so a crowded plan may still have overlaps.

### Refused entries

A change that would break a rule is refused, saying which, and naming the first wall in its way. If it was made in a form, it stays there with the reason, even if it's the deletion of a cut-out, and is tried again along with the form's next change. So you can go from any allowed shape to any other, though nothing in between is allowed.

Adding or deleting the upper floor tries the entry again too, and one Undo takes back both. What was typed for a deleted floor goes with that floor.

If anything else drops a refused entry, the page says that it wasn't kept. That's leaving its form, a drag that changes its floor or its wall, Undo, Redo, a reload, or any change in another tab. Only closing its dialog, as by Cancel or Escape, or closing the tab, drops one without comment.

A refused entry never reaches another survey. After New survey, or opening a file, every form shows only that survey.

### Saved work

- The browser keeps one survey at a time. A survey can also be saved to a file, and opened elsewhere.
- The last 200 changes can be undone, until the page is closed or another tab changes the survey.
- A reload opens on Proposal, whichever step you were on.
- A survey is checked each time that it's read, from a file or from the browser. It's refused if two of its walls overlap or share a number, a cut-out breaks a rule, a wall is off its floor, or the upper floor overhangs.
- A file is also refused if it lacks its roof, zone or soil, or has any name that the page doesn't know. It may leave out the cut-outs, the upper floor and the new roof. In the browser's own storage, a name that the page doesn't know is skipped, and a missing roof, zone or soil gets its default.
- A copy of the page from before cut-outs ignores them, and weighs the whole rectangle. So reload any tab that's been open since then, and don't open a shaped house's file in an old copy.

The page is in English only.

## The proofs and tests in full

### Also proved

**Verdicts**

- **A house passes exactly when every floor and direction is balanced and meets its demand, and no wall is in doubt.** If only the last is lacking, it's "Balance unconfirmed", styled as a caution. No other verdict is styled as a pass, and doubt never hides "Stronger, but lopsided". A house never passes if a floor has only uninspected walls in some direction.
- **The walls that are taken to be in doubt are exactly those of [the rule](#walls-in-doubt),** and none has any strength or stiffness. The list of uninspected walls, from which the warnings are written, has all of them on both floors.
- **A row of the report says "Passes" exactly when its score is at least 1.00, its balance is at most 0.150, and it has no wall in doubt of its own.** If only the last is lacking, it says "Unconfirmed". Likewise, a balance passes exactly when it's within the limit and has no such wall.
- **Every standing wall that counts for nothing is in one of the three lists that a verdict's caveats are written from:** uninspected, short and end to end, or just too short. The last has exactly those that aren't in doubt. That the verdict shows the lists is only tested.

**Figures**

- **The figures follow [the method](#the-method):** a wall's strength and stiffness, whether it's kept, repaired, replaced, demolished or new; a floor's weight and demand; its center of weight; the score; and the share that's credited. That share is 100% exactly when the floor is balanced, and is never under 50%.
- **Every part of a floor is weighed exactly once, and nothing that's cut out is weighed at all.** A floor's area and its center come from just the square millimeters that are in its rectangle and in no cut-out.
- **A house without cut-outs has exactly the weights and centers of weight that its rounding gives.** Under an upper floor, that center is within a millimeter of that of the weights in whole newtons. The other figures and the verdict take nothing else from a floor's shape.
- **The center of stiffness is the mean of the walls' lines, weighted by their stiffness,** to the nearest millimeter. The elastic radius follows its formula, to within a millimeter.
- **The balance is worked out exactly from the walls' stiffness and the center of weight, and then rounded up.** Its stiffness against twisting is the textbook's: the sum of each wall's stiffness times its distance squared. That the rest of its formula is the textbook's is only tested.
- **No survey makes those figures, the verdict or the flag overflow,** or stop with an error.

**Changes**

- **No wall, and no part of the upper floor, stands where there's no floor.** Every millimeter of a wall has floor on at least one side, and every square millimeter of the upper floor has ground floor under it. Nothing that meets those conditions is refused as being off its floor or overhanging.
- **A house is accepted exactly when its cut-outs keep [their rules](#cut-outs),** nothing overhangs, and every wall is still on its floor. Which rule a refusal names is only tested. What a resize does to one cut-out is proved, and that the form does it to each is only tested.
- **A new wall is accepted exactly when it's on a floor that the house has,** overlaps no other, and there are fewer than 400.
- **Repairing, replacing or demolishing a wall never changes what it was worth as found,** and a new wall is worth nothing as found. A split can change it, even from Proposal.
- **A split's two pieces together cover exactly the stretch that the wall did, and no other wall changes.** The first has the wall's number and the length that was asked for. Both have its floor, direction, line, findings, and work or design. Which free number the second takes is only tested.
- **A split is made exactly when it leaves two pieces of [the least length](#short-walls), and there are fewer than 400 walls.** A refused split leaves the survey as it was. Its reason, and that it leaves nothing to undo, are only tested.
- **No split costs a wall more than the rounding, or makes it stronger or stiffer.** The pieces fall short of the whole by at most 1 N and 1 kN/rad, as found and after the work. That's still so once its inspection is finished, whatever is found, if it's the same in both pieces.
- **A suggestion strengthens one wall, and leaves its place and its findings alone.** It gives the figures that it promises, and takes no floor over the balance limit or further over it. That's checked on every call, by trying each one out before it's offered. It isn't proved that a suggestion brings the house nearer to a pass, or that the search ends without an error.

### Only tested

- The coefficients. Each is written out in a test, or in a figure that was worked out by hand, so that it can't change by accident.
- That the rest of the balance's formula is the textbook's, against a floating-point model on generated houses. The same goes for the center of stiffness, the offset and the elastic radius as the report writes them, on the largest floor. Where the plan draws them is tested on examples.
- That no proposal changes the verdict or the totals as found, on generated houses.
- That a suggestion is found at all. On generated houses of four walls, there's one whenever repairing a single wall, or replacing it with plywood or double plywood, would make a weak or lopsided house pass.
- That the page shows what the rules find. The verdicts, reasons, caveats, flag, gauges, plans and the report's results are read back on thirty random houses, on one with a new wall on each side of each floor in turn, and on one with two short walls that meet on each floor and direction in turn. What the page says of walls in doubt is read back on examples, and so is the worked example above. The colors are checked in the style sheets, and not on the screen.
- That every standing wall that counts for nothing is named or counted under the verdict, on screen and in the report, on 24 random houses with short walls.
- That a plan's outline and grid are the floor's true shape, on generated floors. Each plan, and the report's list of cut-outs and areas, is read back on a house with two L-shaped floors.
- That every plan marks a join, and that a recess's name is clear of the name of the wall along it, on examples. That the example's wall schedule takes at most two lines a row in the report, at four widths of window.
- That the names of two short walls at a corner are apart, however it's turned, all over a small floor and the largest. That a ruler's figures are whole and apart, on eighteen sizes of floor, and which figures it has, on four.
- That whatever the page saves to a file opens again, on generated floors, roofs and sites, and on the example's walls. That a file with an unknown name is refused, with each name of two surveys misspelled in turn.
- That a refused entry is never dropped without a word, and never reaches another survey. A width, a cut-out and a wall's position are each tried against other changes, Undo, Redo, a reload, another tab, and each way of opening another survey.
- That the forms and drags pass on what was entered, and undo, files, two tabs at once and the layout on a phone. Printing is tested only as far as what's shown and hidden, and its page breaks aren't.

## The code

    stet prove                # proves the claims
    stet test                 # runs the tests, some of them in Chromium
    slow/plant_mistakes.py    # sees whether they still notice mistakes

The last plants each mistake in [slow/mistakes.txt](slow/mistakes.txt) in a copy of the project, and takes an hour or more. That file quotes the code, so change it when you change a line that it quotes.

The program is in site/src, and starts at app.stet. A file's tests and styles are beside it, and its styles reach only its own views.

| Folder | What it has |
|-|-|
| rules/ | The calculations, and most of the claims. survey.stet has the changes that a survey allows, house.stet checks a house's shape and load.stet weighs it, and assessment.stet reaches the verdict. uncounted.stet says how a wall can count for nothing. |
| state/ | The survey that's open, in document.stet, and the changes that the controls make to it, in edits.stet. refusals.stet words the reason for refusing one. |
| plan/ | The drawing and its gestures. frame.stet fits a floor into it, ruler.stet lays out the rulers, and names.stet places the names. |
| views/ | The forms and the results, with the claims about their wording and tone. refused_entry.stet says when an entry is kept, dropped or told of, and caveats.stet words the walls that count for nothing. |
| report/ | The printed survey. |
| testing/ | What the tests share: houses, random generators, a slow model of a floor, steps to take on the page, and readings of it. |

Spec functions, claims that write their figures out, and the tests' slow models can look like copies of the code. Keep them apart from it, since a slip would otherwise change both.

The page uses Stet's look, data table, undo, tabs, dialogs, toasts, tooltips, shortcuts, uploads and icons. It leaves out extra/zoomable, since a drag on the plan draws a wall or a cut-out and the whole floor always fits, and extra/panes, since the three columns have to stack on a small screen. It has no menus, as there are few enough commands for each to be a button.
