# Timber House Bracing Survey

A web page for planning the earthquake retrofit of a wooden house. It totals the bracing on each floor and in each direction, compares that with the demand, and catches work that would make the house stronger but leave it lopsided. It has no server, and keeps the survey in the browser.

**The coefficients are samples.** The report is for an engineer to review, and isn't a certified diagnosis. Stet's pages are experimental, and this one has been tried only in Chromium.

## Using it

It opens on an example whose proposal makes the classic mistake. Choose **New survey** to start your own.

1. **House.** Enter the floors' dimensions, the roof, the seismic zone and the soil.
2. **As found.** Drag along the 910 mm grid to draw each bracing wall, or type its position under **Add a wall**. Select a wall to record its construction, joints and decay. On a touch screen, turn on **Draw by touch** first.
3. **Proposal.** Repair, replace or demolish walls, draw new ones, or change the roof. A floor is balanced while the diamond, its center of stiffness, is inside the green zone round its center of weight. **Shake** shows the twist, exaggerated, and the page suggests a wall to strengthen next.
4. **Report.** Print the before-and-after survey, with its plans and its working.

The last 200 changes can be undone, and a survey can be saved to a file and opened elsewhere.

    stet run --watch    # serves it at http://127.0.0.1:8080
    stet prove          # proves the claims
    stet test           # runs the tests, some of them in Chromium
    stet release        # writes the site to site/dist

## The method

All the coefficients are in [coefficients.stet](site/src/rules/coefficients.stet), and the report prints those that it uses.

- A wall's **strength** and **stiffness** are its construction's figure × its length × a factor for its joints × one for its decay. A brace under 900 mm, or any other wall under 600 mm, counts for nothing.
- A floor's **demand** is the weight that its walls carry × a shear coefficient × the zone × the soil.
- Its **balance** is the eccentricity ratio: the offset between the centers of weight and stiffness, over the elastic radius. The limit is 0.150. A direction with no bracing, or with nothing to resist a twist, is over the limit.
- Its **score** is the strength over the demand, and has to reach 1.00. Past the balance limit, only 99% down to 50% of the strength is credited.

Lengths and centers are in whole millimeters, and a wall's strength and stiffness are rounded down to whole units. From there on, strengths and scores are rounded down, and demands and balances up.

## The rules that it keeps

These are proved, by the claims in [site/src/rules](site/src/rules).

- **A wall contributes only on its own floor and along its own direction.** Each total of strength and stiffness is the sum over exactly those walls. As in any eccentricity check, the same floor's walls in the other direction do help to resist a twist.
- **Uninspected walls receive no assumed strength,** and no stiffness. A wall is uninspected until its construction, joints and decay have all been recorded. Repairing one earns nothing, and replacing it earns the new wall's strength. A house never passes if a floor has only uninspected walls in some direction.
- **A proposal that adds strength but exceeds the balance limit is always flagged.** The verdict is "Stronger, but lopsided" exactly when some floor and direction gains strength and some floor and direction, not always the same, is over the limit. A house passes exactly when every one is balanced and meets its demand.
- **Every replaced wall is counted once.** Replacing a wall takes the old one out of the total and puts the new one in. No survey has two walls on the same stretch, so a new wall can't be drawn over an old one either.
- **No work on a wall changes what it was worth as found,** and every wall lies within a floor that the house has.

A proof covers the calculations that finish, and doesn't rule out an overflow, which would show as an error. The largest survey is tested for that.

These are only tested.

- The weights, the center of weight and the demand that the proved verdict is given, a wall's stiffness, the strength of a repair, and where a floor's edges are, against figures worked out by hand.
- That the whole-number formula for the balance is the textbook's, against a floating-point model on generated houses. So are the exact ratio and score. What's proved of those is that a ratio is within the limit exactly when the formula says so, and that a passing score means that the demand is met.
- That a suggestion does what it says, and never unbalances what was balanced. It looks one wall ahead, so it may not find the cheapest plan, or any.
- All that the page shows and does: the flag, the figures, the drawings, the forms, dragging, undo, files, two tabs at once and the layout on a phone. Printing is tested only as far as what's hidden, and no page breaks have been checked.

## Limits, and what the brief left open

- A house has one or two rectangular floors, of 1.82 m to 30 m a side, with the upper within the lower. It has up to 400 walls, which run east–west or north–south. L-shaped plans and foundations aren't modeled.
- An uninspected wall may be stiff enough to change the real balance. The house can still pass on its other walls, and the verdict then says so in a caveat.
- Parallel walls whose lines are less than 105 mm apart are taken to be in the same place. To replace part of a wall, enter it as two.
- The browser keeps one survey at a time. Undo lasts until the page is closed, or until another tab changes the survey.
- The page is in English only.

## The code

In site/src, rules/ has the calculations, state/ the survey that's open and the changes to it, plan/ the drawing and its gestures, views/ the forms and results, and report/ the printed survey.

It uses Stet's look, data table, undo, tabs, dialogs, toasts, tooltips, shortcuts, uploads and icons. It leaves out extra/zoomable, since a drag on the plan draws a wall and the whole floor always fits, and extra/panes, since the three columns have to stack on a small screen. It has no menus, as there are few enough commands for each to be a button.
