# Dividing a Contested Estate

A study page for a class on estates that can't cover their debts. Set the claims, slide the estate
or press Pour, and watch linked vessels fill under four rules: proportional shares, equal awards,
equal losses, and Aumann and Maschler's reading of the Talmud.

Below the vessels, a table says whom each rule favors, a chart follows each award as the estate
grows, and the garment test works through the contested garment for any pair. Six cases come with
the page. You can save your own in the browser, or copy a link to one.

It's written in Stet, whose pages are experimental. It has been tried only in Chromium.

    stet run --watch    # serves it at http://127.0.0.1:8080 (needs Node 22.15 or later)
    stet prove          # proves the claims
    stet test           # runs the tests, some of them in Chromium
    stet release        # writes the site to site/dist

## What the owner has settled

- **A rule "favors"** whoever it pays more than their proportional share, so proportional shares
  favor nobody. The table also gives each claimant's best rule.
- **The page is in English** for now, and quotes the Mishnah in Hebrew. Names and titles may be in
  either.
- **The limits stand.** There are 2 to 8 claimants. A claim is a whole number from 1 to 1,000,000,
  and the estate is whole and no more than all the claims.
- **The quotations stay.** They, their translations and their attributions haven't been checked
  against printed editions.

## The heading above the claims

- Opening a case, saved or classic, heads the page with that case's title. So does saving one, unless
  the browser won't keep it. Only a classic case shows a story.
- Moving the estate, by any means, never changes the heading.
- After a reload, a link, a change to the claimants, or deleting the case that's named (in any tab),
  nothing says which case is meant. The page then chooses among the cases with exactly these names
  and claims. It prefers those with this very estate, then a classic one, then the newest saved,
  which is the first under "Your cases". If there is none, the heading is "A case of your own."
- It chooses again if you undo that deletion, unless you've opened or saved a case since. It also
  chooses again if the heading names no case, and Undo or another tab adds one.

## The rules that it keeps

These are proved, for every dispute that the page can hold:

- Awards are exact fractions that add up to the estate.
- Nobody gets more than their claim, or less than nothing.
- Under the Talmud's rule, every pair's awards match the garment rule applied to their sum.
- Under every rule, enlarging the estate never reduces anyone's award.
- The other three rules are what their names say. Proportional shares pay everyone the same part of
  their claim. Under equal awards, only someone who is paid in full gets less than another. Under
  equal losses, only someone who gets nothing loses less than another.
- A smaller claim never gets more than a larger one, and equal claims get equal awards.
- Dividing an estate never overflows or panics.
- The functions that decide whether someone is favored, and whether a pair passes the garment test,
  agree with those definitions.
- No rule favors anyone when the estate is empty, or pays every claim in full.
- Adding a case to the list of saved ones, or removing one, leaves the others as they were.
- The case that's held for the heading never differs in names or claims from the dispute on the page.
- The functions that set the heading keep a case that was opened or saved until its claimants change
  or it's deleted. They keep any heading when only the estate moves, and choose in the order above.

The first two are claims on `Division` in division.stet, and the next four are in laws.stet. The
last two are in heading.stet.

These are only tested:

- The awards match the Mishnah's figures, and a textbook method that uses no vessels.
- What the page shows is what was worked out: the written fractions, the areas of glass and water,
  the bars, the chart, the garment's steps and each claimant's best rule. Drawings use floats.
- Editing, pouring, Undo, links and the browser's storage, including two tabs at once, full storage
  and damaged data.
- Each control calls the right one of the heading's functions, and the page draws the case that they
  hold. Generated sessions compare what it shows with a plain model of the heading's rules.
- The layout fits a phone, a tablet and a desk.

## Other things that you'd notice

- An estate that's typed larger than all the claims becomes their total. If the claims fall below
  the estate, it comes down with them and the page says so.
- A typed number takes effect at Enter, or on leaving its field.
- Pouring stops when you change a figure or open a case.
- The address holds the case, so a reload keeps it. A damaged link gives the opening case and a notice.
- Saving never replaces a case, even one with the same title. The very same case is kept only once.
- Deleting a case, or opening one over unsaved claims, offers Undo for ten seconds.

## How it's built

All four rules are one mechanism. Each gives a claim a vessel of some shape, and the estate is
water that finds one level in all of them. vessels.stet has the shapes and finds the level exactly.
All the files are in site/src.

| | Files |
|-|-|
| The rules, with no vars or views | amounts, fraction, vessels, division, garment, laws, favor, dispute, shelf, heading |
| Geometry and words | glassware, growth, wording, classics |
| State | study, cases, address |
| Views | app and the rest, most with a style sheet beside them |

It uses Stet's look, icons, data table, tabs, dialog and toasts. Three parts that might have fitted
were left. The range slider has two thumbs, and the estate needs one. Tooltips would only repeat
the names that each case's card lists. There are too few commands to need shortcuts.
