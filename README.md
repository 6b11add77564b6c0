# Dividing a Contested Estate

A study page for a class on estates that can't cover their debts. Set the claims, slide the estate
or press Pour, and watch linked vessels fill under four rules: proportional shares, equal awards,
equal losses, and Aumann and Maschler's reading of the Talmud. A switch gives the awards in whole
coins.

Below the vessels, a table says whom each rule favors, a chart follows each award as the estate
grows, and the garment test works through the contested garment for any pair. Then you can try a
division of your own, hear who objects, and let them settle. Six cases come with the page. You can
save your own in the browser, or copy a link to one.

It's written in Stet, whose pages are experimental. It has been tried only in Chromium.

    stet run --watch    # serves it at http://127.0.0.1:8080 (needs Node 22.15 or later)
    stet prove          # proves the claims
    stet test           # runs the tests, some of them in Chromium (--scripts adds site/test)
    stet release        # writes the site to site/dist

## What the owner has settled

- **A rule "favors"** whoever it pays more than their proportional share, so proportional shares
  favor nobody. The table also gives each claimant's best rule.
- **The page is in English** for now, and quotes the Mishnah in Hebrew. Names and titles may be in
  either.
- **The limits stand.** There are 2 to 8 claimants. A claim is a whole number from 1 to 1,000,000,
  and the estate is whole and no more than all the claims.
- **The quotations stay.** They, their translations and their attributions haven't been checked
  against printed editions.
- **Undo never takes away newer work.** See "Undo" below.
- **Removing a claimant offers Undo.**
- **A story is true at any estate.** One that names an estate gives it as the source's, and not as
  the one on the page.
- **A deleted case that Undo brings back goes first,** and counts as the newest.
- **The page offers no way to recover saved cases that can't be read.** It says that they can't. The
  next save sets their text aside in the browser, where the page never shows it.
- **A decimal may round to a whole,** as in "599/600 ≈ 1.00".
- **Whole coins never fall,** which matters more than staying close to the exact awards, or in their
  order. See "Whole coins" below.
- **Nothing gets an Undo** but what's listed under "Undo".
- **Settling may only approach the Talmud's division,** until the fractions grow too fine.
- **A swipe that starts on the slider may move the estate.** So may a double click on Open, if the
  slider comes under the pointer.
- **The site is served at the top of its address,** and not from a folder.
- **With forced colors, the bars and the cloth vanish,** and the figures stay.

## Whole coins

- While the switch "Whole coins" is on, each of the four cards gives its awards in whole coins, and
  pays out exactly the estate.
- Each exact award is rounded to the nearest coin, and a half up. A card that would then pay out too
  much or too little is adjusted by as few coins as it takes. Of two claimants with the same exact
  award, the one listed first never gets fewer coins.
- Where the coins differ from the exact award, that stays beside them in parentheses, with no decimal.
  Everything else on the page goes by the exact awards, including the sentence under each card.
- The switch is off on a fresh page and after a reload, and no link or saved case holds it. Nothing
  else turns it on or off.
- It changes no name, claim, estate, share, heading or saved case, ends no offer of Undo, and doesn't
  stop the pouring.

**Whose award is adjusted** was left open, and goes by the water. A claimant's next coin comes due
when their vessel holds half of it. A card that's short pays the coins that would come due next if
the water rose. A card that's over takes back those that came due last. Of coins that come due
together, the first listed is paid first. For proportional shares, that's the method of Webster and
Sainte-Laguë.

This keeps the rule that a larger estate never reduces anyone's award, so nobody hands a coin back as
the estate pours. Going by the largest remainders would break it. On claims of 6, 6 and 2, the third
would get 2 coins from an estate of 10, and only 1 from an estate of 11.

The price is that an award can be a coin or more from the exact one, mostly where one large claim
faces several small ones. On claims of 25, 75 and 300 and an estate of 150, the Talmud's 12 1/2,
37 1/2 and 100 are paid as 13, 38 and 99. With this rounding, no choice could both keep that rule and
always stay less than a coin away. A larger award can even get fewer coins than a smaller one. At the
extreme, on seven claims of 1, one of 100 and an estate of 7, the Talmud's card pays each 1/2 as 1,
and the 3 1/2 as 0.

## Your own division

- Each claimant has a field for a share, and an empty one counts as 0. A share is written as awards
  are, with commas optional: 75, 1/2 or 6,666 2/3. It's shown in lowest terms. Anything else, or more
  than the claim, is refused with the reason.
- Until the shares add up to the estate, the section says only how far off they are. Then it runs
  the garment test. In a pair that would change, whoever would gain objects.
- Whenever the shares change, the pair with the largest gain is chosen, the first on a tie.
- What must change hands is the sum of all that anyone is short of their Talmud award.
- Settling gives the chosen pair their garment shares, and leaves the others alone.
- The shares never need a common denominator above 1,000,000,000. A settlement or a typed share that
  would is refused.
- Moving the estate, renaming and saving keep the shares. A claim that's lowered below its share
  brings the share down with it. A new claimant's field is empty, and a removed one's share goes with
  them. Opening a case empties the fields.
- The address and a copied link hold the shares, and a saved case doesn't. A link whose shares break
  one of these rules is damaged.
- On the four cards and by these fields, a figure whose denominator is above 100 also gets a decimal,
  rounded half up to two places. An exact award that stands beside whole coins doesn't.

The ticket left these open, and the owner has since let them stand:

- A 0 that's typed or filled in is a share. So it ends an offer of Undo, and opening a case over it
  makes one. Entering the share that a field already has changes nothing.
- Commas have to be where an award has them, so 12,5 and 0,500 are refused. 1 5/4 is taken as 2 1/4.
- A pair that the student chose stays chosen when the estate, a name or a claim changes, so long as
  no share does. Until they choose, the largest gain is followed.
- What a settlement did stays on the page until the shares, a claim or the chosen pair changes.
- The sentence under a card's vessels gets a decimal too. The section's own sentences don't.

## Undo

- Removing a claimant, opening a case over unsaved claims or over any share, or deleting a case
  offers Undo for ten seconds.
- Undo for a removal or an opening stops any pouring, and gives back the names, claims, order, estate
  and shares that were there just before. The heading is chosen as after any change to the claimants,
  unless the case that was opened is the one that already headed the page.
- Those two offers end, and leave the screen, as soon as a name, a claim or a share changes, or a
  claimant is added or removed. So of two removals in a row, only the second can be undone.
- Opening a case ends the offer for a removal, but not the offer for an earlier opening. Moving the
  estate or saving a case ends neither.
- A claim or a share that's still being typed takes effect as Undo is pressed, and so ends the offer
  first.
- Undo itself counts as a change. So if two openings are on offer, undoing one ends the other.
- None of these ends the offer for a deleted case.
- No notice covers an offer. The offers keep to the foot of the screen, and notices stack above them.
  If there are more than the screen can hold, it's the notices that run off its top.

## The heading above the claims

- Opening a case, saved or classic, heads the page with that case's title. So does saving one, unless
  the browser won't keep it. Only a classic case shows a story.
- Moving the estate, by any means, never changes the heading.
- After a reload, a link, a change to the claimants, or deleting the case that's named (in any tab),
  nothing says which case is meant. The page then chooses among the cases with exactly these names
  and claims. It prefers those with this very estate, then a classic one, then the newest saved,
  which is the first under "Your cases". If there is none, the heading is "A case of your own."
- It chooses again if you undo that deletion, in any tab, unless you've opened or saved a case since.
  It also chooses again if the heading names no case, and Undo or another tab adds one.

## The rules that it keeps

### Proved of the figures

These hold for any claims and estate within the limits. They're about the functions that work the
figures out. No proof says what the page draws, or that it works from the figures that are showing in
its fields.

The exact awards (division.stet, laws.stet and fraction.stet):

- Awards are exact fractions that add up to the estate.
- Nobody gets more than their claim, or less than nothing.
- Under the Talmud's rule, every pair's awards match the garment rule applied to their sum.
- Under every rule, enlarging the estate never reduces anyone's award.
- The other three rules are what their names say. Proportional shares pay everyone the same part of
  their claim. Under equal awards, only someone who is paid in full gets less than another. Under
  equal losses, only someone who gets nothing loses less than another.
- A smaller claim never gets more than a larger one, and equal claims get equal awards.
- A loss is the claim less the award. The part paid is the award over the claim, and the part of the
  estate is the award over the estate. Neither part is more than 1.
- What the largest claimant gets or loses settles everyone's award, in the way that the sentence
  under each set of vessels says. Choosing and writing that sentence is only tested.
- Every fraction is in lowest terms, and two are `==` just when they have the same value.

Whole coins (coins.stet and coin_laws.stet):

- Under every rule, the coins add up to exactly the estate. Nobody gets more than their claim, or less
  than nothing.
- They start from each award's nearest coin, with a half going up. If that's short, coins are only
  added, and if it's over, they're only taken back. So no smaller adjustment would do.
- Of two claimants with the same exact award, the one listed first never gets fewer coins.
- Enlarging the estate never takes a coin from anyone.
- Working out the coins always ends, and never overflows or panics.
- Coins are paid in one order, which is the same for any estate. That it's the order under "Whose award
  is adjusted" is only tested. Nothing keeps an adjusted award within a coin of the exact one.

Favor (favor.stet and laws.stet):

- Someone is favored just when they're paid more than their proportional share. The list of the
  favored has all of them, once each, and nobody else.
- The part that could be paid to everyone is the estate over all the claims. Someone is favored just
  when their part paid is more than that.
- Proportional shares favor nobody, and no rule favors everyone. No rule favors anyone when the
  estate is empty, or pays every claim in full.
- A claimant's best rules are just those that no other rule beats. There's at least one, and none is
  listed twice.

The garment test (garment.stet):

- The garment is the sum of the two awards. Each concession, the contested part, its half and both
  shares are those of the garment rule.
- A pair passes just when those shares are their awards.
- A pair counts as paid in full just when each gets their whole claim. Any other pair that has a
  garment contests some of it.
- The list of pairs has every two claimants, once. The tally of those that pass is only tested.

Working out the awards, the losses, the parts, the favored, the best rules or a pair's working never
overflows or panics.

A student's division (shares.stet, denominators.stet, objections.stet and settling_laws.stet):

- Shares are exact fractions, each within its claim, with a common denominator of no more than
  1,000,000,000. A share or a settlement is refused just when it would break that, and then changes
  nothing. Reading a share's text, and which reason is given, are only tested.
- The shares count as a division just when they add up to the estate. Otherwise the gap is exact.
- A pair has an objection just when the garment rule would change their shares. It's made by the one
  who would gain, and is for that gain. No pair has a larger gain than the one that's chosen first.
  That a tie goes to the first pair is only tested.
- Nobody objects just when the shares are the Talmud's awards, and just then nothing must change
  hands. What must change hands is the sum of all that anyone is short of their Talmud award.
- The rules that are said to give the shares are just those whose awards they are.
- Settling gives a pair their garment shares, and leaves the others alone. The shares then still add
  up to the estate, that pair has no objection, and no more must change hands than before.
- Lowering a claim below its share brings just that share down. Adding or removing a claimant leaves
  the other shares alone.
- Who is favored, and the garment test, are proved for a student's division just as for a rule's.
- Working out the gap, an objection, a settlement or what must change hands never overflows or panics.
- A decimal's number of hundredths is rounded half up. Writing it out is only tested.

The cases (dispute.stet, shelf.stet and heading.stet):

- A dispute has 2 to 8 claimants, and an estate that's no more than they claim. Renaming a claimant,
  or changing a claim, leaves every other name and claim alone.
- Adding a case to a list of saved ones, or removing one, leaves the others as they were. Merging two
  such lists loses none.
- A dispute or a list of saved cases reads back from its JSON as it was. Getting that text into the
  address or the browser's storage, and out again, is only tested.
- The heading never names a case whose names or claims differ from those being divided.
- Moving the estate never changes the heading. A case that was opened or saved keeps it until the
  claimants change or the case is deleted. It's then chosen in the order under "The heading above the
  claims", and again if that case comes back. The heading after undoing an opening or a removal is only
  tested.

### Proved of what the page does

These are in app.stet, cases.stet, study.stet, pouring.stet and vessel_cards.stet. They rest on Stet's
model of a page, which is experimental. Most are about the function behind a control. That the control
reaches that function, with the right claimant, case or figure, is only tested.

Saved cases:

- Only saving, deleting and Undo write to the browser's storage. Only the form saves a case, and only
  the list of saved cases deletes one. This covers every control, including any that's added later.
- A deletion is undone only after Undo was pressed, and for that same case.
- Saving and Undo never ask for a case to be deleted. But each write replaces the whole stored list,
  and that it keeps all the other cases is only tested.

The claims and the estate:

- Setting the estate, changing a name or a claim, adding or removing a claimant, and opening a case
  each make the change that's asked for. All but renaming also stop the pouring.
- Setting the estate keeps the heading. Updating the heading for a change to the saved cases keeps the
  names, claims and estate.
- Pour starts from the present estate, or from empty if that's full. After that, the pouring never
  changes a name, a claim or the heading, or lowers the estate. Its speed, and that it ends full, are
  only tested.
- The switch for whole coins can't write to storage, or call the functions that change a name, a claim,
  the estate, a share or the heading, stop the pouring or end an offer of Undo.

The shares:

- Entering a share, filling or clearing the fields, and settling never change a name, a claim, the
  estate or the heading, or write to storage. If they change a share, they stop the pouring.
- Entering, filling and clearing make the change that's asked for. That "Let them settle" gives the
  chosen pair their garment shares, or does anything at all, is only tested.
- Setting the estate, pouring, renaming, and heading the page with a case that was just saved keep the
  shares. Removing a claimant keeps the others' shares, and opening a case empties the fields. That the
  page keeps the shares when a claim is changed or a claimant is added is only tested.

Undo for a removal or an opening:

- A removal leaves one offer of Undo, which holds the names, claims, order, estate and shares from
  just before it. Opening a case over any share, or over "A case of your own", adds such an offer.
- Undo happens only after it was pressed. If its offer still stands, it gives back exactly what that
  holds, and stops the pouring. If the offer has ended, it changes no name, claim, estate or share.
- Changing a name, a claim or a share, or adding a claimant, ends every offer. Opening a case ends just
  those for a removal. Setting the estate, pouring, and heading the page with a case that was just
  saved end none.

### Only tested

- The awards match the Mishnah's figures, and a textbook method that uses no vessels.
- What the page shows is what was worked out: the written fractions, the sentences, the areas of
  glass and water, the bars, the chart, the garment's steps, and who is favored. The chart's lines
  aren't proved, and drawings use floats.
- The cards show the coins that were worked out, and the exact award just where it differs. The switch
  is off after a reload, isn't in a link or a saved case, and changes nothing else on the page.
- Each control calls the right function with the right values, and the page shows the heading that was
  chosen. Generated sessions compare that with a plain model of the heading's rules.
- Each offer of Undo is on the screen just while it stands, for up to ten seconds. A figure that's
  still being typed takes effect before Undo does. Generated sessions compare the offers with a plain
  model. After every event, the tests also check that Undo for a removal would keep every name, claim
  and share that's on the page, that there's no share while an opening can be undone, and that the
  shares are held to the claims on the page.
- No notice covers an offer of Undo, or pushes it off the screen.
- Objections, the pair that's chosen first, settlements and what must change hands also match a plain
  model, which has the garment rule in another form.
- Links and the browser's storage, including two tabs at once, full storage and damaged data.
  Generated sessions compare two tabs' saved cases, and the stored text, with a plain model.
- A claim or a share that's being typed counts when the slider, the chart or Pour moves the estate, by
  finger or mouse.
- Only a tap on the chart moves the estate by touch. site/test/glide.mjs tries a touch that stops a
  gliding page. All touch is emulated in Chromium, and no real device has been tried.
- The table's labels, bars and numbers, at 38 widths from 320 to 1,400 pixels, with the longest figures
  that the limits allow. A reader whose fonts are much wider than the tests' may see otherwise.
- The layout fits a phone, a tablet and a desk, and a button or the switch can be pressed straight
  after typing.

### Checked as it runs

A dispute that's read from a link or from storage is tested against the limits, and refused if it
breaks one. A link's shares go through the same function as typed ones. A typed claim is tested
against its range. Each write of the saved cases is read back, and the page says "Saved" only if the
stored text can be read and has the case.

## Other things that you'd notice

- An estate that's typed larger than all the claims becomes their total. If the claims fall below
  the estate, it comes down with them and the page says so.
- The reason for a refused claim or estate stays until it's dismissed, or its field changes. A browser
  without CSS anchors has it at the top of the screen, and not above the toasts. That's untried.
- A typed number or share takes effect at Enter, or on leaving its field. If you leave it by pressing
  a button or the switch, that's as the press ends, so it doesn't move away meanwhile.
- When you move the estate, by finger or mouse, the page goes by the claims and shares that their
  fields show. One that's still being typed takes effect first, or is refused with the reason.
- A tap on the chart moves the estate. No other touch there does, such as one that stops a scroll.
- Pouring stops when you change a figure or go into its field, open a case, begin to save one or
  copy a link.
- The address holds the case and the shares, at most half a second behind, so a reload keeps them. A
  damaged link gives the opening case and a notice.
- Saving never replaces a case, even one with the same title. The very same case is kept only once.
- A case that the browser won't keep isn't listed, and the page says so. One that Undo brings back
  is listed even then, in that tab and with a notice, and is written with the tab's next save that
  gets through. A case that the browser won't delete stays listed, and the page says so.
- If the stored cases are damaged while a tab is open, it goes on listing those that it had read, and
  writes them back with its next save or deletion.
- When both of a pair are paid in full, the garment test says that nothing is contested.
- At any width from 320 pixels, the table names each award's rule, and never cuts or splits a number.
  A line may break after an award's whole part, or at its slash.

## How it's built

All four rules are one mechanism. Each gives a claim a vessel of some shape, and the estate is
water that finds one level in all of them. vessels.stet has the shapes and finds the level exactly.
All the files are in site/src.

| | Files |
|-|-|
| The rules, with no vars or views | amounts, fraction, vessels, division, garment, laws, favor, dispute, shelf, heading |
| The same, for a student's division | denominators, shares, objections, settling_laws |
| The same, for whole coins | coins, coin_laws |
| Geometry and words | glassware, growth, wording, notation, classics |
| State | study, pouring, cases, address, presses |
| Views | app and the rest, most with a style sheet beside them |

presses.stet sends a field one event, `focusout`, so that Stet refuses a bad figure when a finger moves
the estate. Stet counts sending any event as `browser.Navigation`, which the page has no other use for.

It uses Stet's look, icons, data table, tabs, dialog and toasts. Three parts that might have fitted
were left. The range slider has two thumbs, and the estate needs one. Tooltips would only repeat
the names that each case's card lists. There are too few commands to need shortcuts.
