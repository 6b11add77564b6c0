# Dividing a Contested Estate

This is a study page for a class on estates that can't cover their debts. You say what each person
claims and how much there is, and it shows who gets what under four rules: proportional shares,
equal awards, equal losses, and Aumann and Maschler's reading of the Talmud. Each rule is drawn as a
set of linked vessels, which fill as the estate grows.

The Talmud's rule extends the contested garment, where two claimants each take what the other
concedes and halve the rest. You can check that for any pair, see whom each rule favors, or try a
division of your own, hear who objects, and let them settle. Six cases come with the page, and you
can save your own in the browser or copy a link to one.

## Start it, and divide an estate

The page is written in Stet, and has no server of its own. With Stet and Node 22.15 or later
installed, run this in the project's folder:

    stet run --watch

Open http://127.0.0.1:8080. The page starts with three wives who claim 100, 200 and 300. Type 400 in
the field marked "Estate", and press Enter. The four cards then give these awards:

| Claimant | Claim | Proportional | Equal awards | Equal losses | Talmud |
|-|-|-|-|-|-|
| First wife | 100 | 66 2/3 | 100 | 33 1/3 | 50 |
| Second wife | 200 | 133 1/3 | 150 | 133 1/3 | 125 |
| Third wife | 300 | 200 | 150 | 233 1/3 | 225 |

Now change a claim, slide the estate, or press Pour.

## What is proved, and what is only tested

The awards are proved, for any claims and estate within the page's limits. They are exact
fractions that add up to the estate, nobody gets more than their claim, and a larger estate never
reduces an award. Under the Talmud's rule, every pair's awards match the garment rule. There are
also proofs about whole coins, objections, settling, and the functions behind Undo and saving.

What the page draws is only tested. So are its wording and layout, links, the browser's storage, and
whether each control calls the right function. Stet's pages are experimental, and this one has been
tried only in Chromium. [The full lists](#the-proofs-and-tests-in-full) come after the rules.

## The page's rules

The owner has accepted the limits and trade-offs that these name.

### The claims and the estate

- There are 2 to 8 claimants. A claim is a whole number from 1 to 1,000,000, and a name's field
  takes up to 30 characters. A new claimant starts with the last one's claim.
- The estate is whole, and no more than all the claims. One that's typed larger becomes their total.
  If the claims fall below it, it comes down with them and the page says so.
- The reason for a refused claim or estate stays until it's dismissed, or its field changes.
- A tap on the chart moves the estate. No other touch there does, such as one that stops a scroll.
- A swipe that starts on the slider may move the estate. So may a double click on Open, if the
  slider comes under the pointer.
- Pouring stops when you change a figure or go into its field, open a case, begin to save one or
  copy a link.

### Typing a figure

- A typed number or share takes effect at Enter, or on leaving its field. If you leave it by
  pressing a button or the switch, that's as the press ends, so it doesn't move away meanwhile.
- When you move the estate, by finger or mouse, a claim or a share that's still being typed takes
  effect first, or is refused with the reason.

### The awards, the table and the garment test

- On the four cards, in the sentences under them and by the fields for shares, a figure whose
  denominator is above 100 also gets a decimal, rounded half up to two places. It may round to a
  whole, as in "599/600 ≈ 1.00". The sentences under "Try your own division" get none.
- A rule "favors" whoever it pays more than their proportional share, so proportional shares favor
  nobody. The table also gives each claimant's best rule.
- At any width from 320 pixels, the table names each award's rule, and never cuts or splits a
  number. A line may break after an award's whole part, or at its slash.
- When both of a pair are paid in full, the garment test says that nothing is contested.

### Whole coins

- While the switch "Whole coins" is on, each of the four cards gives its awards in whole coins, and
  pays out exactly the estate.
- Each exact award is rounded to the nearest coin, and a half up. A card that would then pay out too
  much or too little is adjusted by as few coins as it takes. Of two claimants with the same exact
  award, the one listed first never gets fewer coins.
- Where the coins differ from the exact award, that stays beside them in parentheses, with no
  decimal. Everything else on the page goes by the exact awards, including the sentence under each
  card.
- The switch is off on a fresh page and after a reload, and no link or saved case holds it. Nothing
  else turns it on or off.
- It changes no name, claim, estate, share, heading or saved case, ends no offer of Undo, and
  doesn't stop the pouring.

**Whose award is adjusted** goes by the water. A claimant's next coin comes due when their vessel
holds half of it. A card that's short pays the coins that would come due next if the water rose. A
card that's over takes back those that came due last. Of coins that come due together, the first
listed is paid first. For proportional shares, that's the method of Webster and Sainte-Laguë.

So whole coins never fall as the estate grows, which matters more than staying close to the exact
awards, or in their order. Going by the largest remainders would break that. On claims of 6, 6 and
2, the third would get 2 coins from an estate of 10, and only 1 from an estate of 11.

The price is that an award can be a coin or more from the exact one, mostly where one large claim
faces several small ones. On claims of 25, 75 and 300 and an estate of 150, the Talmud's 12 1/2,
37 1/2 and 100 are paid as 13, 38 and 99. With this rounding, no choice could both never fall and
always stay less than a coin away. A larger award can even get fewer coins than a smaller one. On
seven claims of 1, one of 100 and an estate of 7, the Talmud's card pays each 1/2 as 1, and the
3 1/2 as 0.

### Your own division

- Each claimant has a field for a share, and an empty one counts as 0. A share is written as awards
  are: 75, 1/2 or 6,666 2/3. It's shown in lowest terms, and 1 5/4 is taken as 2 1/4. Commas are
  optional, but have to be where an award has them, so 12,5 and 0,500 are refused.
- Any other text, or more than the claim, is refused with the reason. Entering the share that a
  field already has changes nothing. A 0 that's typed or filled in is a share, for Undo too.
- The shares never need a common denominator above 1,000,000,000. A settlement or a typed share that
  would is refused.
- Until the shares add up to the estate, the section says only how far off they are. Then it runs
  the garment test. In a pair that would change, whoever would gain objects.
- The pair with the largest gain is chosen, the first on a tie, until the student chooses one. Their
  choice outlasts a new estate, name or claim, so long as no share changes.
- What must change hands is the sum of all that anyone is short of their Talmud award.
- Settling gives the chosen pair their garment shares, and leaves the others alone. What it did
  stays on the page until the shares, a claim or the chosen pair changes. It may only approach the
  Talmud's division, until the fractions grow too fine.
- Moving the estate, renaming and saving keep the shares. A claim that's lowered below its share
  brings the share down with it. A new claimant's field is empty, and a removed one's share goes
  with them. Opening a case empties the fields.

### Undo

- Removing a claimant, opening a case over unsaved claims or over any share, or deleting a case
  offers Undo for ten seconds. Nothing else does.
- Undo for a removal or an opening stops any pouring, and gives back the names, claims, order,
  estate and shares that were there just before.
- Undo never takes away newer work. Those two offers end, and leave the screen, as soon as a name, a
  claim or a share changes, or a claimant is added or removed. So of two removals in a row, only the
  second can be undone.
- Opening a case ends the offer for a removal, but not the offer for an earlier opening. Moving the
  estate or saving a case ends neither.
- A claim or a share that's still being typed takes effect as Undo is pressed, and so ends the offer
  first.
- Undo itself counts as a change. So if two openings are on offer, undoing one ends the other.
- None of these ends the offer for a deleted case. A case that Undo brings back goes first, and
  counts as the newest.
- No notice covers an offer. The offers keep to the foot of the screen, and notices stack above
  them. If there are more than the screen can hold, it's the notices that run off its top.

### The heading above the claims

- Opening a case, saved or classic, heads the page with that case's title. So does saving one,
  unless the browser won't keep it.
- Only a classic case shows a story, and that is true at any estate. One that names an estate gives
  it as the source's, and not as the one on the page.
- Moving the estate, by any means, never changes the heading.
- After a reload, a link, a change to the claimants, or deleting the case that's named (in any tab),
  nothing says which case is meant. The page then chooses among the cases with exactly these names
  and claims. It prefers those with this very estate, then a classic one, then the newest saved,
  which is the first under "Your cases". If there is none, the heading is "A case of your own."
- It chooses in the same way after Undo for a removal or an opening, unless the case that was opened
  is the one that already headed the page.
- It chooses again if you undo the deletion of the case that was named, in any tab, unless you've
  opened or saved a case since. It also chooses again if the heading names no case, and Undo or
  another tab adds one.

### Saved cases

- A saved case holds a title of up to 60 characters, the names, the claims and the estate, but no
  shares.
- Saving never replaces a case, even one with the same title. The very same case is kept only once.
- A case that the browser won't keep isn't listed, and the page says so. One that Undo brings back
  is listed even then, in that tab and with a notice, and is written with the tab's next save that
  gets through. A case that the browser won't delete stays listed, and the page says so.
- If the saved cases can't be read, the page says so, and offers no way to recover them. The next
  save sets their text aside in the browser, where the page never shows it.
- If they're damaged while a tab is open, it goes on listing those that it had read, and writes them
  back with its next save or deletion.

### Links

- The address holds the case and the shares, at most half a second behind, so a reload keeps them. A
  copied link holds the same. If the browser won't copy it, the page says that it's in the address
  bar.
- A damaged link gives the opening case and a notice. A link whose shares break a rule under "Your
  own division" is damaged.

### Language, sources and known limits

- The page is in English for now, and quotes the Mishnah in Hebrew. Names and titles may be in
  either.
- The quotations stay, though they, their translations and their attributions haven't been checked
  against printed editions.
- The site has to be served at the top of its address, and not from a folder.
- With forced colors, the bars and the cloth vanish, and the figures stay.
- A browser without CSS anchors has the reason for a refused claim or estate at the top of the
  screen, and not above the toasts. That's untried.

## The proofs and tests in full

### Proved of the figures

These are about the functions that work the figures out, for any claims and estate within the
limits. No proof says what the page draws, or that it works from the figures that are showing in its
fields.

The exact awards (division.stet, laws.stet and fraction.stet):

- Awards are fractions in lowest terms, add up to the estate, and lie between nothing and the claim.
- Under every rule, a larger estate never reduces an award, and a smaller claim never gets more than
  a larger one. Equal claims get equal awards.
- The Talmud's rule keeps the garment rule for every pair. Proportional shares pay everyone the same
  part of their claim. Under equal awards, only someone who is paid in full gets less than another.
  Under equal losses, only someone who gets nothing loses less than another.
- Each loss, part of a claim and part of the estate is exact, and neither part is more than 1.
- The largest claimant's award settles everyone's, as the sentence under each card says. Choosing
  and writing that sentence is only tested.

Whole coins (coins.stet and coin_laws.stet):

- The coins add up to the estate, lie between nothing and the claim, and never fall as the estate
  grows.
- They're the nearest coins, adjusted as little as possible, and a tie favors the first listed.
- They're paid in one order at any estate. That it's the order under "Whose award is adjusted" is
  only tested.

Favor and the garment test, for a rule's division or a student's (favor.stet, laws.stet and
garment.stet):

- The favored are just those who are paid more than their proportional share. No rule favors
  everyone, and none favors anyone when the estate is empty or full.
- A claimant's best rules are just those that no other beats, and there's at least one.
- Each figure in a pair's working is the garment rule's, and they pass just when it gives their
  awards. A pair with a garment contests some of it, unless both are paid in full.
- Every pair is listed once. The tally of those that pass is only tested.

A student's division (work.stet, balance.stet, denominators.stet, objections.stet and
settling_laws.stet):

- The shares stay within the claims and the limit on denominators. A share or a settlement is
  refused just when it would break that, and then changes nothing. Reading a share's text, and which
  reason is given, are only tested.
- Lowering a claim below its share brings just that share down. Adding or removing a claimant leaves
  the other shares alone.
- The shares count as a division just when they add up to the estate. Otherwise the gap is exact.
- Who objects, their gain and what must change hands are as defined above. The rules that are said
  to give the shares are just those that do. No pair has a larger gain than the one that's chosen
  first. That a tie goes to the first is only tested.
- Nobody objects just when the shares are the Talmud's awards, and just then nothing must change
  hands.
- Settling gives just that pair their garment shares. The shares then still add up to the estate,
  the pair has no objection, and no more must change hands than before.
- A decimal's hundredths are rounded half up. Writing it out is only tested.

Working out the awards, losses, parts, coins, favored, best rules, a pair's working, the gap, an
objection, a settlement or what must change hands never overflows or panics. Working out the coins
always ends.

The cases (dispute.stet, shelf.stet and heading.stet):

- A dispute has 2 to 8 claimants, and an estate that's no more than they claim. Changing one name or
  claim leaves the others alone.
- Adding or removing a saved case leaves the others in its list, and merging two lists loses none.
- A dispute or such a list reads back from its JSON as it was.
- The heading never names a case with other names or claims. A case that was opened or saved keeps
  it until the claimants change or the case is deleted. It's then chosen in the order given above,
  and again if that case comes back. The heading after undoing an opening or a removal is only
  tested.

### Proved of what the page does

These are in app.stet, cases.stet, study.stet, settling.stet, pouring.stet and vessel_cards.stet.
They rest on Stet's model of a page, which is experimental, and most are about the function behind a
control.

- Only saving, deleting and Undo write to the browser's storage. Only the form saves a case, and
  only the list of saved cases deletes one. This covers any control that's added later.
- Undo happens only after it was pressed, and a deletion's is for that same case. Saving and Undo
  never ask for a case to be deleted. That each write keeps all the other cases is only tested.
- Setting the estate, changing a name or a claim, adding or removing a claimant, and opening a case
  each make the change that's asked for. All but renaming also stop the pouring.
- Setting the estate keeps the heading. Updating the heading for a change to the saved cases keeps
  the names, claims, estate and shares.
- Pour starts from the present estate, or from empty if that's full. After that, it never changes a
  name, a claim or the heading, or lowers the estate. Its speed, and that it ends full, are only
  tested.
- The switch for whole coins can't write to storage, or call the functions that change the dispute,
  a share or the heading, stop the pouring or end an offer of Undo for a removal or an opening.
- Entering, filling, clearing and settling the shares leave the dispute, the heading and storage
  alone, and stop the pouring if they change a share. The first three make the change that's asked
  for. That "Let them settle" settles the chosen pair, or does anything at all, is only tested.
- Setting the estate, pouring, renaming, and heading the page with a case that was just saved keep
  the shares. A removal keeps the others' shares, and an opening empties the fields. That the page
  keeps the shares when a claim is changed or a claimant is added is only tested.
- A removal leaves one offer of Undo, which holds the dispute and the shares from just before it.
  Opening a case over any share, or over "A case of your own", adds such an offer. If that still
  stands, Undo gives back exactly what it holds and stops the pouring, and otherwise changes no name
  or figure.
- Changing a name, a claim or a share, or adding a claimant, ends all those offers. An opening ends
  just those for a removal. Setting the estate, pouring, and heading the page with a case that was
  just saved end none.

### Only tested

- The awards match the Mishnah's figures, and a textbook method that uses no vessels. Objections and
  settlements match a plain model, which has the garment rule in another form.
- What the page shows is what was worked out: the fractions, coins, sentences, vessels, bars, chart,
  garment's steps and heading. The chart's lines aren't proved, and drawings use floats.
- Each control calls the right function with the right values, even straight after typing. No link,
  saved case or reload keeps the switch on.
- How long a chosen pair, a notice or an offer of Undo stays, and that no notice covers an offer.
  After every event, the tests also check that no standing offer would take away a share, and that a
  removal's would keep every name and claim.
- Links and the browser's storage, including two tabs at once, full storage, damaged data and a
  browser that won't copy. Generated sessions compare the heading, Undo and the saved cases with
  plain models.
- Touch, including one that stops a gliding page. It's all emulated, and no real device has been
  tried.
- The layout fits a phone, a tablet and a desk. The table is tried at 38 widths from 320 to 1,400
  pixels, with the longest figures. A reader whose fonts are much wider than the tests' may see
  otherwise.

### Checked as it runs

A dispute from a link or from storage is refused if it breaks a limit, and so is a typed claim. A
link's shares go through the same function as typed ones. Each write of the saved cases is read
back, and the page says "Saved" only if the stored text can be read and has the case.

## Working on it

    stet prove            # proves the claims
    stet test             # runs the tests, some of them in Chromium
    stet test --scripts   # also runs site/test, which needs node and chromium on the PATH
    stet release          # writes the site to site/dist

All four rules are one mechanism. Each gives a claim a vessel of some shape, and the estate is water
that finds one level in all of them. vessels.stet has the shapes and finds the level exactly.

A `Work` is a dispute and the student's shares. study.stet holds the page's, with its heading, and
makes every change to them. These files are all in site/src:

| | Files |
|-|-|
| The rules, with no vars or views | amounts, fraction, vessels, division, garment, laws, favor, dispute, shelf, heading |
| The same, for a student's division | work, balance, denominators, objections, settling_laws |
| The same, for whole coins | coins, coin_laws |
| Geometry and words | glassware, growth, wording, notation, classics |
| State, and the browser | study, offers, settling, pouring, cases, address, presses, warnings |
| Views, most with a style sheet | app, case_strip, claims_editor, estate_bar, vessel_cards, comparison, close_up, growth_chart, garment_test, own_division, share_fields, casebook, case_card, sources, undo_offers, labels |

A file's tests are in the .tests file of the same name, and they share helpers.tests. A press
straight after typing is tested in presses.tests, whatever the control, and the switch in
whole_coins.tests. heading_sessions.tests, shelf_sessions.tests and undo_sessions.tests play
generated sessions against plain models. The scripts in site/test drive Chromium for what a page
test can't do. Keep each model and spec function apart from the code that it checks, even where they
look alike.

presses.stet sends a field one event, `focusout`, so that Stet refuses a bad figure when a finger
moves the estate. Stet counts sending any event as `browser.Navigation`, which the page has no other
use for.

It uses Stet's look, icons, data table, tabs, dialog and toasts. Three parts that might have fitted
were left. The range slider has two thumbs, and the estate needs one. Tooltips would only repeat the
names that each case's card lists. There are too few commands to need shortcuts.
