# Reviews

Nothing below is still open. Each bug has been fixed, or is under "What the owner has settled" in
README.md, as are the answers to the questions.

## 2027-01-09, at f3d068f

### Bugs

**1. On a touch screen, a claim that's typed and followed by the slider isn't used.**

- **Input.** On a fresh page on a phone or a tablet, tap C's claim and type 150 over the 300. Without
  pressing Enter, drag the estate's slider to its end with a finger, or tap it there.
- **Right answer.** The claims are 100, 200 and 150, the slider ends at 450, and C gets 150. That's what
  the same steps give with a mouse. SPEC.md has students set the claims and then slide the estate, and
  says that nobody gets more than their claim. README.md says that a typed number takes effect on
  leaving its field.
- **What it did.** C's field shows 150, but the estate goes to 600, and all four cards award C 300 and
  say "Every claim is paid in full." There's no notice. It stays so, however the slider is moved, until
  something else is tapped. A reload meanwhile puts the claim back to 300.
- A share does the same. Type 50 for A and slide the estate to 300, and the section says that 300 is
  still to be given out, and not 250.
- Seen in Chromium with touch emulated, at 390 and 1024 pixels wide, and not on a real device. In a page
  test, `add_touch_screen()`, `type("Claim of C", "150")` and `tap("Slide the estate")` show it: the
  marks still say "all, 600".

**2. A double click on Open can open a case at the wrong estate.** This one is small.

- **Input.** In a window of 1366 by 768, scroll until the Open button of "Jacob’s four sons" is 272
  pixels from the top, and double-click it. It takes the button being where the slider will be once the
  page is back at its top. A double tap at 390 by 800, with the button 725 pixels down, does it too.
- **Right answer.** The case opens at its estate of 120, where the Talmud gives 55, 30, 20 and 15. A
  double click on Remove or Delete acts just once, and so does one on Open at other heights.
- **What it did.** It showed "Jacob’s four sons" at an estate of 154, with 89, 30, 20 and 15, and no
  notice. On the phone the estate was 220.

### For the owner to decide

README.md allows each of these, and each was seen.

- **Should whole coins ever pay a larger award less than a smaller one?** It takes only three ordinary
  claims. On 25, 25 and 300 and an estate of 38, the Talmud's 12 1/2, 12 1/2 and 13 are paid as 13, 13
  and 12, so whoever is owed 300 gets the least. 13, 12 and 13 would meet the ticket too.
- **Should coins stay within one of the exact award wherever they can?** On 25, 75 and 300 at 150, an
  exact 100 is paid as 99. On seven claims of 1 and one of 100, at 7, an exact 3 1/2 is paid as 0.
  README.md is right that no method can always stay close and never fall: a search found none for the
  Talmud on claims of 1, 1, 2 and 2. But for both of these examples it found one that does.
- **Should more slips have an Undo?** "Clear" and the "Fill in" buttons replace a student's shares for
  good. So does a mistyped claim: with shares of 50, 75 and 75, entering 30 for C's claim and then 300
  leaves C's share at 30, with no notice. Of two claimants removed in a row, the first is gone for good.

### What was tried

All of it was on the built page in Chromium, with a mouse, keys and emulated touch. Nothing else was found.

- 300 generated disputes of 2 to 8 claims up to 1,000,000, with many ties, each at eight estates that
  include empty, half and full. The cards, decimals and table matched a separate model in exact
  fractions, and the coins kept the ticket's rules and never fell. So did about 1,600 settlements, with
  their objections, of which 21 met the limit on fractions and were then reloaded.
- Odd text in claims, the estate and shares. Names with Hebrew, emoji, quotes, `&`, `#` and `%`, through
  a copied link. Damaged links, and links past the limits.
- Double clicks and taps on Open, Delete, Remove, Add, Save case and Undo. A typed figure followed by the
  slider, the chart, the switch or Undo. A drag that ends off the chart, and the wheel over a field.
- Eight deletions at once, Undo among many notices, 300 saved cases, no storage at all, and going back to
  the page after another tab has saved. Eight large claims in whole coins, at 320, 700 and 800 pixels.

## 2027-01-09, at 55b6157

A second look at the same code, in places that the review above didn't try. Its two bugs are still open.
No award was found to be wrong. Touch was emulated in Chromium, and no real device was used.

### Bugs

**1. On a phone, the notice for a refused claim hides Undo, so a deleted case can be lost.**

- **Input.** At 390 by 800, save a case. Type 0 for A's claim and tap outside the field, which goes back
  to 100 and puts up a black notice. Leave that, and at once or a minute later, delete the saved case.
- **Right answer.** "Deleted …" shows with its Undo. README.md says that deleting a case offers Undo for
  ten seconds, and that an offer is on the screen while it stands.
- **What it did.** "Claim of A: Value must be greater than or equal to 1." covered the offer completely,
  button and all. Nothing showed that there was one, and ten seconds later the case was gone for good.
- The notice doesn't time out. Dismiss, a good claim for A, or opening a case takes it away, but changing
  B's claim doesn't. It hides the Undo for a removed claimant too, and an estate of 12.5 brings it on as
  well. It covered Undo at 360, 390 and 430 pixels wide, and not at 768 or more.

**2. From 640 to 768 pixels wide, the table loses the label "Proportional".**

- **Input.** Open a fresh page at 768 by 1024, as on an upright tablet, or in half of a laptop's screen at
  683. Scroll to "Whom does each rule favor?".
- **Right answer.** Each award has its rule's name, and a claimant's four bars and notches line up, as
  they do at 639. README.md says that the layout fits a tablet.
- **What it did.** The word "Proportional" is nowhere to be seen in the table. The first wife's 33 1/3
  stands straight under "Claim", with no label of its own, and so does everyone's. That bar starts 112
  pixels left of the other three and is longer, so they can't be compared. The second wife gets 66 2/3
  under both of the first two rules, and the two bars end in different places.
- In a page test, after `resize(700, 800)`, the first row's first two `.award` boxes start at 52 and 164.

**3. A finger that stops a scroll on the chart moves the estate.** This one is small.

- **Input.** On a fresh page at 390 by 800, flick the page along toward "As the estate grows". While it's
  still gliding, stop it with a touch that lands on the chart, 300 pixels from the left of the screen.
- **Right answer.** The page stops, and the estate stays at 200. The same touch on a button doesn't press
  it, and a swipe that starts on the chart only scrolls.
- **What it did.** The estate became 528, in six tries out of six, with no notice and no Undo.

**4. On a tablet, the table cuts the largest figures.** This one is small too.

- **Input.** On a touch screen 820 pixels wide, enter claims of 1,000,000, 999,983 and 750,019, and an
  estate of 2,000,001.
- **Right answer.** The table gives A's claim as 1,000,000, and A's proportional award as 727,272
  772,728/1,375,001. These are within the limits.
- **What it did.** The claim reads "1,000,…". The award's fraction reads "772,728/1,375,0", with "01" on the
  next line. With eight large claims, numbers broke in the middle from about 776 to 930 pixels.

### For the owner to decide

- **Should settling say when it won't get there?** README.md allows this, but it takes no odd input. Open
  the three wives at 100, fill in equal losses, and keep pressing "Let them settle". The 32nd press says
  that the fractions have grown too fine, and someone still objects. "The bakery closes" ends that way
  from all three of the other rules. Nothing tells a student that settling may only approach the Talmud's
  division.
- **Should a scroll that starts on the slider move the estate?** On a phone, a swipe straight up from the
  slider scrolled the page, and took the estate from 200 to 525. Chromium's plain slider does the same,
  but this one runs across the screen and stays in view.
- **Will the site be served from a folder?** Under an address such as /class/, the page is blank, since it
  asks for its script at /assets/. README.md doesn't say that it needs the top of a site.
- **Do high-contrast colors matter?** With forced colors on, the garment's cloth, the bars in the table and
  on the cases' cards, and the slider's track all vanish. The figures stay.

### What was tried

All of it was on the released page in Chromium. Nothing else was found.

- About 1,600 random steps with a mouse and with touch, many of them pressing a button with a figure still
  being typed. After each, a separate model checked the page against its fields: the areas of glass and
  water, the cards' sentences, the table, the chart's lines and dots, both garment tests with their steps
  and cloth, and whom each case's card favors. Reloads among them kept the claims, shares and saved cases.
- Back to the page, with and without the browser's cache of pages, and with a slow script. Storage that
  another tab clears.
- Enter held on Remove, Delete and Save. Arrow keys, a field's spinner, Ctrl+Z after a removal, Undo by F8
  and over the dialog, and a name typed through an input method.
- Double clicks and taps on Save case, Save, Cancel and Other cases, at nine sizes. Swiping and pinching on
  the chart. Shares of up to 60 digits, and around 2^53 and 2^63.
- Widths from 320 to 1,400, for sideways scrolling and broken numbers. Hebrew names with digits and
  brackets, dark mode, and printing.
