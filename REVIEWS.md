# Reviews

## 2027-01-09, at f3d068f

### Bugs

**1. On a touch screen, a claim that's typed and followed by the slider isn't used.**

- **Input.** On a fresh page on a phone or a tablet, tap C's claim and type 150 over the 300. Without
  pressing Enter, drag the estate's slider to its end with a finger, or tap it there.
- **Right answer.** The claims are 100, 200 and 150, the slider ends at 450, and C gets 150. That's what
  the same steps give with a mouse. SPEC.md has students set the claims and then slide the estate, and
  says that nobody gets more than their claim. README.md says that a typed number takes effect on
  leaving its field.
- **What it did.** C's field shows 150, but the estate goes to 600, and all four cards award C 300 and
  say "Every claim is paid in full." There's no notice. It stays so, however the slider is moved, until
  something else is tapped. A reload meanwhile puts the claim back to 300.
- A share does the same. Type 50 for A and slide the estate to 300, and the section says that 300 is
  still to be given out, and not 250.
- Seen in Chromium with touch emulated, at 390 and 1024 pixels wide, and not on a real device. In a page
  test, `add_touch_screen()`, `type("Claim of C", "150")` and `tap("Slide the estate")` show it: the
  marks still say "all, 600".

**2. A double click on Open can open a case at the wrong estate.** This one is small.

- **Input.** In a window of 1366 by 768, scroll until the Open button of "Jacob’s four sons" is 272
  pixels from the top, and double-click it. It takes the button being where the slider will be once the
  page is back at its top. A double tap at 390 by 800, with the button 725 pixels down, does it too.
- **Right answer.** The case opens at its estate of 120, where the Talmud gives 55, 30, 20 and 15. A
  double click on Remove or Delete acts just once, and so does one on Open at other heights.
- **What it did.** It showed "Jacob’s four sons" at an estate of 154, with 89, 30, 20 and 15, and no
  notice. On the phone the estate was 220.

### For the owner to decide

README.md allows each of these, and each was seen.

- **Should whole coins ever pay a larger award less than a smaller one?** It takes only three ordinary
  claims. On 25, 25 and 300 and an estate of 38, the Talmud's 12 1/2, 12 1/2 and 13 are paid as 13, 13
  and 12, so whoever is owed 300 gets the least. 13, 12 and 13 would meet the ticket too.
- **Should coins stay within one of the exact award wherever they can?** On 25, 75 and 300 at 150, an
  exact 100 is paid as 99. On seven claims of 1 and one of 100, at 7, an exact 3 1/2 is paid as 0.
  README.md is right that no method can always stay close and never fall: a search found none for the
  Talmud on claims of 1, 1, 2 and 2. But for both of these examples it found one that does.
- **Should more slips have an Undo?** "Clear" and the "Fill in" buttons replace a student's shares for
  good. So does a mistyped claim: with shares of 50, 75 and 75, entering 30 for C's claim and then 300
  leaves C's share at 30, with no notice. Of two claimants removed in a row, the first is gone for good.

### What was tried

All of it was on the built page in Chromium, with a mouse, keys and emulated touch. Nothing else was found.

- 300 generated disputes of 2 to 8 claims up to 1,000,000, with many ties, each at eight estates that
  include empty, half and full. The cards, decimals and table matched a separate model in exact
  fractions, and the coins kept the ticket's rules and never fell. So did about 1,600 settlements, with
  their objections, of which 21 met the limit on fractions and were then reloaded.
- Odd text in claims, the estate and shares. Names with Hebrew, emoji, quotes, `&`, `#` and `%`, through
  a copied link. Damaged links, and links past the limits.
- Double clicks and taps on Open, Delete, Remove, Add, Save case and Undo. A typed figure followed by the
  slider, the chart, the switch or Undo. A drag that ends off the chart, and the wheel over a field.
- Eight deletions at once, Undo among many notices, 300 saved cases, no storage at all, and going back to
  the page after another tab has saved. Eight large claims in whole coins, at 320, 700 and 800 pixels.
