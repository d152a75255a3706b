# Reviews

## 2027-01-08, at d570384

Two small bugs, both in unusual conditions. None was found in ordinary play.

**Tried,** on the served page in Chromium:

- 40 random shared burns of 1 to 8 laws, against a separate model: a trial's figures, the verdict, the moves, a repeated theory, solving, and the link of a draft started from each. All agreed.
- Odd names (40 and 41 emoji, accents, right-to-left and control characters, half a surrogate pair), and odd or damaged links.
- A double click and a double tap on "Remove this burn" where "Remove" appears under the pointer. The question stayed open.
- The A key in a menu and behind a dialog, removing a middle condition, filtering the notes, two tabs, and 14 damaged saves.
- A save with 999 burns, 100 shared ones, 200 trials, 200 judged theories and all 336 findings. It opened in under a second, and no click took over 0.3 s.

### Bugs

**1. Damage to a field's name in the save loses work, and the player isn't told.**

- Input: take a clue on Cinder Flat and on Whorl Ridge. In local storage's `notebook`, change `work_by_burn` to `work_by_burm`, and open the page.
- Right answer: the notice "Your saved work was damaged…", and a copy under `notebook.unread`, as README.md promises for damage. Its exception is for a valid value that replaces another, and here the values are intact and go unread.
- What it did: both burns were back at 0 moves, with no notice. The next move saved over the old work, and made no `notebook.unread`. The old text was left only under `notebook.replaced`, which README.md doesn't mention.
- Likewise, with no notice: `"study"` to `"stud"` loses a burn's moves and findings, `"trials"` to `"trails"` its trials, and `"deck"` to `"dack"` its cards.

**2. Undo brings a card back from a shared burn that another tab has removed.**

- Input: in tab A, open `#AwgAAADAAABgdAAAFoNUd28gU3RlcA774378a4` or any shared burn, write "Ashfern sprouts beside exactly 2 ferns", and discard it. In tab B, remove that burn and open its link again. Press "Undo" in tab A, within the 10 seconds that it's offered.
- Right answer: no cards. README.md says that removing "erases the burn and its work for good", and links.tests expects no cards after the same steps in one tab.
- What it did: the reopened burn had the old card.

### For the owner to decide

The first three are gaps that README.md names.

- **A save that lacks just its last character loses everything:** every burn and the draft. So does one with `burn_number` written twice. The player is told and the text is kept, but the page has no way to get the work back. Should it salvage more, or offer the copy?
- **You can't revise your own burn until you've solved it.** If you've replaced its draft and forgotten its laws, you have to work them out as anyone else would. This is README.md's open question.
- **A link gives its laws to anyone who decodes it.** It's plain base64 with a checksum, and a few lines of script made working links.
- **All tabs are on the same burn.** Opening a friend's link in a new tab also takes the old tab from Cinder Flat to that burn, with no notice. No work is lost, but the next move there is made on the new burn. README.md doesn't say so.

### What's called proved

Two slips, made together in a scratch copy, left all 156 claims proved. One replaced a draft that had work without asking. The other restarted the new draft's card ids, so that Undo could no longer tell an old card from a new one. The committed code has neither slip, but README.md read as if both were ruled out, so it's corrected in the next commit.
