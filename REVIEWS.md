# Reviews

## 2027-01-08, at d570384

Two small bugs, both in unusual conditions. None was found in ordinary play.

**Tried,** on the served page in Chromium:

- 40 random shared burns of 1 to 8 laws, against a separate model: a trial's figures, the verdict, the moves, a repeated theory, solving, and the link of a draft started from each. All agreed.
- Odd names (40 and 41 emoji, accents, right-to-left and control characters, half a surrogate pair), and odd or damaged links.
- A double click and a double tap on "Remove this burn" where "Remove" appears under the pointer. The question stayed open.
- The A key in a menu and behind a dialog, removing a middle condition, filtering the notes, two tabs, and 14 damaged saves.
- A save with 999 burns, 100 shared ones, 200 trials, 200 judged theories and all 336 findings. It opened in under a second, and no click took over 0.3 s.

### Bugs

**1. Damage to a field's name in the save loses work, and the player isn't told.**

- Input: take a clue on Cinder Flat and on Whorl Ridge. In local storage's `notebook`, change `work_by_burn` to `work_by_burm`, and open the page.
- Right answer: the notice "Your saved work was damaged…", and a copy under `notebook.unread`, as README.md promises for damage. Its exception is for a valid value that replaces another, and here the values are intact and go unread.
- What it did: both burns were back at 0 moves, with no notice. The next move saved over the old work, and made no `notebook.unread`. The old text was left only under `notebook.replaced`, which README.md doesn't mention.
- Likewise, with no notice: `"study"` to `"stud"` loses a burn's moves and findings, `"trials"` to `"trails"` its trials, and `"deck"` to `"dack"` its cards.

**2. Undo brings a card back from a shared burn that another tab has removed.**

- Input: in tab A, open `#AwgAAADAAABgdAAAFoNUd28gU3RlcA774378a4` or any shared burn, write "Ashfern sprouts beside exactly 2 ferns", and discard it. In tab B, remove that burn and open its link again. Press "Undo" in tab A, within the 10 seconds that it's offered.
- Right answer: no cards. README.md says that removing "erases the burn and its work for good", and links.tests expects no cards after the same steps in one tab.
- What it did: the reopened burn had the old card.

### For the owner to decide

The first three are gaps that README.md names.

- **A save that lacks just its last character loses everything:** every burn and the draft. So does one with `burn_number` written twice. The player is told and the text is kept, but the page has no way to get the work back. Should it salvage more, or offer the copy?
- **You can't revise your own burn until you've solved it.** If you've replaced its draft and forgotten its laws, you have to work them out as anyone else would. This is README.md's open question.
- **A link gives its laws to anyone who decodes it.** It's plain base64 with a checksum, and a few lines of script made working links.
- **All tabs are on the same burn.** Opening a friend's link in a new tab also takes the old tab from Cinder Flat to that burn, with no notice. No work is lost, but the next move there is made on the new burn. README.md doesn't say so.

### What's called proved

Two slips, made together in a scratch copy, left all 156 claims proved. One replaced a draft that had work without asking. The other restarted the new draft's card ids, so that Undo could no longer tell an old card from a new one. The committed code has neither slip, but README.md read as if both were ruled out, so it's corrected in the next commit.

## 2027-01-08, second review, at fb0b0a8

Five bugs. The first two come in ordinary play, at some screen sizes, and the rest are rare. The two above weren't tried again, since no code has changed.

**Tried,** on the site that `stet release` writes, in Chromium, with a mouse, keys and emulated touch. These held up:

- The evidence and tallies of 75 random cards, against a separate model, and scrolling through all 336 field notes at three widths.
- Reordering cards by drag, tap and keys, changing burn with a card held, and 25 random runs of discards and Undo.
- Double clicks on Advance, Submit, Discard and "Next burn", and typing a name with an input method.
- Back and Forward after a link, going Back to a page whose save has changed, a browser restart, and blocked storage.
- A hillside left running for 1,400 seasons.
- All 993 wild burns, in a scratch test. Every law makes a difference, and no two burns have the same cards.

### Bugs

**1. After a trial, the plot jumps under the pointer, and cells that weren't aimed at are planted.**

- Input: with no save, on a 768 × 1024 touch screen or in a 700 × 900 window, press "Advance one season". Drag straight across the third row of "Your planting", 3 px below the cells' middles.
- Right answer: six ferns in the third row, and no other change, as at 1366 × 768.
- What it did: the plot moved up about 20 px at the press. Five cells of the fourth row were planted too, one over its emberbell. Likewise, one tap a little below a cell's middle, slipping 2 px sideways, planted two cells. "Undo planting" takes it back, but a player who misses it pays for a trial that they didn't mean.
- With that first trial, the plot moved at widths of about 696–768 and 1092–1164 px by touch. By mouse it moved at 672–732 px, and by 10 px at 1056–1116.

**2. On a phone, a tap on a cell can also press "Plant what grew", which replaces the planting.**

- Input: with no save, on a 390 × 664 touch screen, press "Advance one season". Without scrolling, tap the first cell of row 1, then of row 4, then of row 1, then of row 4.
- Right answer: two ferns are planted and pulled up, which leaves trial 1's planting.
- What it did: on the last tap, "Plant what grew" appeared under the finger and was pressed. The planting became the next season's, with three new ferns and a smokepuff gone. "Undo planting" takes it back. The same happened with row 7 at 390 × 800, and row 6 at 412 × 780.

**3. A tab can stop saving until it's reloaded, though the storage has room again.**

- Input: in tab A, write Cinder Flat's laws, fill local storage with other keys, and submit. It says "Your changes couldn't be saved on this device." Delete those keys. Take a clue in a new tab B, and close it. In tab A, dismiss the notice, take a clue, and reload.
- Right answer: the solved burn is saved once there's room, as it is without tab B. Failing that, the player is told that their new move wasn't saved either.
- What it did: tab A saved nothing more, and gave no new notice. After the reload the burn was unsolved.

**4. After the browser's graphics are reset, the hillsides stay blank until a reload.**

- Input: solve Cinder Flat, look at the hillside, and go back to the plot. Reset the graphics, as a driver's crash would. Here that was DevTools' `Browser.crashGpuProcess`, in a Chromium started with `--enable-gpu --use-angle=swiftshader --enable-unsafe-swiftshader --ignore-gpu-blocklist --enable-gpu-rasterization`. Wait 6 seconds, and open "Hillside".
- Right answer: the pictures are drawn again, as they are after a reload.
- What it did: the plots, the plants' icons and the banner went blank. Both hillsides were then empty while the seasons counted on, with no message. No work was lost.

**5. With a doubled slash in the page's address, a link is followed at every reload.**

- Input: open the site's address with `//#AwgAAADAAABgdAAAFoNUd28gU3RlcA774378a4` as its path and code, on a server that serves the page there, as Python's `http.server` does. Remove Two Step, and reload.
- Right answer: Cinder Flat, with no shared burn. README.md says that a link "is followed once, and then leaves the address bar".
- What it did: the code stayed in the address, and the reload opened Two Step again. The link that the page offers has the doubled slash too.

### For the owner to decide

- **On a phone, a trial's result is out of sight.** At 390 × 664, "One season later" is wholly below the screen after "Advance one season", and the page doesn't scroll to it. The button bar then takes a quarter of the screen.
- **A double click on "Clue" costs two moves,** and holding Enter on it buys every clue. Neither can be undone.
- **Starting over gives three stars for nothing.** Cinder Flat, started over and given the same cards, was "Solved in 0 moves". The rules allow it, so stars needn't show how a burn was first worked out.
- **"Your theory matches the truth" stays after the cards are changed to wrong ones.** A failed verdict says "The theory that you last submitted" in that case, but a passed one doesn't.
- **130 of the 993 wild burns fail the generator's own test for a lively hillside,** and the first, Wild Burn 7, is one. README.md accepts dull burns, but doesn't say how many.
- **The released site works only at the top of a host.** Served from a folder, it says just "This page did not load fully." README.md doesn't say so.
