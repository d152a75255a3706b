# What Grows After Fire

A puzzle in a web page. After a grass fire, three invented plants come back by secret laws that depend on their neighbors, and you work out the laws.

1. **Plant a trial** on a small plot of hexagons, and advance one season. Each ✦ is a situation that you haven't tested, so pack in as many as you can.
2. **Write rule cards,** such as "Ashfern sprouts beside exactly 2 ferns." Each shows the evidence for and against it, and the field notes list all that you've seen.
3. **Submit your theory,** and watch it grow beside the truth over a whole hillside. If it's wrong, you're shown one patch where it fails.

There are six charted burns, and then wild ones up to Wild Burn 999, whose laws are generated. You can also make a burn of your own in the workshop, afresh or from one that you've solved, and send it to a friend as a link. Your work is saved in the browser. "How to play" lists the keys.

It's written in Stet, whose pages are experimental. It has been tried only in Chromium, and these commands need Node 22.15 or later.

    stet run --watch    # serves the page, and prints its address
    stet test           # runs the tests, many of them in Chromium
    stet prove          # proves the claims
    stet release        # writes the site to site/dist

## The rules

A *situation* is what a cell holds, and how many of each plant are among its six neighbors. There are 336.

- All cells change together, by their exact situations in the season before. The ground beyond the edge is bare.
- A card makes a plant sprout, die or spread over another. The highest card that fits a cell decides, and if none fits, the cell waits. The secret laws are cards too.
- A theory is judged by its effect in every situation, whatever its wording.
- A failed theory is shown one patch of seven cells, whose middle it gets wrong. That joins your findings, and is sown on both hillsides, so that they part in the first season.
- A trial and a clue each cost a move, but never the same one twice. Par earns three stars, and twice par earns two.
- Until a burn is solved, a wrong theory costs one move, whether or not its patch is new. A theory is free if it's right, or if it does the same in every situation as any that you've submitted on that burn since you last started it over.
- When a theory can be submitted, its price is shown by the button. The price never depends on whether the theory is right.
- Opening a sound save never changes its moves or stars. One from when patches were charged for, in place of theories, keeps what it paid, and only its last theory counts as submitted.
- Wherever a solved burn's moves or stars are shown, they're those that you earned when you first solved it, until you start it over. You can play on for free, and trials and patches still add findings.
- Wild Burn 999 is the last burn. The list stops there, and its verdict offers no next one.
- The list of burns gives each solved burn's stars. A wild burn's par is saved as you leave it, so that the list needn't invent its laws. In an older save that has no par, a solved wild burn's stars join the list at your next visit.
- A theory with no cards, or with an unfinished one, can't be submitted.
- Undo puts a discarded card back just under the lowest card that it used to be under, even if the burn has been started over since. Discards that were made in one tab can be undone in any order. Those from different tabs needn't come back in order.
- Damage to a save costs only the part that it's in, such as one planting, trial or card. But a field or a burn that's written twice may cost the whole record that it's in. A save that isn't JSON at all gives a fresh start. Either way, the player is told, and the browser keeps the latest damaged text under `notebook.unread`, if it has room. Damage that still reads as a valid value, such as a score changed from 6 to 3, is taken as it stands.
- A name that a save shouldn't have is damage, wherever it is, and costs just what damage to its value would. A field that's merely missing, as in an earlier version's save, isn't damage. So a later version's save, if it has new fields, reads as damaged.
- A saved burn number outside 1 to 999 is damage. Work under it is dropped, and if it's the current burn, the page opens at Cinder Flat.
- A negative score is damage. It costs only the score, so the burn is unsolved, with the rest of its work.
- More clues than the burn has laws is damage too. The burn opens with one clue for each law, and the rest of its work, including any score.
- A burn's laws and par never change, since saves rely on them. That goes for dull wild burns too, so more variety has to come as new burns.

### Presses

- A tap or a stroke on the plot changes only the cells that it touches. It presses nothing else, even a button that has come under the finger.
- The plot stays still while you plant, at every width from 360 px up. The bar of buttons below it is always one line, so it never grows over the plot.
- A double click or tap on "Clue" buys one clue. A press there does nothing if it comes within 0.6 seconds of the one before.

### When work can't be saved

- While a tab's changes aren't being saved, as when the storage is full, a line across the top of the window says so. It can't be dismissed. Once there's room, the tab's next change saves them all. Closing or reloading the tab before then loses them.
- **Saved work outranks unsaved work.** If another tab saves meanwhile, this tab takes that save, says that its own unsaved work was lost, and goes on saving. The two are never merged, so it loses every change since its saves began to fail, even if the other tab was on another burn, or only went to one.

### Making and sharing a burn

- "Make a burn", in the list of burns, opens the workshop, which has your one draft: a name and rule cards. It's saved as you work, and has no findings, clues or moves. One hillside grows by its cards from the usual sowing, and changing them rewinds it. A tab that's reloaded in the workshop stays there.
- A finished card is marked "Makes no difference" if taking it out alone would change no situation.
- A draft can be shared once it passes four checks: its name has 1 to 40 characters, it has 1 to 8 cards, every card is finished, and every card makes a difference. You're told the first that fails. A finished card has one to three conditions, as the editor allows, each with a count.
- Spaces at a name's ends are dropped, in any script. A character is a Unicode code point, so 🌱 is one, but a flag or a letter with a separate accent is two. That's what keeps a link short. Names are shown as plain text.
- A link is the page's address, then `#` and a code of at most 400 letters, digits, hyphens and underscores. It needs no server. The same name and cards, in the same order, always give the same link, whatever order a card's counts were pressed in. Any other name, card or order is another burn, even if its effect is the same.
- Nobody can read a law from a link at a glance, but it isn't encrypted: **it can be decoded with effort.**
- A link opens exactly the name and laws that were shared, or nothing, and those never change afterward. So the code's format can never change either.
- A link is followed once, and then leaves the address bar. Opening it again finds your work. A code that's cut short, has a character changed or holds a draft that couldn't be shared gets "That link is damaged.", and nothing else changes.
- A shared burn is played as any other is, but it has no number and no next burn. It opens no wild burns, and doesn't green the banner.
- Shared burns are listed above the numbered ones, in the order that you first opened them. While you're on one, the list offers its link, and "Remove this burn". That asks first, erases the burn and its work for good, and goes to Cinder Flat.
- Making, opening or removing a burn never changes your work on another, or shows you an unsolved burn's laws.
- A shared burn's name and laws are saved as its code. If that's damaged, the burn and its work are dropped, with the usual notice and copy, and if it was current the page opens at Cinder Flat. Other damage to its work, or to the draft, costs only the part that it's in.

### Starting a draft from a burn

- The list of burns offers "Start a draft from this burn" for the burn that you're on, whether it's charted, wild or shared, **once you've solved it.** It isn't offered on an unsolved burn, even one that you made, or have solved and started over, or in the workshop.
- It puts the burn's name and laws in your draft, in their own order and wording, closes the list, and opens the workshop at season 0. It costs no move, and "Back to the plot" returns to the burn. From then on it's a draft like any other, and stays even if the burn is started over or removed.
- A draft with work in it is replaced only after you've said yes. Work is any card, or a name that's more than spaces.
- The question is about the burn that you were on. If another tab starts that burn over or removes it before you say yes, you're told, and the draft is kept.
- Undo doesn't bring a card that was discarded from the old draft into the new one, in any tab.
- Starting a draft, or editing it afterward, never changes a burn's laws or your work on it.
- Until you change it, a draft that's started from a shared burn gives that burn's own link.

## What's proved

The proofs cover the game's rules, which are in site/src/rules and site/src/notebook.stet. **The page around them is only tested:** that it hands a rule the right theory, laws, par and yes or no, and that it draws, obeys and saves the answer. Nor do the proofs rule out a crash, except in reading a link.

**Growing**

- A cell's counts are those of exactly the six cells that touch it, and beyond the edge is bare.
- A card fits a cell if, and only if, the cell holds what the card changes, and its neighbors meet every condition.
- The highest card that fits decides, and otherwise the cell waits. Nothing changes unless a card has that very change on it.
- A season keeps the ground's shape, and gives each cell the outcome of its situation on the ground as it was.

**Judging**

- The judge passes a theory if, and only if, it agrees with the truth in every possible situation.
- A theory that fails is given a patch that it really does grow wrongly, and none of its mistakes has fewer plants around it.
- The two hillsides start alike. One always grows by the theory, and the other by the truth.
- A theory that passes grows any ground just as the truth does, and the two hillsides then stay the same for any number of seasons.
- A theory that fails has its patch's situation sown on both hillsides, and they part there in the first season.

**Moves and findings**

- A burn starts at no moves, and with no theory submitted. Until it's solved, a new trial and a clue cost one each. Repeating a trial is free, and there's one clue for each law.
- Until a burn is solved, a theory costs exactly one move if it's wrong, and differs in effect from all that have been submitted there. Any other is free. Submitting adds just that theory's effect to those, and none is forgotten.
- A theory is priced as free just when the burn is solved, or one with the same effect has been submitted there. It then costs nothing.
- In a save from before theories were charged for, an unsolved burn has a move for each trial, patch and clue.
- Submitting records the theory as the last one judged, and records the patch that the judge gave it. A trial, a clue or a submission loses no earlier trial, clue or patch.
- Submitting solves a burn just when the theory is right. From then on its count of moves is the one that it was solved in, which no later trial, clue or submission changes.
- A burn's moves are never negative.
- Whatever a save says, no burn opens with more clues than it has laws. A wild burn's count of laws comes from a list, which is only tested, against all 999 burns. That a sound count of clues is kept is only tested too.
- Par earns three stars, twice par earns two, and fewer moves never earn fewer stars.
- The situations that you've seen are just those of your trials and patches, once each. Each untested situation in a planting gets one ✦, and nothing else does.

**Cards**

- A theory is ready to submit just when it has a card, and every condition has a count.
- Adding, editing, discarding or putting back a card changes no other card. This relies on each card having its own id, which a new card is proved to get, and a saved one is checked for.
- A card is called contradicted just when it decides a finding wrongly. One that's called impossible or overruled decides no situation.

**Shared burns**

- A card is found to make a difference if, and only if, taking it out alone changes some situation.
- A draft can be shared if, and only if, it passes all four checks, and otherwise you're told the first that fails. The burn has the draft's trimmed name and its cards in their order, with each card's counts put in order.
- Every shared burn, however it came, has a name of 1 to 40 characters and 1 to 8 finished laws, each of which makes a difference.
- A burn's code has at most 400 letters, digits, hyphens and underscores, and opens exactly that burn. No other text opens that burn, and no text can crash the code that reads links. That a code which is cut short or changed isn't another burn's is only tested.
- Going to a burn changes no burn's work, nor the draft, and a shared burn that's new joins the end of the list with no work. Removing one erases it, and leaves the draft and every other burn's work alone. The page also notes a numbered burn's par as you leave it, which is only tested.

**Starting a draft**

- A draft is started from a burn if, and only if, that burn is solved, and either the draft has no work or the player has agreed to replace it. Otherwise nothing changes.
- The new draft has the burn's name, and just its laws, in their order. Nothing else in the notebook changes. That later edits leave the burns alone is only tested.
- Sharing a draft that has just been started from a shared burn gives that very burn, and so its code.
- A card that counts as an earlier draft's is never put back in the draft, and any other is. That the old draft's cards do count that way, and so that Undo can't bring them back, is only tested.

**Asking first**

This is the one proof about the page itself, and it relies on Stet's experimental model of pages.

- "Start this burn over" and "Remove this burn" go ahead only after a yes in a dialog, and only a yes gives permission to replace a draft that has work. It's only tested that the question is about the right burn, that the permission reaches the draft's rule unchanged, and that nothing else on the page erases work.

## What's checked as it runs

A save is checked as it's read: that it has no unknown names, that each burn number is from 1 to 999, that no score is negative, that each plot is 6 by 7, that counts are from 0 to 6, that no situation has more than six neighbors, that each card changes something, and that each has its own id. If the ids are damaged, the cards are given new ones. A shared burn's code is checked there as it is in a link: the burn in it has to pass the four checks, and give that very code when it's written again.

## What's only tested

- All that the page shows and does. Page tests read the plots and the patch back from their pixels, and read the figures, cards and notes as text. They also try interrupted strokes, two tabs at once, and a crowded notebook at six widths, from a phone's up.
- The hillsides' pictures. For one wrong theory on the first burn, all 1,320 cells of both, and the crosses, are read from their pixels and compared with a plain model.
- That the score line, the verdict and the list agree. They're compared with a model over random play, on charted and wild burns, and read back from older saves.
- That moves and submitted theories last through a reload, and that a save from before theories were charged for opens with its moves.
- That burns keep their laws and par. Those of the first hundred are pinned in rules/shipped_laws.txt, and four wild burns' are read back from the page.
- That the price by the Submit button is the right one, and that the list and the verdict stop at the last burn.
- That a damaged save keeps its sound parts, and is reported and copied. Every name in a full save is damaged in turn.
- That the plot stays still, at 28 widths from 360 to 1,920 px, and that a tap on it presses nothing else. Touch is emulated, and no real device has been tried.
- That a burst of presses on Clue, Advance or Submit costs one move.
- That work is saved once there's room, and that the player is told of any that's unsaved or lost. Two tabs are compared with a model, as the storage fills and empties at random.
- That a card's sentence says what the card does. Every choice of counts is read back from its words.
- The numbers in each card's evidence, reordering cards, and the place that a discarded one comes back to.
- That the plot gives nothing away before a trial, and that the patch changes nothing else in a hillside's sowing.
- That damage to a code is noticed. Two codes are tried cut at every length, and with each character changed to every other. Three codes are pinned, so that old links go on opening.
- That a link is followed once, that the list keeps its order after a removal, and that the workshop shows the right marks, message, link and hillside. The hillside's cells are read from their pixels, and compared with a plain model and with a solved Cinder Flat's.
- That "Start a draft from this burn" is offered just on a solved burn, asks its question, and opens the workshop at season 0. It's tried by keyboard, at 360 px, with the storage full, and while another tab changes the burn or the draft.
- That every secret law makes a difference, in the charted burns, the first eight wild ones, and wild laws from generated seeds.

Par comes from a formula, and hasn't been tried on players.

## The code

In site/src, rules/ has the rules, paint/ draws on the canvases, and views/ has the markup. notebook.stet has the saved state, links.stet makes and follows links, whose format is in rules/link.stet, and trowel.stet follows the pointer. **rules/burns.stet and rules/shipped_laws.txt have the answers in them.**

The page uses Stet's look, icons, tabs, dialogs, toasts, tooltips, shortcuts, data table, sortable list and undo history. It leaves out the menus widget, since a card's choices are short lists of plain words, which the browser's own `<select>` handles.
