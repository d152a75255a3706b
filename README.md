# What Grows After Fire

This is a puzzle in a web page. After a grass fire, three invented plants come back by secret laws that depend on their neighbors. You plant small trials, write what you find on rule cards, and watch your theory grow beside the truth over a whole hillside.

Each puzzle is called a *burn*. There are six charted burns, and then wild ones, whose laws are generated. You can also make a burn of your own, and send it to a friend as a link. Your work is saved in the browser.

## Running it

It's written in Stet, whose pages are experimental. These commands need Node 22.15 or later, and the tests need Chromium.

    stet run --watch    # serves the page, and prints its address
    stet test           # runs the tests
    stet prove          # proves the claims
    stet release        # writes the site to site/dist

## A first game

1. Run `stet run --watch`, and open the address that it prints. A new player starts on Cinder Flat, with a plot already planted. Each ✦ marks a situation that you haven't tested, so in later trials, pack in as many as you can.
2. Press **Advance one season**. That's your first trial. "One season later" says "4 changes · 4 unexplained": three ferns have sprouted, and a smokepuff has died. Point at a cell to read what happened there, or open **Field notes** to see all your findings.
3. Press **New card**, and then the card's **2**. It reads "Ashfern sprouts beside exactly 2 ferns." Its evidence is shown below that: "Explains 1 finding".
4. Press **New card** again. Change **ferns** to **plants of any kind**, and press **0**. It reads "Smokepuff dies beside no plants.", and "One season later" now says "4 changes · all explained".
5. Press **Submit and grow the hillside**. The verdict is "Not quite". Your theory goes wrong in 20 of the 336 situations, and you're shown one of them, "Bare ground beside 3 ferns". You've used 2 moves, and par is 5.

Press **Back to the plot** to find the law that's left. Click or drag on the plot to plant another trial. **How to play** lists the keys.

## The rules

### Growing and judging

A *situation* is what a cell holds, and how many of each plant are among its six neighbors. There are 336.

- All cells change together, by their exact situations in the season before. The ground beyond the edge is bare.
- A card makes a plant sprout, die or spread over another. The highest card that fits a cell decides, and if none fits, the cell waits. The secret laws are cards too.
- A theory can be submitted once it has a card, and every condition has a count. It's judged by its effect in every situation, whatever its wording.
- A wrong theory is shown one patch of seven cells, whose middle it gets wrong. That joins your findings, and is sown on both hillsides, so that they part in the first season.

### Moves and stars

- A trial and a clue each cost a move, but never the same one twice.
- A wrong theory costs a move, whether or not its patch is new. A theory is free if it's right, or if it does the same in every situation as any that you've submitted on that burn since you last started it over.
- When a theory can be submitted, its price is shown by the button. The price never depends on whether the theory is right.
- Par earns three stars, and twice par earns two.
- A solved burn keeps the moves and stars that you first solved it with, wherever they're shown, until you start it over. You can play on for free, and trials and patches still add findings.

### The burns

- A burn's laws and par never change, since saves rely on them. That goes for dull wild burns too, so more variety has to come as new burns.
- Wild Burn 999 is the last burn. The list stops there, and its verdict offers no next one.
- The list gives each solved burn's stars. A wild burn's par is saved as you leave it, so that the list needn't invent its laws. If an older save has no par, those stars join the list at your next visit.

### Presses and Undo

- A tap or a stroke on the plot changes only the cells that it touches. It presses nothing else, even a button that has come under the finger.
- The plot stays still while you plant, at every width from 360 px up. The bar of buttons below it is always one line, so it never grows over the plot.
- A press on "Clue" does nothing within 0.6 seconds of the one before, so a double click or tap buys one clue.
- Undo puts a discarded card back just under the lowest card that it used to be under, even if the burn has been started over since. One tab's discards can be undone in any order. Those from different tabs needn't come back in order.

### Making a burn

- "Make a burn", in the list of burns, opens the workshop, which has your one *draft*: a name and rule cards. It's saved as you work, and has no findings, clues or moves. A tab that's reloaded in the workshop stays there.
- One hillside grows by the draft's cards from the usual sowing, and changing them rewinds it.
- A card is *finished* when it has one to three conditions, as the editor allows, each with a count. It's then marked "Makes no difference" if taking it out alone would change no situation.
- A draft can be shared once it passes four checks: its name has 1 to 40 characters, it has 1 to 8 cards, every card is finished, and every card makes a difference. You're told the first that fails.
- Names are shown as plain text, and spaces at their ends are dropped, in any script. To keep links short, a character is a Unicode code point. So 🌱 is one, but a flag or a letter with a separate accent is two.

### Starting a draft from a burn

- The list offers "Start a draft from this burn" for the burn that you're on, whether it's charted, wild or shared, but only while it's solved. That holds for a burn that you made too, and it's never offered in the workshop.
- It puts the burn's name and laws in your draft, in their own order and wording, closes the list, and opens the workshop at season 0. It costs no move, and "Back to the plot" returns to the burn.
- A draft that has any card, or a name that's more than spaces, is replaced only after you've said yes. The question is about the burn that you were on. If another tab starts that over or removes it before your yes, you're told, and the draft is kept.
- The new draft is like any other, and stays even if the burn is started over or removed. Until you change it, a shared burn's draft gives that burn's own link.
- Undo never brings a card of the old draft into the new one, in any tab.

### Links and shared burns

- A link is the page's address, then `#` and a code of at most 400 letters, digits, hyphens and underscores. It needs no server.
- The same name and cards, in the same order, always give the same link, whatever order a card's counts were pressed in. Any other name, card or order is another burn, even if its effect is the same.
- A link opens exactly the name and laws that were shared, or nothing, and those never change afterward. So the code's format can never change either.
- A link is followed once, and then leaves the address bar. Opening it again finds your work. A code that's cut short, has a character changed or holds a draft that couldn't be shared gets "That link is damaged.", and nothing else changes.
- A shared burn is played as any other is, but it has no number and no next burn. It opens no wild burns, and doesn't green the banner.
- Shared burns are listed above the numbered ones, in the order that you first opened them. While you're on one, the list offers its link, and "Remove this burn". That asks first, erases the burn and its work for good, and goes to Cinder Flat.
- Making, opening or removing a burn never changes your work on another, or shows you an unsolved burn's laws. Nor does starting or editing a draft change any burn's laws or your work on it.

### Saves

**A sound save opens with its moves and stars unchanged.** One from when patches were charged for, in place of theories, keeps what it paid, and only its last theory counts as submitted. A field that's merely missing, as in an earlier version's save, isn't damage.

**Damage costs only the part that it's in,** such as one planting, trial or card, whether that's a numbered burn's, a shared burn's or the draft's. You're told, and the browser keeps the latest damaged text under `notebook.unread`, if it has room. Damage that still reads as a valid value, such as a score changed from 6 to 3, is taken as it stands. Each of these is found as a save is read:

| Damage | What it costs |
|-|-|
| The save isn't JSON at all. | You get a fresh start. |
| A field or a burn is written twice. | The whole record that it's in may be lost. |
| The save has a name that it shouldn't, anywhere, as a later version's may. | It costs just what damage to its value would. |
| A burn's number isn't from 1 to 999. | That burn's work is dropped. If it's the current burn, the page opens at Cinder Flat. |
| A shared burn's code, which is how its name and laws are saved, wouldn't open as a link. | That burn and its work are dropped. If it's the current burn, the page opens at Cinder Flat. |
| A score is negative. | The burn is unsolved, and keeps the rest of its work. |
| A burn has more clues than laws. | It opens with one clue for each law, and keeps the rest, including any score. |
| A plot isn't 6 by 7, a count isn't from 0 to 6, a situation has more than six neighbors, or a card changes nothing. | That part is lost. |
| The cards' ids are damaged, as when two are the same. | The cards are given new ones. |

**You're told of work that isn't saved.** While a tab can't save, as when the storage is full, a line across the top of the window says so, and can't be dismissed. Once there's room, the tab's next change saves everything. Closing or reloading the tab before then loses those changes.

**Saved work outranks unsaved work.** If another tab saves meanwhile, this tab takes that save, says that its own unsaved work was lost, and goes on saving. The two are never merged, so it loses every change since its saves began to fail, even if the other tab was on another burn, or only went to one.

## Limits

- All tabs are on the same burn, so opening a link in one moves the others.
- Undo can bring a card back to a shared burn that another tab has just removed and opened again.
- A burn that's started over can be solved again for three stars.
- "Your theory matches the truth" is about the theory that you last submitted, and stays when the cards change.
- Nobody can read a law from a link at a glance, but it isn't encrypted, and **can be decoded with effort.**
- With a doubled slash in the page's address, a link is followed at every reload.
- After the browser's graphics are reset, the pictures stay blank until a reload.
- The released site works only at the top of a host, and not in a folder.
- The page has been tried only in Chromium, with touch emulated and on no real device. Par comes from a formula, and hasn't been tried on players.

## What's proved

The proofs are about the code in site/src/rules, and hold for every input. They don't rule out a crash, except in reading a link.

- **Growing and judging.** All four of those rules are proved. No mistake has fewer plants around it than the patch that's shown. The two hillsides start alike, and one grows by the theory and the other by the truth. With a right theory, they stay the same for any number of seasons.
- **Moves and stars.** A burn starts at no moves, and never has fewer. Trials, clues and theories cost what the rules say, and there's one clue for each law. A theory is priced as free just when it's a repeat in effect, or the burn is solved. Only a right theory solves a burn, it always does, and no later move changes the score. Stars go by par, and fewer moves never earn fewer.
- **Findings.** Your findings are just the situations of your trials and patches, once each. No move loses an earlier trial, clue, patch or submitted theory. Each untested situation in a planting gets one ✦, and nothing else does.
- **Cards.** Adding, editing, discarding or putting back a card changes no other. That relies on each having its own id, which a new card is proved to get, and a saved one is checked for. A card is called contradicted just when it decides a finding wrongly, and one that's called impossible or overruled decides no situation.
- **Making a burn.** A card is found to make a difference just when taking it out alone changes some situation. A draft can be shared just when it passes the four checks, and otherwise you're told the first that fails. The burn has the draft's trimmed name and its cards in their order. Every shared burn, however it came, passes those checks.
- **Starting a draft.** One is started just when the burn is solved, and the old draft is empty or you've agreed to replace it. It has the burn's name and just its laws, in order, and nothing else changes. Sharing a shared burn's new draft gives that very burn. A card that counts as an earlier draft's is never put back, and any other is.
- **Links and shared burns.** A burn's code has at most 400 of the characters above, and opens exactly that burn. That no other text opens it is checked on every call. Going to a burn changes no work, and a new shared burn joins the end of the list with none. Removing one erases it, and leaves the draft and every other burn's work alone.
- **Saves.** Any text opens, with no more clues on a burn than it has laws. In a save from before theories were charged for, an unsolved burn has a move for each trial, patch and clue.

One proof, in site/src/app.stet, is about the page itself, and relies on Stet's experimental model of pages. "Start this burn over" and "Remove this burn" go ahead only after a yes in a dialog, and only a yes gives permission to replace a draft that has work.

## What's only tested

**Every other rule is only tested, and so is the page around the proved ones:** that it hands a rule the right theory, laws, par and yes or no, and that it draws, obeys and saves the answer. Tests read the pictures from their pixels, and the figures, cards and notes as text.

- **Growing.** Every cell of the hillsides is compared with a plain model, for one wrong theory and for a draft. Tests also check that the plot gives nothing away before a trial, and that the patch changes nothing else in a sowing.
- **Moves and stars.** The score line, the verdict and the list are compared with a model over random play, and read back after a reload and from older saves.
- **Cards.** Their sentences, the numbers in their evidence, reordering, and the place that a discard comes back to are tested.
- **The burns.** The laws and par of the first hundred are pinned. The proof about saved clues relies on a list of how many laws each burn has, which is compared with all 999. That every law makes a difference is tried on the first fourteen burns, and on generated laws.
- **Presses and layout.** The plot is measured at 28 widths from 360 to 1,920 px, and a crowded notebook at six.
- **Drafts.** It's only tested that editing a draft leaves the burns alone, and that a replaced draft's cards count as an earlier draft's.
- **Links.** Two codes are cut at every length, and have each character changed to every other, to see that none opens another burn. Three codes are pinned, so that old links go on opening.
- **Saves.** Every name in a full save is damaged in turn, as are many values, to see that the sound parts are kept. Two tabs are compared with a model, as the storage fills and empties at random.
- **Asking first.** It's only tested that a question is about the right burn, and that nothing else on the page erases work.

## The code

It's all in site/src. **rules/burns.stet and rules/shipped_laws.txt have the answers in them.**

| Where | What's there |
|-|-|
| rules/ | The rules and their claims are here, with no vars or views. saved_work.stet has the saved types, salvage.stet reads a save, and link.stet has a link's format. |
| notebook.stet | This has the player's work as the page shows it, and every change that the page can make to it. |
| saving.stet | This keeps that work in the storage that tabs share. |
| app.stet, views/ | These have the markup, and screens.stet says which screen is showing. |
| paint/ | This draws on the canvases. |
| trowel.stet, keys.stet | These follow the pointer and the keys. |
| links.stet, copying.stet | These make, follow and copy links. |

A file's tests are beside it, under the same name. Page tests that span files are named for their subjects: scores, guessing, wild_burns, drafting, damage, pressing and layout. Their common steps are in helpers.tests, and their cards and saves in rules/examples.tests and rules/example_saves.tests. Spec functions and the tests' plain models are kept apart from the code that they check, however alike they look.

The page uses Stet's look, icons, tabs, dialogs, toasts, tooltips, shortcuts, data table, sortable list and undo history. It leaves out the menus widget, since a card's choices are short lists of plain words, which the browser's own `<select>` handles.
