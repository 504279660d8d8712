# One More Guest

One More Guest is a word puzzle that you play in a browser. A cake is iced with eighteen letters, and two guests each get a word. Then the doorbell rings, and the same letters have to make three words, then four, then five. Guests grumble about every letter that's taken from them, so move as few as you can. There are twelve cakes and a new one every day, and each has a baker's score to match.

> **The word list's license must be checked before the page is published.** The list comes from Vim's English spelling dictionary.

## Start it

You need Stet, and Node 22.15 or later. Run this command in the project's folder, and then open http://127.0.0.1:8080.

    stet run --watch

Stet's pages are experimental, and this one has only been tried in Chromium.

## Play Birthday to the end

Your first visit opens the Birthday cake, with Bruno's plate chosen. Typing a letter moves it to the chosen plate. The Left and Right arrow keys choose another plate, and go round at the ends. Delete sets the chosen plate's letters down on the cake stand, and Enter serves the round. Each time the doorbell rings, the new guest's plate is chosen for you.

1. Type `chocolate`. Press Right, type `streamers`, and press Enter. CHOCOLATE and STREAMERS cost 0 grumbles, since nobody had anything to lose.
2. Press Right and Delete, and type `locate`. Press Right and Delete, and type `streams`. Press Right, type `chore`, and press Enter. LOCATE, STREAMS and CHORE cost 5, since Bruno lost three letters and Fern lost two.
3. Press Left twice and Delete, and type `stem`. Press Right and Delete, and type `core`. Press Right, type `rash`, and press Enter. LOCATE, STEM, CORE and RASH cost 4, since Fern lost three letters and Hazel lost one.
4. Press Right and Delete, and type `lot`. Press Left, type `ace`, and press Enter. LOT, STEM, CORE, RASH and ACE cost 3, since Bruno lost three letters.

That makes 12 grumbles, which matches the baker. The results say "A perfect host!", and you win all three cherries.

You can also drag letters between plates, or pick a plate and tap them. "How to play" lists the other keys. The button with the cake's name opens the bakery, where you can pick another cake or start over. Your progress is kept in the browser.

## What's proved

The proofs are about the functions that hold the rules. Unless a line says otherwise, they don't cover how the page calls those functions or draws their answers, the device's date, or the browser's storage. They take the word list, the cakes' letters and recipes, and the baker's scores as given, and they hold for calls that finish without a panic.

- **Letters.** No letter is lost, copied or changed, or put on a plate that isn't there. A move does just what was asked, and nothing once the party is over. Reset goes back to the start of the round. Typing finds a letter whenever one is off the chosen plate, and prefers the stand.
- **Rounds.** A round is accepted exactly when the party isn't over, the stand is empty and every plate has a listed word. It uses each letter once, and no later move, reset or serving changes it.
- **The score.** Losses, the letters that are struck out, each round's cost, the total and the cherries follow the rules below. A round costs what was quoted. Sliding a letter along its plate is free, and so is swapping identical letters. No guest sulks without a loss, one with a loss sulks or argues, and nobody argues over a gap of less than three. One who sulks at an empty plate says their grumble.
- **Hints.** A hint quotes its true price, and revealing it changes nothing else. It offers only everyday words and the known division's. After the first round, no division into everyday words costs less. That it's then a real division, and no dearer than the known one, is checked on every call.
- **Starting over.** The page's step for it loses an unfinished party's served rounds only after the player has agreed to lose at least that many. That the buttons use this step, the question itself, when it's skipped, and noticing another tab's rounds are only tested.
- **Days.** A day counts exactly when the last round of today's cake is served, and nothing on the page but serving uses that rule. No rule removes a day, and merging two tabs' days gives just those that either had. The streak and the longest run follow the rules below, though looking up whether a day has counted is only tested.
- **Opening a day.** Today, earlier days and a later one with a served round may be opened. A later one that has never been opened may not. One that has been opened, but has no served round, is only tested.
- **Links.** A link finds just the cake with exactly its name. It works for the twelve and each day that may be opened, and not for a later day that has never been opened. Following one never uses the code that saves a party or a counted day, and noting the last open cake changes no party, hint or best. That it saves nothing else is only tested, as is reading and tidying the address.
- **Saves.** A party reopens with the same tiles in the same order, in every round, and knows whether it had a hint. The JSON in between is only tested. Saving one cake changes no other cake's party, hint or best. A save that's edited by hand still has to pass the rules for its rounds. Saving a party sets a best only if it's finished, and a best never gets worse.
- **Tabs.** Anywhere on the page, a party is saved only after the step that takes in other tabs' saves has run for that same event. What that step finds, and that a late action is dropped, is only tested.
- **Merging after a full storage.** A merge makes no best worse, and gives no grumbles or cherries that neither side had. It keeps the party of a cake that only one side changed, where just opening a cake for the first time can count as a change. If both changed it, the rule below picks one, and the other is lost with its hint. When the page merges, and what it compares the two sides with, is only tested.

## What's only tested

- **The cakes.** The tests serve every known division of the twelve and the 366 recipes. They check the baker's scores, that no everyday words beat a recipe in any one round, and that the days' letters never change or come back too soon.
- **The words.** The tests cover looking a word up, and that each has three letters or more, which the proof about hints takes as given. They pin the words that the twelve accept and suggest, and look for about eighty ordinary ones. They know about a hundred slurs and some coarse words, so only those are shown to stay out of hints. The rest of the list was read by eye, apart from the days' plurals and other derived forms.
- **Play.** The page is played beside a plain model, in one tab and in two, and the hint's search is compared with trying everything on made-up words. That the chosen plate exists, and that no hint shows without costing its cherry, is tried after every event. The first round's hint and advice, Undo, and the example above are tested too.
- **Storage.** The tests cover older saves, tabs that miss each other's saves, a tab that Chromium has really frozen, and a storage that fills and empties at random. They check that a counted day outlasts all of that.
- **Dates and links.** The tests cross midnight and time zones, and follow links on the built site. A copied result has none of the baker's words, apart from ORE inside "One More Guest" and CON inside "Concert". The site's own address isn't looked at.
- **All that the page shows and does.** That includes dragging, touch, typing, the guests' remarks, the dialogs, the final chart, small phones and large text.

No test has the dictionary, so none checks that the list has all that the days' cakes can spell. Nothing checks how the doorbell sounds, and the page hasn't been tried with a screen reader.

## The rules

### Rounds and the score
- A round is served only when every letter is on a plate, and every plate has a word from the list. Two guests may have the same word.
- Each letter that a guest had in the last round and no longer has costs a grumble. Rearranging is free, and identical letters are interchangeable. A party's score is the sum of its rounds.
- A gap of three or more letters between the biggest and smallest portions starts an argument. The round can still be served, and costs as many extra grumbles as the gap.
- A sulking guest with an empty plate says their grumble.
- Each cake has a known division for two, three, four and five guests. The first two words run clockwise round the cake, since eighteen scrambled letters would be too hard a start, but any two words are accepted.
- A finished party wins up to three cherries: for no arguments, for matching the baker, and for no hints. A cake's best keeps the fewest grumbles and the most cherries, even from different parties.
- The baker can be beaten on six of the twelve, where the baker's score is 12 and rarer words can do it in 11.

### Words
- A word has at least three letters, and is spelled the American way.
- A word whose main use is as a slur isn't listed. That means one that demeans people for their race, nationality, sexuality, disability or beliefs, or for being immigrants. One that has ordinary uses stays, such as CRIPPLE, PYGMY or POM.
- Most words that are merely coarse or anatomical are accepted, and no hint offers them. Some are refused, such as ASS and CRAP.
- A word is accepted, or offered in a hint, on every cake that can spell it or on none. The words that the twelve can spell change only when the owner names them.
- The list may lack a common word, or hold a slur that nobody has spotted. Nine known gaps stay out, such as TAHINI and QUINOA.

### Moving letters, hints and starting over
- Letters can wait on the cake stand while the player thinks.
- A mouse press that never strays more than 10 pixels from where it began is a click, even if it ends off its letter. One that goes further is a drag.
- Undo can take back a whole round, but doesn't outlast a reload or a change of cake. There's no Redo.
- A hint is the cheapest division of this round into everyday words, given what was really served last. It doesn't look further ahead.
- A hint costs its cherry even after Undo, or after a reload, which clears its cards. Starting over makes a new party, which can win that cherry.
- Starting over asks first if the party is unfinished and has a served round, and says how many would be lost. It asks again if another tab serves more meanwhile.

### The cake of the day
- Every date from January 1, 2027 has a cake, which is the same for everyone and follows the same rules as the twelve. Its baker's score is 13 at most.
- There are 366 recipes, which then come round again, each date with its own party. No two have the same letters or share a long word. The days borrow the twelve's colors in turn.
- Today is the date on the player's device. An open page notices a new day within a minute, and that never changes the party on the table.
- The bakery offers today's cake first, and its button is marked until that cake has a best.
- The calendar opens any earlier day. It starts at this month, and its weeks start on Sunday. A later day opens only if it's been begun, which means that it has a letter on a plate, a served round, a hint or a best.
- A day counts when its cake's last round is served on that date, by the device's clock at that moment. Nothing that's played afterward, in any tab, takes it back. A cake that was finished early, as after flying west, counts only if its last round is served again on the day.
- The streak is the run of counted days that ends today, or yesterday if today hasn't counted yet. The longest run takes in every counted day, even one that's now in the future.

### Links
- A copied result's third line is a link: the address that the page is served from, folder included, and then `?cake=2027-03-01` or `?cake=winter`. Nothing else from the sender's address goes into it. The result, with its link, gives away no word.
- Opening a link puts its cake on the table, with the visitor's own party if they have one, and makes it the cake that was last open. It never loses or changes a party, a hint, a best or a counted day.
- Once the page has opened, `cake` is gone from its address, with no extra step for the Back button. Whatever else is in the address is ignored, and stays there. If it has `cake` twice, the first is followed.
- Names are in lower case, and dates are in just the form above. A link to a later day can be followed only if that day has been begun, or is the cake that was last open, even if the day has come for the sender.
- A link that can't be followed opens what would have opened without it, with the notice "That cake isn't in the bakery." In a background tab, the notice waits until the tab is shown.

### Saves and tabs
- The cake that was last open always comes back after a reload.
- A saved party that served a word which has since been removed reopens at the first such round, with that round's letters on their plates. Its best stays. A best that's edited by hand isn't checked.
- Tabs that show the same cake show the same party, and a move or a hint in one clears the other's Undo and hint cards. A tab looks at the save before it writes, so one that has been asleep erases nothing. If its party has changed meanwhile, it shows that party, and drops the late move, Undo, hint or serving. Starting over is dropped too, unless there are rounds to ask about. Picking a cake still works.
- While the storage is full, a notice says that nothing could be saved, and a reload loses those moves. Once there's room, the tab's next move saves them all, and keeps what other tabs saved for other cakes. If another tab has played the same cake meanwhile, the party with more rounds served is kept, or the unsaved one if they're level.
- The storage has no lock, so a save can be lost while the browser passes it between tabs. If two tabs save within a few milliseconds, the later save replaces the earlier one. If the system has suspended a tab's whole process, that tab still gets the old save for an instant after it wakes, under 30 ms when measured. A move in that instant replaces all that was saved while it slept, bests included.

### Small screens and large text
- On a phone of 360 by 640, or 844 by 390, every plate and letter and the four buttons are in view without scrolling. Letters are at least 24 pixels across, except on a plate of more than nine, and the scorecard is a scroll away. Smaller windows get smaller letters, and the smallest have to scroll. A notice may lie over the buttons.
- "Back to the party" and the button for starting over stay in view while the bakery scrolls, on those phones too, and never cover the one of the twelve that has the focus.
- On those phones and one of 390 by 844, with the browser's font at 16 to 24 pixels, the header's three buttons are wholly in view, and no dialog's button is cut off at the side. With a font over 16 pixels, the title and the bakery's buttons may wrap.
- Each dialog opens at its top. The help lists the keys at any width, except on a phone.

## The code

    stet test --scripts
    stet prove
    stet release        # writes the site to site/dist, which can be served from any folder

It's all in site/src, apart from site/style.css and the scripts in test.

| Files | Job |
|-|-|
| words, division, scoring, cakes, plates, party, cherries, counted | The rules |
| baker, hints, typing, reactions, journey, layout, guests | Other plain logic, with no page in it |
| saves, and its parts in saves/ | The stored form and its bests, then merging two tabs' saves, which cakes may be opened, and replaying a party |
| proofs/ | The lemmas for the files of the same names |
| game | The party on the table, and all that the player can do to it |
| autosave | The browser's storage, its failed writes, and other tabs' saves |
| today, links, hand, keyboard, screen, doorbell | The rest of the state, and the input that changes it |
| app, stage, seat, portrait, scenery and the rest | The views |

Most tests are beside the file of the same name. These aren't:

| .tests files | Job |
|-|-|
| tabs, full_storage, old_saves, slurs | Subjects that cross several files |
| model | The plain model that the page is played beside |
| helpers, stored, player | The shared set-up: parties, the storage's keys and texts, and steps on the page |

The word list is in site/src/words. It's the American words of Vim's dictionary, less names and the abbreviations and slurs that were spotted, plus a few ordinary words that it lacks, and cut down to what these cakes can spell. The everyday words were picked by hand. So a new cake needs its words added there, as well as its rows in cakes.stet and its colors in style.css.

The days' recipes are in daily_recipes.txt, one to a line. Each has two long words that were picked by hand, and then the cheapest everyday division of each round. Saves and shared results rely on that file, so its lines can't be changed or added to.

The page uses Stet's look, icons, dialogs, toasts, tooltips, shortcuts and undo, and the drag gesture from extra/sortable. It leaves that package's `Sortable` and `board`, which lay out their own lists: here a letter sits in a ring or on a plate, slides between them, and has its own meaning for a tap. The calendar leaves extra/data_table, since its days are buttons and not rows to sort or filter, and widgets/list_keys, since Tab reaches them as it does the other cakes.

Measured by hand in Chromium on a desktop, the download is 264 KB compressed. The page opens in about 0.2 s, and a cake in under 0.1 s, even with thirteen years of days in the save. The slowest hint for 43,000 awkward parties took 0.1 s.
