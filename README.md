# One More Guest

A word puzzle. A cake is iced with eighteen letters, and two guests each get a word. Then the doorbell rings, and the same letters have to make three words, then four, then five. Guests grumble about every letter that's taken from them, so move as few as you can. There are twelve cakes and a new one every day, and each has a baker's score to match.

Drag letters between plates, or pick a plate and tap or type them. The help lists the keys. Progress is kept in the browser.

It's written in Stet, whose pages are experimental. It has only been tried in Chromium.

    stet run --watch    # serves it at http://127.0.0.1:8080, and needs Node 22.15 or later
    stet test --scripts
    stet prove
    stet release        # writes the site to site/dist, which can be served from any folder

## The rules

- A round is served only when every letter is on a plate, and every plate has a word from the list.
- Each letter that a guest had in the last round and no longer has costs a grumble. Rearranging is free, and identical letters are interchangeable.
- Each cake has a known division for two, three, four and five guests.

The brief left these open, and this is what was decided.

- The word list comes from Vim's English spelling dictionary. **Its license must be checked before the page is published.**
- No list is perfect. This one may lack a common word, or hold a slur that nobody has spotted.
- A gap of three or more letters between the biggest and smallest portions starts an argument. The round can still be served, and costs as many extra grumbles as the gap.
- A word has at least three letters, and is spelled the American way. Two guests may have the same word.
- A word whose main use is as a slur isn't listed. That's taken to mean one that demeans people for their race, nationality, sexuality, disability or beliefs, or for being immigrants. One that has ordinary uses stays, such as CRIPPLE, PYGMY or POM. Most words that are merely coarse or anatomical are accepted, and no hint offers them. Some are refused, such as ASS and CRAP.
- A saved party that served a word which has since been removed reopens at the first such round, with that round's letters on their plates. Its best stays.
- The first two words run clockwise round the cake, since eighteen scrambled letters would be too hard a start. Any two words are accepted.
- Letters can wait on the cake stand while the player thinks.
- A mouse press that never strays more than 10 pixels from where it began is a click, even if it ends off its letter. One that goes further is a drag.
- A finished party wins up to three cherries: for no arguments, for matching the baker, and for no hints. Undo doesn't take back a hint. Starting over makes a new party, which can win the cherry for no hints.
- A hint is the cheapest division of this round into everyday words, given what was really served last. It doesn't look further ahead.
- A reload clears the hint cards, and the hint still costs its cherry.
- The baker can be beaten on six of the twelve, where the baker's score is 12 and rarer words can do it in 11.
- Undo can take back a whole round, but doesn't outlast a reload or a change of cake. There's no Redo.
- Starting over asks first if the party is unfinished and has a served round, and says how many would be lost. It asks again if another tab serves more meanwhile.
- On a phone of 360 by 640, or 844 by 390, every plate and letter and the four buttons are in view without scrolling. Letters are at least 24 pixels across, except on a plate of more than nine, and the scorecard is a scroll away. Smaller windows get smaller letters, and the smallest have to scroll. A notice may lie over the four buttons.
- On those phones and one of 390 by 844, with the browser's font at 16 to 24 pixels, the header's three buttons are wholly in view, and no dialog's button is cut off at the side. With a font over 16 pixels, the title and the bakery's buttons may wrap.
- Tabs that show the same cake show the same party. A move or a hint in one clears the other's Undo and its hint cards.
- A tab looks at the save before it writes to it, so one that has been asleep erases nothing. If another tab has changed its party meanwhile, it shows that party, and drops the late move, Undo, hint or serving. Starting over is dropped too, unless there are rounds to ask about. Picking a cake still works.
- The page can't guard the moment that a browser takes to pass a save from one tab to another, since there's no lock on the storage. If two tabs save within a few milliseconds, the later save replaces the earlier one. If the system has suspended a tab's whole process, the browser still gives it the old save for the first instant after it wakes, under 30 ms when measured. A move in that instant replaces all that was saved while it slept, bests included.
- While the browser's storage is full, a notice says that nothing could be saved, and a reload loses those moves. Once there's room, the tab's next move saves them all, and keeps what other tabs saved for other cakes. If another tab has played the same cake meanwhile, the party with more rounds served is kept, or the unsaved one if they're level.
- A best that's edited by hand isn't checked.
- A sulking guest with an empty plate says their grumble.
- "Back to the party" and the button for starting over stay in view while the bakery scrolls, on those phones too.

**The cake of the day**
- Every date from January 1, 2027 has a cake, which is the same for everyone and has a known division for every party size. Its baker's score is 13 at most, and all the rules above apply to it.
- There are 366 recipes, which then come round again, each date with its own party. No two have the same letters or share a long word. The days borrow the twelve's colors in turn.
- Today is the date on the player's device. An open page notices a new day within a minute, and that never changes the party on the table.
- The bakery offers today's cake first, and its calendar opens any earlier day. It starts at this month, and its weeks start on Sunday. A later day opens only if it's been begun, which means that it has a letter on a plate, a served round, a hint or a best. The cake that was last open always comes back after a reload.
- The bakery's button is marked until today's cake has a best.
- A day counts when its cake's last round is served on that date, by the device's clock at that moment. Nothing that's played afterward, in any tab, takes it back. A cake that was finished early, as after flying west, counts only if its last round is served again on the day.
- The streak is the run of counted days that ends today, or yesterday if today hasn't counted yet. The longest run takes in every counted day, even one that's now in the future.
- A word is accepted, or offered in a hint, on every cake that can spell it or on none. The words that the twelve can spell change only when the owner names them.

**Links**
- A copied result's third line is a link: the address that the page is served from, folder included, and then `?cake=2027-03-01` or `?cake=winter`. Nothing else from the sender's address goes into it. The result, with its link, gives away no word.
- Opening a link puts its cake on the table, with the visitor's own party if they have one, and makes it the cake that was last open. It never loses or changes a party, a hint, a best or a counted day.
- Whatever else is in the address is ignored, and stays there. If it has `cake` twice, the first is followed.
- Once the page has opened, `cake` is gone from its address, with no extra step for the Back button.
- Names are in lower case, and dates are in just the form above. A link that can't be followed opens what would have opened without it, with the notice "That cake isn't in the bakery." In a background tab, the notice waits until the tab is shown.
- A link to a later day can be followed only if that day has been begun, or is the cake that was last open. Otherwise it doesn't open a day that hasn't come, even if it has come for the sender.

## What's proved

The proofs are about the functions that hold the rules. Unless a line says otherwise, they don't cover how the page calls those functions or draws their answers, the device's date, or the browser's storage. They take the word list, the cakes' letters and recipes, and the baker's scores as given, and they hold for calls that finish without a panic.

**Letters**
- Each position on the cake has exactly one tile, with the letter that's iced there, and it's on the stand or on a plate that exists.
- A move puts its tile at the spot that was asked for, and leaves every other tile where it was and in order. A move of a tile or to a plate that isn't there changes nothing, and nor does any move once the party is over.
- Reset puts back the plates that were last served, or the uncut cake in the first round.
- A typed letter picks a tile with that letter whenever there's one off the chosen plate, and takes it from the stand if it can.

**Rounds and the score**
- A round is accepted exactly when the party isn't over, the stand is empty and every plate has a listed word. Every served round uses each of the cake's letters once, and has one more guest than the last. No later move, reset or serving changes it.
- A guest's loss is the number of copies of each letter that they're short of, so it's zero exactly when they still have everything. That many letters of their last word are struck out, and only ones that they're short of.
- A round costs its guests' losses since the round just before it, plus the gap when that's three or more. That's the price that was quoted before it was served, and a party's score is the sum of its rounds.
- Sliding a letter along its plate, or swapping two identical letters between any two places, leaves the round's price as it was.
- No guest sulks without a loss. One who has a loss sulks or argues, and nobody argues over a gap of less than three. One who sulks at an empty plate says their grumble.
- Each cherry is won exactly when the party is finished and its condition is met.

**Hints**
- After the first round, no division into everyday words costs less than the hint, for any number of guests and whatever was served.
- Whatever was served, each word of a hint is an everyday word, or is in the cake's known division for that round. That none of those is a slur or coarse is only tested, for the ones that the tests know.
- A hint quotes the true price of its words. Revealing them changes neither the words nor the price.

**Starting over**
- The page's step for starting over throws away an unfinished party's served rounds only after the player has agreed to lose at least that many. That the buttons use this step is only tested. So are the question itself, when it's skipped, and noticing rounds that another tab served.

**Days and streaks**
- Serving counts a day exactly when it's the last round of today's cake. Nothing on the page but serving uses that rule.
- No rule ever removes a counted day, and merging two tabs' days gives just those that either had.
- The streak is the length of the unbroken run of counted days that ends today, or yesterday if today hasn't counted. The longest run is the longest of all such runs, whenever it ended. For both, looking up whether a day has counted is only tested.
- Today and every earlier day may be opened, and so may a later one with a served round. A later one that has never been opened may not. What happens to a later day that has been opened, but has no served round, is only tested.

**Links**
- A name in a link finds the cake that has exactly that name, and no other spelling finds one. A link works for each of the twelve, and for each day that may be opened. It doesn't for a later day that has never been opened.
- When the page follows a link, it never uses the code that saves a party or a counted day. Noting which cake was last open changes no party, hint or best. That a link saves nothing else is only tested, as is reading and tidying the address.

**Saves**
- A party that's saved and then reopened has the same tiles in the same order, on the stand and on each plate, in every round. Saving one cake changes no other cake's party, hint or best. Writing the save as JSON and reading it back is only tested.
- A save that's edited by hand still has to pass the rules for its rounds.
- Saving a party sets a best only if the party is finished. The best then keeps whichever grumbles are fewer and whichever cherries are more, so it never gets worse.
- Anywhere on the page, a party is saved only after the step that takes in other tabs' saves has run for that same event. What that step finds, and that a late action is then dropped, is only tested.
- After the storage has been full, a tab merges its unsaved work with what other tabs saved. That makes no best worse, and each best's grumbles and cherries are ones that a side had.
- The merge keeps the party of any cake that only one side changed, and just opening a cake for the first time can count as a change. If both changed it, the party with more rounds is kept, or the unsaved one if they're level. The other party is lost, with its hint. When the page merges, and what it compares the two sides with, is only tested.

## What's checked as it runs

Each hint after the first round is checked, on every call, to be a real division that costs no more than the known one.

## What's only tested

- That each cake has eighteen letters, that its known divisions are real and start no argument, and the baker's scores. The tests serve every division of the twelve and of all 366 recipes, and beat the baker on the six.
- That no everyday words beat a recipe in any one round, that no letters or long words come back too soon, and that the days' letters never change. That any date has a cake, and a name of its own.
- That the twelve accept and suggest just the words that they did before the days, apart from six that were added and one that was removed.
- That about eighty ordinary words, which the dictionary might lack, are listed with their plurals. Nine are known to be missing, such as TAHINI and QUINOA.
- The date, the mark, the calendar and the streak as the page shows them: over midnight, in Tokyo and Los Angeles, before 2027, by keyboard and on phones.
- That a counted day outlasts Undo, starting over, a reload, a full storage and another tab's stale save.
- Links as the page follows them: on a first visit, with other parameters, in a second tab, with a full storage, and that the saved parties, hints, bests and counted days are the same afterward. A script follows one and copies its result on the built site, in a folder.
- That a copied result has none of the baker's words, on every cake, apart from ORE inside "One More Guest" and CON inside "Concert". The site's own address isn't looked at, since it's the same for every cake.
- Looking a word up, and that every listed word has three letters or more, which the proof about hints takes as given.
- That no slur is listed. The test knows about a hundred, with their endings. The rest of the list was read by eye, apart from the days' plurals and other derived forms.
- That the page's controls call the rules as they should. Sessions of tapping, clearing, serving, undoing, asking for hints, starting over, reloading and changing cakes are played beside a plain model, and the plates, the scorecard and the save are compared after each step. Some sessions share their steps between two tabs.
- That the chosen plate exists, and that no hint shows without costing its cherry. Both are tried after every event of every page test.
- That the advice in the first round says whether a long word leaves another. Every such word is tried on the twelve and on six days' cakes.
- The first round's hint, and the order in which a hint's words are given away.
- That a save comes back through its JSON, and that one from the first release, or one that served a removed word, still opens.
- That a tab which has missed another's save erases none of it, whether it types, taps, presses a button or picks a cake. A script has Chromium really freeze a tab, and types in it as it wakes.
- That saving goes on after the storage has been full. Two tabs play while it fills and empties at random.
- That a small phone shows everything, at both sizes, for two to five guests, and with any number of letters on the stand or on a plate.
- That large text cuts off no button in the header or a dialog. A script tries each font size on the three phones.
- That the bakery's two buttons stay in view, and never cover the one of the twelve that has the focus.
- That each dialog opens at its top in a small window, and that the help lists the keys at any width, except on a phone.
- The rest of what the page shows and does: dragging, clicks that slip, touch, typing, the layout, the guests' remarks, which of them argue, and the final chart.

The hint's search is also compared with trying everything, for three to five guests on made-up words.

These were measured by hand, in Chromium on a desktop. The download is 264 KB compressed. The page opens in about 0.2 s, and a cake in under 0.1 s, even with thirteen years of days in the save. The slowest hint for 43,000 awkward parties took 0.1 s.

No test has the dictionary, so none checks that the list has all that the days' cakes can spell. Nothing checks how the doorbell sounds, and the page hasn't been tried with a screen reader.

## The code

It's all in site/src, apart from the scripts in test.

| Files | Job |
|-|-|
| words, division, scoring, cakes, plates, party, cherries, counted | The rules |
| baker, hints, typing, reactions, journey, layout, saves | Other plain logic, with no page in it |
| proofs/ | The lemmas for the files of the same names |
| game, today, links, hand, keyboard, screen, doorbell | The state, and the input that changes it |
| app, stage, seat, portrait, scenery and the rest | The views |

The word list is in site/src/words. It's the American words of Vim's English spelling dictionary, less names and the abbreviations and slurs that were spotted, plus a few ordinary words that it lacks, and cut down to what these cakes can spell. The everyday words were picked by hand. So a new cake needs its words added there, as well as its rows in cakes.stet and its colors in style.css.

The days' recipes are in daily_recipes.txt, one to a line. Their long words were picked by hand, and the rest were found by a search for the cheapest everyday division of each round. Saves and shared results rely on that file, so its lines can't be changed or added to.

The page uses Stet's look, icons, dialogs, toasts, tooltips, shortcuts and undo, and the drag gesture from extra/sortable. It leaves that package's `Sortable` and `board`, which lay out their own lists: here a letter sits in a ring or on a plate, slides between them, and has its own meaning for a tap. The calendar leaves extra/data_table, since its days are buttons and not rows to sort or filter, and widgets/list_keys, since Tab reaches them as it does the other cakes.
