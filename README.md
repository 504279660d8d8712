# One More Guest

A word puzzle. A cake is iced with eighteen letters, and two guests each get a word. Then the doorbell rings, and the same letters have to make three words, then four, then five. Guests grumble about every letter that's taken from them, so move as few as you can. There are twelve cakes, and each has a baker's score to match.

Drag letters between plates, or pick a plate and tap or type them. The help lists the keys. Progress is kept in the browser.

It's written in Stet, whose pages are experimental. It has only been tried in Chromium.

    stet run --watch    # serves it at http://127.0.0.1:8080, and needs Node 22.15 or later
    stet test
    stet prove
    stet release        # writes the site to site/dist

## The rules

- A round is served only when every letter is on a plate, and every plate has a word from the list.
- Each letter that a guest had in the last round and no longer has costs a grumble. Rearranging is free, and identical letters are interchangeable.
- Each cake has a known division for two, three, four and five guests.

The brief left these open, and this is what was decided.

- A gap of three or more letters between the biggest and smallest portions starts an argument. The round can still be served, and costs as many extra grumbles as the gap.
- A word has at least three letters. Two guests may have the same word.
- The first two words run clockwise round the cake, since eighteen scrambled letters would be too hard a start. Any two words are accepted.
- Letters can wait on the cake stand while the player thinks.
- A finished party wins up to three cherries: for no arguments, for matching the baker, and for no hints. Undo doesn't take back a hint, but starting the cake over does.
- A hint is the cheapest division of this round into everyday words, given what was really served last. It doesn't look further ahead. The baker's score is a good one, and isn't known to be the lowest possible.
- Undo can take back a whole round, but doesn't outlast a reload or a change of cake. If two tabs play the same cake, the last to move is the one that's saved.

## What's proved

- However letters are moved, none is lost, copied or changed, and moving one leaves the others in order.
- A round is accepted exactly when the party isn't over, the stand is empty and every plate has a listed word. Every served round uses each of the cake's letters once, and has one more guest than the last.
- A guest's loss is the number of copies of each letter that they're short of. So rearranging never changes it, and it's zero exactly when they still have everything.
- An argument costs the gap when that's three or more, and otherwise nothing.
- A later party never makes a saved best worse.

These hold for calls that finish without a panic. Each hint after the first round is checked, on every call, to be a real division that costs no more than the known one.

## What's only tested

- That each cake's known divisions are real and start no argument. The test tries all 48.
- That a round is scored against the right earlier round, that a moved letter lands at the right spot on its plate, and which cherries are won.
- That the search for a hint finds the cheapest division. It's compared with trying everything, on a small word list.
- Saving and resuming, and all that the page shows and does: tapping, dragging, touch, typing, the scorecard and the final chart.

Nothing checks how the doorbell sounds, and the page hasn't been tried with a screen reader.

## The code

It's all in site/src.

| Files | Job |
|-|-|
| words, division, scoring, cakes, plates, party, cherries | The rules |
| baker, hints, typing, reactions, journey, layout, saves | Other plain logic, with no page in it |
| game, hand, keyboard, screen, doorbell | The state, and the input that changes it |
| app, stage, seat, portrait, scenery and the rest | The views |

The word list is in site/src/words. It's the American words of Vim's English spelling dictionary, less names and the abbreviations and slurs that were spotted, and cut down to what these cakes can spell. The everyday words were picked by hand. So a new cake needs its words added there, as well as its rows in cakes.stet and its colors in style.css.

The page uses Stet's look, icons, dialogs, toasts, shortcuts and undo, and the drag gesture from extra/sortable. It leaves that package's `Sortable` and `board`, which lay out their own lists: here a letter sits in a ring or on a plate, slides between them, and has its own meaning for a tap.
