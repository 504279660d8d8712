# Reviews

## January 9, 2027, at a41e099

A second review, which looked where the one below didn't. I found no new bug. That review's bug is still there: March 14's cake accepts COLOREDS.

### For the owner to decide

README.md allows each of these or leaves it open, but each could hurt a player.

1. **Should DONUT and RACCOONS be words?** On Concert, serve ORCHESTRA CONDUCTOR and spell DONUT SCORCH CREATOR. Bruno says "That's not a word I know.", and the round can't be served. That cake accepts DONUTS, and it accepts RACCOON but not RACCOONS. April 25's accepts AXES but not AXE, and February 15's refuses EMOJIS. All are American spellings, but Vim's American dictionary lacks them. DONUT fits 28 cakes.
2. **Should SHEENY and ILLEGALS go with COLOREDS?** SHEENY DOUGH TRIVIAL is served on February 6, and ILLEGALS OCEAN THEIR on January 30, each as the second round. SHEENY is a slur for a Jew, though it also means shiny. ILLEGALS demeans immigrants, whom the rule doesn't name. BUSHMAN (February 26), CRIPPLE (March 2) and PYGMY (October 16) get "Now that's a slice!" too. No hint offers any of them.
3. **Should the help be in reach with large text?** At 360 by 640, with the browser's font size at 24 pixels, "How to play" is wholly past the right edge, and the page doesn't scroll sideways. On a day's cake most of the doorbell's button is too, and the bakery's button for starting over loses the words "Start the". At 20 pixels, a third to a half of the help's button is cut off.
4. **Should the notice that nothing could be saved cover the buttons?** With the storage full, tap a letter at 360 by 640. The notice lies over Undo, Reset, Hint and Serve until it's dismissed. At 844 by 390 it covers Undo and Reset.
5. **Should a click that slips still move its letter?** If the mouse moves 5 pixels while a letter on the cake is pressed, nothing happens, though the pointer never left that letter. A finger can slip 12 pixels and still tap.

### What I tried

The page was the released site in Chromium, with touch and phones emulated. I used no real phone, other browser or screen reader.

- **The word list.** I read all 13,214 everyday words, and saw no slur or coarse word that a hint could offer. I read 20,477 of the 39,455 rarer ones, skipping regular forms of other listed words, but not the plurals of everyday ones. I also looked for plurals and singulars that lack each other.
- **Every cake.** On the twelve and all 366 days, the two long words run clockwise as they're drawn. Giving them to the opposite guests, and then following the hints, matched the baker every time. A separate search of the whole list beats the baker on just six of the twelve, each by one grumble, as README.md says.
- **Fingers and the mouse.** Taps 120 ms apart, long presses, two fingers at once, a canceled touch, turning the phone or scrolling during a drag, and letting go outside the window.
- **Keys.** A held Enter, capital letters, where the focus goes after each way out of the results, and 2,800 random steps with Tab, Space, Enter and Escape among them.
- **Windows.** At 299 sizes, from 280 by 260 to 3440 by 1400, with two, three and five guests, every letter and the four buttons could be reached. The help's button couldn't at 280 wide. I also looked at the hint cards on phones, dark mode and forced colors.
- **Other settings.** Five other locales, plain HTTP, a frame on another site, and text that's swapped as a translator would swap it.
- **Saves.** A tab with the release from before the days played beside this one, and no party, hint, best or counted day was lost. I also cleared the storage under an open tab, and filled it a second time, which brought the notice back.

## January 9, 2027, at 4eea4f1

One bug, in the word list. I found none in the scoring, the hints, the streak or the links.

### The bug: a racial slur is accepted

- **Input.** On March 14, 2027 or later, open `?cake=2027-03-14` and type COLOREDS. Or serve LEFTOVERS DELICIOUS, and then COLOREDS ELUSIVE FIT.
- **Right answer.** It's refused. README.md says that a word whose main use is as a slur isn't listed. COLORED is an ordinary adjective, but its plural is only a noun for people, by their race.
- **What happened.** Bruno says "Now that's a slice!", and the round is served. Six more of 2027's cakes can spell it: June 13, September 21, October 10, and December 3, 19 and 23. No hint offers it.

### For the owner to decide

README.md allows each of these or leaves it open, but each could hurt a player.

1. **Should more words go with COLOREDS?** MAMMY (October 13) and LIMEY (March 8) are accepted, while KRAUT, MICK and GRINGO aren't. MAMMIES, LIMEYS, PAPOOSE, POMMY and POMMIES are listed too. I searched for a few hundred suspects and didn't read the whole list, so there may be others.
2. **Should a friend's link to tomorrow's cake open?** At 7 p.m. on March 1 in Los Angeles, `?cake=2027-03-02` opens Birthday with "That cake isn't in the bakery." Nothing says that the link will work at midnight, and `cake` is gone from the address, so a reload then won't open it. This is README.md's open question.
3. **Should only looking at a cake count as playing it, when the storage has been full?** Tab B opens `?cake=winter`. The storage fills, and tab A picks Winter and moves nothing. Once there's room, B takes a hint. A's untouched cake wins as "the unsaved one", so B's hint cards vanish and the save has no hint.
4. **Should a hint outlast such a merge?** Two tabs have Birthday with one round served, and the storage fills. A serves a second round, which isn't saved, and B takes a hint, which is. Once there's room, A finishes with all three cherries, "No hints" included.
5. **Should a link warn before it drops unsaved rounds?** Serve two rounds while the storage is full, make room, and open a link in that same tab. Both rounds are lost, as they are by a reload. The notice that nothing could be saved had been shown. A link in a new tab loses nothing.
6. **Should a link survive text that's stuck to its name?** `?cake=winter?utm_source=x`, `?cake=winter.` and `?cake=winter)` each give the notice. Parameters that are added with `&`, and fragments, are ignored as they should be.
7. **Do phones narrower than 360 pixels matter?** At 320 by 568, "Start the September 30, 2027 cake over" runs 32 pixels past the bakery's left edge. It fits at both of the promised sizes.

### What I tried

All of it was on the built site, served from a folder, in Chromium. I used no real phone, other browser or screen reader.

- **Scores and hints.** Sixty parties of random words on days from 2027 to 2029, with reloads, matched a separate scorer. Each of their 180 hints was a real division into everyday words at the quoted price, and a separate search found none cheaper. The slowest took 34 ms.
- **Cakes and words.** Every known division of the twelve and the 366 recipes uses its cake's letters and starts no argument. Of the words in Vim's dictionary that a cake can spell, 435 aren't listed, and nearly all are abbreviations, numerals, slurs or coarse. No day's result has one of the baker's words in it, through 2032.
- **Links.** About twenty odd addresses, a link over a finished party, in a second tab, and with the storage full or blocked. Back to a page that the browser had kept, and waking a frozen tab, both showed the newer party.
- **Days.** Finishing just before midnight, on both sides of a change to summer time, on a leap day, and in Kiritimati, Kathmandu and Pago Pago.
- **Doing things twice.** Double clicks and taps on the buttons, keys while a dialog is open, and 850 random steps in two tabs, with drags that the other tab interrupted. The tabs agreed whenever they showed the same cake.
- **Saves.** With thirteen years of days, a link opened in under a second and a move took 50 ms. A save that's cut short gives a fresh game with no notice, and its text is kept under another key.

### What's called proved

In a scratch copy I made four slips at once, and `stet prove` still proved all 153 claims. The committed code has none of them, and README.md now says where these proofs stop. With the last two, all 219 tests passed as well.

- The bakery's button started over without asking, by a new function.
- The streak ignored every seventh day.
- Merging two tabs' saves made a best of 0 grumbles.
- A hint could offer a coarse word.
