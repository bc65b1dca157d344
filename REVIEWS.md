# Reviews

## 9 January 2027, at 8a21999

I read the rules and the views, and drove the page in page tests, some in Chromium. I tried turning a
house down together with cuts, corrections, Undo and taking it on again; ways of writing an address;
adding and removing partners; six Undos at once; two tabs; full storage; the highest and lowest
prices; and an odd name at a phone's width. On all five listings at 14 prices, with feedback logged,
a rise added nobody, nobody came twice, no card broke a limit, and the bars and the summary agreed
with the list. I didn't try two tabs saving within milliseconds, a killed browser or a large register.

### Bugs, worst first

Each starts from a fresh page.

**1. Correcting an address makes one house into two, which costs a buyer calls about others.**

- Input: book Marchetti, and log that she turned it down as too expensive. Take on The Old Forge, then
  14 Orchard Lane again, and set £440,000. Book her, and log the same. Change the address to
  "14 Orchard Lane, Aldermere", and choose "A correction". Take on The Old Forge, and set £460,000.
- Right: it suits 14, she's second, and her bar ends at £510,000, as happens without the correction.
  The agent has said that it's the same house, and the ticket says that "a household that has turned
  down only one house misses no call about any other because of it". README.md's rule that a
  correction "changes no other viewing" doesn't call for counting them as two houses.
- Seen: it suits 13, without her, and her bar ends at £420,000. Her file says "Won't go over
  £420,000", citing that house under both addresses, and "Will stretch to £472,000" has gone.

**2. Spacing and full stops can make another house, so someone who turned it down is booked again.**

- Input: change the address to "14A Orchard Lane". Book Voss, and log that she turned it down for no
  parking. Take on 14 Orchard Lane, change the address to "14 A Orchard Lane", and fill Saturday.
- Right: it suits 8, without her. README.md says that a house goes by its address, whatever its
  "capitals, spacing, commas or full stops".
- Seen: it suits 9, and she's first and is booked for 10:00. She's also back after
  "14 Orchard Lane, AL1 2BC" becomes "14 Orchard Lane, AL12BC", after "1 J.F.K. Road" becomes
  "1 JFK Road", and when a pasted address has a no-break space, which looks just the same.

**3. Undo can put a viewing back at an address that has been corrected.**

- Input: change the address to "14 Orchad Lane". Book Voss, log that she turned it down for no parking,
  and remove that viewing from her file. Change the address to "14 Orchard Lane", as a correction.
  Take on The Old Forge, press Undo, and take on 14 Orchard Lane.
- Right: it suits 8, without her, as it does if Undo is pressed before The Old Forge. README.md says
  that the viewing "comes back as it was, but for any correction of the address since".
- Seen: it suits 9, and she's first. Her file has the viewing at "14 Orchad Lane".

**4. Removing a partner can switch an inference back on.**

- Input: give Yusuf Demir a partner, Ela Demir, who wishes for the same two areas, Northfield and
  Station Quarter. Book Demir, log an offer of £440,000, and switch off "Will live in Riverside".
  Remove Yusuf.
- Right: it stays off. README.md starts an inference switched on only "if the wish becomes another",
  and they still wish for the same two areas.
- Seen: it's on again, and nothing says so.

**5. The slider can part from the price.**

- Input: add a buyer with the highest ceiling, £5,000,000, and press End on the slider.
- Right: the slider and the price agree, at £5,000,000 or less.
- Seen: the thumb sits at 6000k, while the price, its line and the list stay at £450,000.

### For the owner to decide

I saw each of these. They look deliberate, or README.md names them, but each could hurt.

- **A correction brings back someone who turned the house down before it was last taken on.** Voss
  turns it down, and Solberg is "Not interested". Take on The Old Forge and then 14 Orchard Lane, and
  correct the address. Solberg's no is carried, but Voss is first again, and filling books her,
  though the question says that a correction carries "this house's bookings, refusals and feedback".
  With no booking or refusal there's no question at all.
- **There's no way to record the call that a cut prompts.** Voss finds it too expensive, and it's cut
  to £440,000. Her card has neither "Book" nor "Not interested", until the house is taken on again.
  Saving "Too expensive" again a week later counts as a correction of the first viewing, so she stays
  on the list with "It's now £10,000 less".
- **Feedback takes whatever price the slider was left at.** Book Voss at £450,000, try £480,000, log
  "Too expensive", and go back to £450,000. She's on the list, and her card says "It's now £30,000
  less". The form doesn't show that price for a rejection, and a correction can't change it.
- **Feedback keeps a detail that was entered wrongly.** Log Solberg's offer while Garden is unticked,
  tick it, and save the feedback again. "Will do without a garden" stays.
- **One house under two spellings counts as two.** Solberg turns down "14 Orchard Lane" and
  "14 Orchard Ln" for no study, and then isn't rung about The Old Forge. "St Anne's" with a straight
  apostrophe and "St Anne’s" with a curly one, as phones type it, are two addresses too.
- **One buyer can be on the register twice.** After Voss turns the house down, add her with
  "+44 7700 900436". She's accepted with no warning and is first, and filling gives her a second slot.
- **A rejection that came with the register is for good.** Brandt & Moreau can't be put back on the
  list for 52 Albert Road, even if they change their minds.
- **The copied diary leaves out flags.** Ellery, booked and then marked as no longer looking, is
  copied like anyone else.

## 9 January 2027, a second look, at 4fd5e77

The code is as it was for the review above, so its findings stand, and I looked elsewhere. I drove
the built page in Chromium with mouse and key events. I tried double clicks, the keyboard, odd prices
and pasted text, small windows, the Register's search, and new partners and limits against old
viewings. I also tried what that review left out, and found nothing new there:

- A browser that was killed just after Save, or a tab closed just after Book, lost nothing. With
  storage blocked, the page works and says that it can't save.
- Two tabs that booked at the same instant lost one booking, as README.md warns. At 5, 20 and 60 ms
  apart they lost none, in four tries each.
- With 1,030 households and 3,000 logged viewings, it opened in 1.2 s, and a slider step or a key in
  the address took 0.2 s. With 330 households, scrolling reached every row of the Register.

I didn't try touch, a screen reader or another browser.

### Bugs, worst first

Each starts from a fresh page. The numbers go on from the review above.

**6. Double-clicking a listing can change its asking price.**

- Input: in a window of 1400 by 900, press "Take on another house", and double-click The Old Forge
  just above its middle, at (930, 310), where the slider lies behind it.
- Right: it's taken on at £495,000, and suits 11, as after one click. She never chose another price.
- Seen: it's taken on at £740,000, and suits 1. Nothing says so, and it's still that after a reload.
  8 Signal House came in at £291,000 in place of £255,000, which is harder to notice. Both go wrong
  at 1366 by 768 too.

**7. A feedback form undoes a rejection that another tab has saved.**

- Input: book Voss, log "Liked it", and open her feedback again. In a second tab, correct it to
  "Turned it down", for no parking. In the first, type only a remark, and save.
- Right: the rejection stays, with the remark, or she's told of the clash. README.md says that "a form
  saves only what she changed in it, so it undoes nothing that another tab saved meanwhile". That may
  have been meant for entries alone, but feedback is lost here with no warning.
- Seen: it's "Liked it" again in both tabs, the house suits 9, and Voss is the first call.

**8. With two Undos for one visit, the older feedback can stay and the newer be lost.**

- Input: book Voss, log "Liked it", and remove that viewing from her file. Log that she turned it down
  for no parking, and remove that too. There are now two notices that read the same. Press Undo on the
  lower, which is the older, and then on the other.
- Right: it suits 8, without her, as it does in the other order. README.md says that "if the same
  visit has been logged again, the newer feedback stays".
- Seen: "Liked it" stays, and she's first of 9. The rejection is gone for good, and the notice says
  that it wasn't restored "since that viewing has been logged again".

**9. A file says that an old offer broke limits which didn't exist then.**

- Input: in Marchetti's entry, lower the ceiling from £510,000 to £460,000, and make Study a deal
  breaker. Read her offer of £472,000 on 17 October 2026.
- Right: it has no such notes, or they say that the limits came later. The offer was within all of
  her limits when she made it.
- Seen: "This broke a deal breaker (no study), which still stands" and "This was above their ceiling,
  which still stands". So she reads as someone who ignores her own limits.

### For the owner to decide

I saw each of these. They follow from README.md or look deliberate, but each could hurt.

- **A lower ceiling can put a household on the call list.** Pickering turned down £465,000 and
  £470,000, so he "won't go over £430,000". Give him a partner with a ceiling of £460,000, and that
  inference vanishes without a word, since the new ceiling "already explains" both. His bar rises to
  £460,000, and he's to be rung at £450,000. Lowering his own ceiling from £490,000 to £480,000
  raises his bar to £480,000, though there his file says that the viewings are set aside.
- **A new partner's wishes are loosened by offers from before they joined.** Give Voss a partner who
  wishes for a study and 4+ bedrooms. At once they "will do without a study" and "will take 3
  bedrooms", and they stay first, with no compromise.
- **Filling books again whoever has just been cancelled.** Fill Saturday, cancel Voss, and fill the
  gap. She's back at 10:00. The only way to have it pass over someone who can't make this Saturday is
  "Not interested".
- **Feedback can be corrected only while the booking is there.** Voss turns it down, and her booking
  is cancelled to free the slot. Her file then offers only "Remove this viewing". The form has no date
  either, so Saturday's viewing that's logged on Monday is filed as Monday's.
- **"Too few bedrooms" in houses of two sizes teaches nothing.** Solberg turns down a 3-bed and a
  2-bed for it. She's second on the list for a 1-bed, which "has everything that they asked for".
- **One switch covers later evidence too.** Demir offers on 14 Orchard Lane, and "Will live in
  Riverside" is switched off. He then offers on The Old Forge. The notice says "Learned about Demir:
  Will live in Riverside or the villages", but that's off, and the villages can't be switched on alone.
- **A misplaced comma passes for a price.** A new buyer's ceiling of "520,00" is saved as £52,000 with
  no warning, so she isn't on the list. An asking price of "437,5k" is £4,375,000, while "437.5k" and
  "1.2m" are refused.
- **Two households can't become one.** Solberg can't be added as Demir's partner with her own phone,
  even once she's marked as no longer looking, and a household can't be removed.
- **The Register can't be searched by phone,** as when a buyer rings back. "07700 900436", which is
  Voss's, finds nobody.
