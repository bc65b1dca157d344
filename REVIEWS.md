# Reviews

## 9 January 2027, at 8a21999

I read the rules and the views, and drove the page in page tests, some in Chromium. I tried turning a
house down together with cuts, corrections, Undo and taking it on again; ways of writing an address;
adding and removing partners; six Undos at once; two tabs; full storage; the highest and lowest
prices; and an odd name at a phone's width. On all five listings at 14 prices, with feedback logged,
a rise added nobody, nobody came twice, no card broke a limit, and the bars and the summary agreed
with the list. I didn't try two tabs saving within milliseconds, a killed browser or a large register.

### Bugs, worst first

Each starts from a fresh page.

**1. Correcting an address makes one house into two, which costs a buyer calls about others.**

- Input: book Marchetti, and log that she turned it down as too expensive. Take on The Old Forge, then
  14 Orchard Lane again, and set £440,000. Book her, and log the same. Change the address to
  "14 Orchard Lane, Aldermere", and choose "A correction". Take on The Old Forge, and set £460,000.
- Right: it suits 14, she's second, and her bar ends at £510,000, as happens without the correction.
  The agent has said that it's the same house, and the ticket says that "a household that has turned
  down only one house misses no call about any other because of it". README.md's rule that a
  correction "changes no other viewing" doesn't call for counting them as two houses.
- Seen: it suits 13, without her, and her bar ends at £420,000. Her file says "Won't go over
  £420,000", citing that house under both addresses, and "Will stretch to £472,000" has gone.

**2. Spacing and full stops can make another house, so someone who turned it down is booked again.**

- Input: change the address to "14A Orchard Lane". Book Voss, and log that she turned it down for no
  parking. Take on 14 Orchard Lane, change the address to "14 A Orchard Lane", and fill Saturday.
- Right: it suits 8, without her. README.md says that a house goes by its address, whatever its
  "capitals, spacing, commas or full stops".
- Seen: it suits 9, and she's first and is booked for 10:00. She's also back after
  "14 Orchard Lane, AL1 2BC" becomes "14 Orchard Lane, AL12BC", after "1 J.F.K. Road" becomes
  "1 JFK Road", and when a pasted address has a no-break space, which looks just the same.

**3. Undo can put a viewing back at an address that has been corrected.**

- Input: change the address to "14 Orchad Lane". Book Voss, log that she turned it down for no parking,
  and remove that viewing from her file. Change the address to "14 Orchard Lane", as a correction.
  Take on The Old Forge, press Undo, and take on 14 Orchard Lane.
- Right: it suits 8, without her, as it does if Undo is pressed before The Old Forge. README.md says
  that the viewing "comes back as it was, but for any correction of the address since".
- Seen: it suits 9, and she's first. Her file has the viewing at "14 Orchad Lane".

**4. Removing a partner can switch an inference back on.**

- Input: give Yusuf Demir a partner, Ela Demir, who wishes for the same two areas, Northfield and
  Station Quarter. Book Demir, log an offer of £440,000, and switch off "Will live in Riverside".
  Remove Yusuf.
- Right: it stays off. README.md starts an inference switched on only "if the wish becomes another",
  and they still wish for the same two areas.
- Seen: it's on again, and nothing says so.

**5. The slider can part from the price.**

- Input: add a buyer with the highest ceiling, £5,000,000, and press End on the slider.
- Right: the slider and the price agree, at £5,000,000 or less.
- Seen: the thumb sits at 6000k, while the price, its line and the list stay at £450,000.

### For the owner to decide

I saw each of these. They look deliberate, or README.md names them, but each could hurt.

- **A correction brings back someone who turned the house down before it was last taken on.** Voss
  turns it down, and Solberg is "Not interested". Take on The Old Forge and then 14 Orchard Lane, and
  correct the address. Solberg's no is carried, but Voss is first again, and filling books her,
  though the question says that a correction carries "this house's bookings, refusals and feedback".
  With no booking or refusal there's no question at all.
- **There's no way to record the call that a cut prompts.** Voss finds it too expensive, and it's cut
  to £440,000. Her card has neither "Book" nor "Not interested", until the house is taken on again.
  Saving "Too expensive" again a week later counts as a correction of the first viewing, so she stays
  on the list with "It's now £10,000 less".
- **Feedback takes whatever price the slider was left at.** Book Voss at £450,000, try £480,000, log
  "Too expensive", and go back to £450,000. She's on the list, and her card says "It's now £30,000
  less". The form doesn't show that price for a rejection, and a correction can't change it.
- **Feedback keeps a detail that was entered wrongly.** Log Solberg's offer while Garden is unticked,
  tick it, and save the feedback again. "Will do without a garden" stays.
- **One house under two spellings counts as two.** Solberg turns down "14 Orchard Lane" and
  "14 Orchard Ln" for no study, and then isn't rung about The Old Forge. "St Anne's" with a straight
  apostrophe and "St Anne’s" with a curly one, as phones type it, are two addresses too.
- **One buyer can be on the register twice.** After Voss turns the house down, add her with
  "+44 7700 900436". She's accepted with no warning and is first, and filling gives her a second slot.
- **A rejection that came with the register is for good.** Brandt & Moreau can't be put back on the
  list for 52 Albert Road, even if they change their minds.
- **The copied diary leaves out flags.** Ellery, booked and then marked as no longer looking, is
  copied like anyone else.
