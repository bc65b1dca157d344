# Buyers for This House

This page is for an estate agent who has a new house to sell, and six viewing slots on Saturday. She
describes the house, and the page narrows her register of buyers to those worth ringing. It goes by
what they asked for, and by what they did at past viewings. The register starts with 30 made-up
households, and she can add her own. There's no server, and her work is saved in the browser.

## Using it

The page is written in Stet, whose pages are experimental, and has only been tried in Chromium. With
Node 22.15 or later, run this in the project's folder, and open http://127.0.0.1:8080.

    stet run --watch

1. A fresh page has 14 Orchard Lane at £450,000, which suits 9 of 30 households. Each bar ends at
   the highest price at which one household stays in.
2. Type `440k` as the asking price. The house now suits 10, since Novak's bar ends at £440,000.
3. Ring down the call list, where each card explains the match and says who must sell first. Margaret
   Ellery says no, so press **Not interested** on her card.
4. Press **Fill from the call list**. Saturday now has Voss, Marchetti, Whitlock, Solberg, Novak and
   Nair.
5. Voss comes, and finds it too dear. Under her name in Saturday's diary, press **Log feedback**, then
   **Turned it down**, **Too expensive** and **Save**. The house now suits 9, and her bar ends at
   £430,000.

For the next house, press **Take on another house**. New buyers are added from the **Register** tab.
Any name opens that household's file, where you can change what they asked for.

## Words

- An **entry** is what one buyer has told the agent. A **household** is one buyer or two partners,
  and its **file** has their entries and viewings.
- A **deal breaker** is something that a buyer must have, and their **ceiling** is the most that
  they can pay. A **wish** is something that they might give up, such as a budget.
- A **point** is what one of those is about: bedrooms, area, type, one feature, or price. To
  **restate** a point is to change what an entry says on it.
- A **booking** is a slot on Saturday, and a **viewing** is a visit that has happened. **Feedback**
  is the agent's record of a viewing, and an **edit** is a change to feedback.
- A **refusal** is "Not interested", said on the phone.
- A **rejection** is turning a house down at a viewing.
- An **inference** is something that the page has learned from offers or rejections.
- A **correction** is a change to the address of a house that's still the same house.

## The rules

### From the brief

- A buyer's deal breakers and ceiling are never loosened by inference.
- Every inference cites the viewings behind it, and can be switched off.
- Raising the price never adds a household to the call list, and a household is on it only once.

The brief, in [SPEC.md](SPEC.md), leaves the rest open, so the rules below are this page's choices.

### Who is called

- **A house suits a household** that's still looking if it's within their deal breakers and ceiling,
  misses at most one wish, and isn't ruled out by an inference or a rejection.
- **A rejection at their latest viewing of the house** takes them off its call list, however long
  ago that was. If price was their only reason, they're back at £10,000 below what was then asked, and
  their card gives both sums. This has no switch, and restating doesn't undo it, but editing or
  removing the feedback does.
- **The summary counts them** as ruled out by viewings, or as priced out if a cut would bring them
  back, unless their entry rules the house out anyway. The Register and their file always say when
  and why they turned it down.

### Inferences

- **One offer loosens** each wish that the house missed, as far as that house went, so an offer on
  three bedrooms says nothing about two. It doesn't count if it broke a deal breaker on that point.
- **Two rejections tighten** a wish into a demand, if they were of different houses and gave it as
  the reason. They can also reveal a need that was never stated, though not a lower budget, and more
  bedrooms only if both houses had the same number. A rejection doesn't count if a deal breaker or
  ceiling explains it, and reveals nothing if a wish does.
- **An offer wipes out** the rejections for something that its house lacked too, up to and including
  its own day. It does so even if it's switched off or broke a deal breaker.
- **Later rejections undo a loosening** only if they include two different houses that its offers
  would have excused, and even then it keeps any offer that would have excused none. After offers of
  £440,000 and £470,000, rejections at £450,000 and £460,000 leave £440,000. So a wish can be both
  loosened and tightened, each with its own switch, and the demand then gives way as far as the
  offers went, and says so.
- **A switch belongs to the wish as it was stated.** If the wish becomes another, as with a new
  budget or a partner's lower one, what's inferred about it starts switched on.

### Saturday

- **A booking is kept, but flagged,** if the household stops looking or the house stops suiting them
  before they've come. A cancellation has no Undo.
- **A booking moves** only when a new time is confirmed, and swaps with whoever had that time. The
  menu names who has each time, and the focus stays with the booking.
- **A refusal stays with its address** until she presses "Ask again".
- **Filling** keeps the bookings, and books down the call list. It passes over anyone with a
  refusal, or who has seen the house, which means that their file has a viewing at its address.
- **"The most that can fill Saturday"** is the highest price at which filling leaves six bookings
  with none flagged. So it never prices out someone who is still to come.
- **Someone who has seen the house can be rung again,** and their card says that they've seen it. Once
  their old booking is cancelled, they can be booked afresh or give a refusal. A new booking gives a
  second viewing, and the first can then be removed, but no longer edited.
- **Taking on another house** clears Saturday, and keeps the register, switches and feedback. It warns
  first if she would lose any bookings, refusals or details that she entered.

### Feedback

- **Feedback is filed at the asking price in its form,** which starts as the price at which they were
  booked. She can change that, in an edit too, to any price that can be read, and the page's own price
  stays as it is. A booking that was saved without a price starts at the page's, as that is when the
  form opens.
- **A viewing's date** is the day on which she first opened its form, and of two on one day, the later
  opened is the latest. An edit, a correction or an Undo never makes a viewing later, while removing
  it and logging it afresh does.
- **Removing a viewing** offers Undo, until that's dismissed or the page is left. If that booking has
  new feedback by then, the new feedback stays, and she's told.

### Addresses

- **A house goes by its address,** whatever its other details. Capitals and the shape of an apostrophe
  don't matter. Spaces of any kind, commas and full stops are all alike, and count only between two
  digits. So "AL1 2BC" and "AL12BC" are two houses, as "14 Orchard Lane" and "14 Orchard Ln" are.
- **A change of address asks which she means,** when she presses Enter or leaves the field, if the
  address that she began with has bookings, refusals or feedback. A viewing that this tab still
  offers to Undo counts too. She isn't asked if it's the same address typed another way, and
  dismissing the question restores the old one.
- **"Another house"** keeps the details and price, clears Saturday, and leaves the feedback and
  refusals with the old address.
- **"A correction"** carries the bookings, the refusals and all her feedback at the old address,
  however old, even if that was really another house's. Feedback in an open form or waiting for Undo
  follows it. The question says how many viewings will move, and counts removed ones apart. Those
  that came with the register stay where they are.
- **A correction loses no refusal.** One from before the house was taken on is also kept at the old
  address. Someone who's booked, and has a refusal at the new address, keeps their slot, and their
  card says so.
- **A house with no address** has only the viewings since it was taken on, and any that a correction
  has brought to it. Its refusals last until another is taken on. For inferences, all such houses
  count as one.

### The register

- **Partners are one household** where the register says so, and the page never guesses. It has both
  sets of deal breakers and the lower ceiling, and must sell first if either must. On each point their
  wishes become one: the lower budget, the more bedrooms, and the areas or types that both accept, or
  all that either does if they share none.
- **A lone buyer can be given a partner,** whose form starts with the same position and ceiling.
  Either of two can be removed, after a question, and the household keeps its viewings, booking and
  refusals.
- **An entry needs** a name, a phone with digits, a position, which starts blank for a new buyer, and
  readable prices, with no budget above the ceiling. Partners may share a phone, but two households
  can't, even if one is no longer looking. Bedrooms, areas or types with nothing chosen don't count.
- **Restating a point sets aside the household's viewings so far,** on that point alone. They then
  count toward no inference on it, but the household has still seen those houses. A new budget or
  ceiling restates price, and making a wish a deal breaker restates its point. A name, phone, position
  or change of partner restates nothing. The file gives the day of each point's last restating, and
  "Count earlier viewings again" brings back all the viewings on that point.
- **A household that's no longer looking** is left out of the bars, the call list, the summary, the
  Inferences list and filling, but stays in the Register.
- **Households with the same short name** go by their full names, and by their phones too if those
  names are the same.

### Typing and saving

- **The asking price** takes effect as it's typed. While it can't be read, the price is what it was
  before the typing began.
- **A double click or double tap** on anything that closes a dialog does just what one does.
- **An entry's form saves only what she changed in it,** so it undoes nothing from another tab. It
  isn't saved if that entry has since been removed, or if it would add a second partner.
- **Saved work** that names an unknown household loses just that household's slot, refusals, switches
  and feedback. If it can't be read at all, the page says so, and starts afresh or from what an
  earlier version saved.

## Known limits

- Removing a partner can switch an inference back on, and nothing says so.
- With a ceiling near £5,000,000, the slider's thumb can go past the highest price, and part from it.
- A feedback form saves all that's in it, so it can undo what another tab has saved of that viewing.
- With two Undos for one viewing, whichever is pressed first wins, even if it's the older feedback.
- A file judges old offers by today's limits, so it can say that one broke a limit that came later.
- Filling books again someone who has just been cancelled, unless they've come or have a refusal.
- The copied diary leaves out the flags.
- Feedback can be edited only while its booking is in the diary, and after that only removed.
- The feedback form has no date, so Saturday's viewing that's logged on Monday is filed as Monday's.
- Feedback keeps any detail of the house that was wrong when it was logged, even through an edit.
- A rejection that came with the register can't be edited or removed, even if they change their minds.
- A lower ceiling, even a new partner's, can add a household, by explaining away its rejections.
- A new partner's wishes are loosened by offers from before they joined.
- An inference that's switched off stays off, and takes in later offers, though a notice announces them.
- Commas in a price are ignored, so "520,00" is £52,000, while "437.5k" and "1.2m" can't be read.
- One buyer can be on the register twice, and get two slots, since "+44 7700" isn't taken for "07700".
- Two households can't be joined into one, and a household can't be removed.
- The Register can't be searched by phone.
- If two tabs save within a few milliseconds, one change may be lost.
- An old version of the page drops what it doesn't know when it saves. That can be her changes to the
  register, or the bookings' prices and numbers, and then a household's viewings since the house was
  taken on are taken for one.

## What's proved

`stet prove` shows that these hold for any register, house, price, switches and feedback. They're
about the answers that the rules give to the page, and say nothing of a call that gives none.

**The brief's rules**

- Nobody is called who has stopped looking, or about a house that breaks a deal breaker or ceiling of
  theirs or their partner's.
- Every inference cites viewings from that household's file, of houses that missed that need: an offer
  if it loosens, or else rejections for that reason at two addresses. It's used exactly when its
  switch is on, and with every switch off, only the entries and a rejection of this house decide.
- Raising the price never adds a household, and none is called twice.

**The call list**

- It has exactly the households that the house suits, ordered by fewest compromises, then readiness,
  then the highest bar. One is marked as having to sell first exactly when a member must.
- A household is on it at every price up to the end of its bar, and at none above. The next to drop
  or join have the nearest bars.
- Having seen the house takes a household off exactly when its latest viewing there, by date, was a
  rejection, unless that was for price alone and the price has since been cut by £10,000.
- Rejections that are all at one address cost a household no call about any other.

**Inferences**

- A household has just its members' deal breakers, and their wishes are joined as described above.
  Its file has just the viewings in their entries and its feedback, once each, and those from two
  bookings are two, however alike they went.
- Only a wish is loosened, and no inference cites a viewing that's set aside on its point.
- Viewings add a household only if it has made an offer, and take one off only if it has a rejection.
- An offer that counts, and is switched on, keeps a wish loosened as far as it went, if every house
  that they've since turned down on that point was worse.
- A tightened wish for bedrooms, an area, a type or a budget rules out just the houses that miss it.

**Saturday and feedback**

- Saturday has six slots, and no household holds two. A booking, cancellation or refusal moves nobody
  else, and a change of time moves only whoever had the new one.
- A booking keeps the price at which it was made, and its feedback starts from that price, or for an
  edit from what was logged. A new booking changes no viewing, and takes no earlier one's feedback.
- Filling keeps every booking, and books only households on the call list that have no refusal here
  and haven't come since the house was taken on. If it has an address, they've never seen it at all.
  Filling stops only when the slots, or those who can be invited, run out.
- It leaves six bookings with none flagged at every price up to "The most that can fill Saturday",
  and at none above.
- Flipping a switch, or logging or removing feedback, changes just that. Feedback replaces only what
  that household said of that house at that booking, and Undo replaces nothing.
- A booking's feedback is about the house in hand. Logging it moves no other household's bar, and
  leaves that booking unflagged.

**Addresses**

- Taking on a house clears Saturday, starts with nobody having come, and keeps the register, switches,
  feedback and each address's refusals. "Ask again" clears just that household's at this address.
- A correction keeps the house's bookings and refusals. It moves all the feedback at the old address,
  or for a house with no address just its own, and changes no other. Two viewings that it finds at one
  address stay at one.
- An address changes unasked only if nobody is booked, and there has been no refusal or viewing since
  the house was taken on. For the first key of a change, the old address has no older feedback either.

**The register and saved work**

- No change to the register loses a booking, refusal, viewing or saved switch, or changes another
  household or its bar. One that isn't accepted changes nothing.
- A new buyer is accepted exactly when they have a name, a phone with digits that no other household
  has, and no budget above their ceiling. A partner or a changed entry has to pass the same check. The
  form makes no entry without the position that was chosen.
- Restating sets viewings aside on that point alone, "Count earlier viewings again" counts them all,
  and no other change does either. Only marking a household, or putting it back, changes whether it's
  looking.
- Saved work that's read never has a slot held by an unknown household. Feedback is unchanged by being
  put into its saved shape and back.

## What's only tested

The rest is left to `stet test`, which needs Chromium. It compares the inferences, bars and calls
with [a plain model](site/src/rules/model.tests) on generated registers, and
[generated sessions](site/src/sessions.tests) compare the page with that model in two tabs.

- **The proofs take some small definitions on trust.** These say whether a house meets one need, what
  a rejection was for, which spellings are one address or none, and which positions are readier or
  must sell. Others say what a blank name and a phone's digits are, whether two entries agree on a
  point, when a booking is flagged, and who can be invited.
- **For inferences,** it's only tested that an offer loosens a wish no further than it went, that each
  demand is drawn with all its viewings, and when rejections undo an offer. So is that a revealed
  need, or a tightened wish for a feature, rules a house out.
- **For viewings,** it's only tested which of one day's is the latest, which came before a restating,
  and that one which is set aside wipes out nothing. So is that Undo restores a viewing as it was, and
  that an Undo or an open form follows the corrections that it missed.
- **For addresses,** it's only tested which key is a change's first, that older refusals and removed
  viewings bring the question, what it counts, and that a house with no address loses its refusals.
- **For the register,** it's only tested that what she typed or restated is what's saved, that the
  partner who goes is the one she chose, and that a partner's or a changed entry's phone is compared
  with every other household's.
- **The page itself is only tested:** that it shows the rules' answers, and that each control and form
  makes the right change. That covers the wording, the names, the order of filling, the time menu,
  double clicks, one double tap and a phone's width. After each event in a test, two `tested claim`s in
  `desk.stet` compare the page's lists with those of the saved work.
- **For saved work,** it's only tested that it reads back as it was, that she's told when it doesn't,
  and that a tab which missed another's save doesn't undo it. Its shape and Saturday's slots are
  checked each time that it's read. That it outlasts a killed browser has only been tried by hand, and
  no test covers two tabs that save at the same moment.

## The code

These paths are under `site/src`. Tests lie beside the code that they check, or at the top if their
subject spans several views, as `addresses.tests` does.

| Path | What's there |
|-|-|
| `rules/` | It has the rules, with no page in them. Each function's claims are at its top. |
| `rules/work.stet`, `rules/work/` | They have the saved work, and the changes to it by subject. |
| `rules/promises.stet`, `rules/promises/` | They prove the brief's rules, and the others by subject. |
| `desk.stet` | It holds the page's state, and saves each change. |
| `words.stet`, `explain.stet`, `lesson_words.stet` | They write the sentences. A "lesson" is an inference. |
| `views/` | It draws the page, and `views/steps.tests` has the page tests' shared helpers. |
| `town/` | It has the made-up houses and buyers. |

The page uses Stet's look, icons, data table, dialogs, menus, tabs, toasts and tooltips. It leaves out
extra/sortable for the diary, because dragging one row would shift times that other buyers have
agreed to. It leaves out MultiSelect for an entry's areas and types, because there are only six of
each, and one press during a call is quicker than typing to search.
