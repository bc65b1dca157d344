# Buyers for This House

An estate agent's register, searched in reverse. Describe a house that has just come in, and the
page narrows 30 made-up households, and any that you add, to those worth ringing for Saturday's six
viewings. It goes by what they asked for, and by what they did at past viewings.

1. **Describe the house,** or take on one of the week's new listings.
2. **Slide the price.** Each bar ends at the last pound at which one household stays in.
3. **Ring down the call list.** Each card explains the match, cites the viewings behind each
   inference, and says who must sell first. Any name opens that household's file.
4. **Book Saturday,** and log how each viewing went. The register learns from that too.
5. **Keep the register.** Add a buyer from the Register. From a file, change an entry, add or remove
   a partner, or mark the household as no longer looking.

There's no server, and your work is saved in the browser. It's written in Stet, whose pages are
experimental. It has only been tried in Chromium.

    stet run --watch    # serves it at http://127.0.0.1:8080, and needs Node 22.15 or later
    stet test           # some tests need Chromium
    stet prove

## How it decides

The brief leaves these open, so they're this page's choices.

- **A house suits a household** if it passes their deal breakers and ceiling, meets every tightened
  need, misses at most one other wish, and isn't one that they've turned down. A budget is a wish,
  and a ceiling isn't.
- **Turning a house down** at their latest viewing of it, whenever that was, takes a household off
  its call list at any price. If the price was their only reason, they're back once it's at least
  £10,000 below what was asked at that viewing, and their card gives both sums. A rise never brings
  them back, however large, since raising the price never adds a buyer. This isn't an inference, so
  it has no switch, and restating a point doesn't undo it. Correcting or removing the feedback does.
- **Of two viewings on one day,** the later logged is the latest. Like its date, that goes by when
  she first opened its form, so a correction or an Undo doesn't make it later.
- **Someone who has turned it down** counts as ruled out by viewings, or as priced out if a cut would
  bring them back, unless something that they said rules it out anyway. The Register and their file
  say when and why in any case. The booking that they came to stays, unflagged. One that they have
  yet to come to is flagged, like any other that the house doesn't suit.
- **One offer loosens** each wish that the house missed, but only as far as that house went. An
  offer on three bedrooms says nothing about two. It doesn't count if it broke a deal breaker on the
  same point.
- **Two rejections tighten** a wish, if they were of different houses and gave it as the reason.
  They can also reveal a need that was never stated, though not a lower budget. A rejection doesn't
  count if a declared limit already explains it, and reveals nothing if a wish does. A need for more
  bedrooms is revealed by houses of one size.
- **A house goes by its address,** whatever its other details or capitals. Spaces of any kind, commas
  and full stops count only where they part two digits, and there they're all alike. Straight and
  curly apostrophes are the same. So "AL1 2BC" and "AL12BC" are two addresses, as "Lane" and "Ln" are.
  Houses with no address count as one.
- **When offers and rejections disagree,** only the rejections since the latest such offer count. An
  offer wins on the same day, and wipes out earlier rejections even if it's switched off or broke a
  deal breaker.
- **A wish can be both loosened and tightened,** each with its own citations and switch. While the
  loosening is on, the tightened wish gives way exactly as far as the offers went, and its sentence
  says so. The loosening goes only when the rejections that count include two different houses that
  its offers would have excused. Even then it keeps any offer that would have excused none of them:
  after offers of £440,000 and £470,000, rejections at £450,000 and £460,000 leave £440,000.
- **Partners who registered separately** are one household. It has both sets of deal breakers and
  wishes, and the lower ceiling, and must sell first if either must. The register says who belongs
  together, and the page doesn't guess. On each point their wishes become one: the lower budget, the
  more bedrooms, and the areas or types that both accept, or all that either does if they share none.
- **A lone buyer can be given a partner,** whose form starts with the same position and ceiling.
  Either of two can be removed, after a question, and the household keeps its viewings, its booking
  and its refusals.
- **An entry is refused** for a blank name, a phone with no digits, no position, an unreadable price,
  a budget above its own ceiling, or a phone with the same digits as another household's, even one
  that's no longer looking. A new buyer's position starts blank. Partners may share a phone, and
  "+44 7700" isn't taken for "07700". Bedrooms, areas or types with nothing chosen are neither a wish
  nor a deal breaker.
- **An entry's form saves only what she changed in it,** so it undoes nothing else that another tab
  saved meanwhile. It's refused if that entry has been removed, or if it would add a second partner.
- **Restating a point sets aside the viewings so far,** on that point alone and for the whole
  household. The points are bedrooms, area, type, each feature, and price, which is both budget and
  ceiling. Making a wish a deal breaker restates it too. A name, phone or position doesn't, and nor
  does adding or removing a partner.
- **A viewing that's set aside** loosens, tightens, reveals and wipes out nothing on that point, but
  they've still seen the house. What matters is when it was first logged, so a correction or an Undo
  doesn't make it later, while removing it and logging it afresh does. The file gives the day on which
  each point was last restated, and "Count earlier viewings again" counts all of them on that point.
- **A switch belongs to the wish as it was stated.** If the wish becomes another, through a new
  budget or a partner's lower one, what's inferred about the new one starts switched on. Removing
  a partner can do that even when the wish is the same.
- **A household that's no longer looking** is out of the bars, the call list, the summary, the
  Inferences list and filling, and stays in the Register. Its booking is kept, and flagged unless
  they've come, and while it's flagged no price can fill Saturday.
- **Households with the same short name** go by their full names, and by their phones too if those
  are the same.
- **A booking is kept, and flagged,** if the house stops suiting them, since they've been told to
  come. Taking on another house clears Saturday, and keeps the register, switches and feedback.
  It warns first if that would lose any bookings, refusals or details that she entered.
- **Changing the address** asks which she means, once she presses Enter or leaves the field, if the
  one that she began to change has bookings, refusals or viewings that she logged. A viewing that this
  tab still offers to Undo counts. Another house keeps the details and price, clears Saturday, and
  leaves feedback and refusals with the old address. Dismissing the question restores the old
  address. She isn't asked if it's the same address, typed another way.
- **A correction** carries the bookings, the refusals and every viewing that she has logged at the old
  address, however long ago, and the question says how many viewings. One that Undo restores later
  follows it, as does one in an open form. The register's own viewings stay where they are. So if the
  old address was really another house's, a correction moves the viewings that she logged of that
  house too.
- **A correction loses no refusal.** One from before the house was taken on is carried, and stays
  at the old address too, since that may be a real house. Someone who is booked, and once said no to
  the new address, keeps their slot, and their card says so.
- **A refusal stays with its address** until "Ask again". A house with no address keeps its refusals
  only until another is taken on.
- **Looking through a booking's times** moves nobody until one is confirmed, and the focus then stays
  with that booking. Each time that's taken says whose it is.
- **Someone has seen the house** if their file has a viewing at its address, whenever that was. If
  they're on the call list, their card says so. For a house with no address, only the viewings since
  it was taken on count, and any that a correction has carried along with it. That goes for having
  seen it, for turning it down, and for what moves when it's given an address.
- **Someone who has seen it can be rung again.** While they hold the slot that they came to, their
  card offers to cancel it. With no slot, it has "Book" and "Not interested", like any other. A new
  booking is one that they have yet to come to, and its feedback is a new viewing, beside the old one.
  The old one can then be removed from their file, but no longer corrected.
- **Filling Saturday** keeps the bookings, and passes over anyone who has said no or seen the house.
  "The most that can fill Saturday" is the highest price at which that leaves six bookings, with
  none flagged. So it never prices out someone who is still to come.
- **Feedback is filed at the asking price in its form,** which starts as the price at which they were
  booked. A booking that was saved before prices were kept with them starts at the page's price, as
  that is when the form opens. She can change it, in a correction too, and one that can't be read is
  refused. It never changes the page's price.
- **Removing a viewing** offers Undo, until that's dismissed or the page is left. The viewing comes
  back as it was, but for any correction of the address since. If the file has other feedback from
  that booking by then, that stays, and she's told. Cancelling a booking has no Undo.
- **A price** takes effect as it's typed. While the field can't be read, the price is what it was
  before the typing began.
- **A double click** or a double tap on anything that closes a dialog does just what one does.
- **Saved work** that names a household which the register doesn't have loses just that household's
  slot, refusals, switches and feedback. If it can't be read at all, the page starts afresh, or from
  what an earlier version of it saved, and a notice says so. If two tabs save within a few
  milliseconds, one change may be lost. A version from before she could keep the register drops her
  changes to it when it saves. One from before bookings had prices drops those, and then takes a
  household's visits since the house was taken on for one.

## Known limits

These are bugs 4, 5, 7, 8 and 9 in [REVIEWS.md](REVIEWS.md), which the owner hasn't asked to have
fixed.

- Removing a partner can switch an inference back on, and nothing says so.
- With a ceiling near £5,000,000, the slider's thumb can go past the highest price, and part from it.
- A feedback form saves all that's in it, so it can undo what another tab has since saved of that
  viewing.
- With two Undos for one visit, whichever is pressed first wins, even if it's the older feedback.
- A file judges old offers by today's limits, so it can say that one broke a limit that came later.

## What's proved

These hold for any register, house, price, switches and feedback. See
[promises.stet](site/src/rules/promises.stet), and the claims in the files beside it.

In these rules, a *refusal* is "Not interested" on the phone, and a *rejection* is turning a house
down at a viewing. A house means the address under which a viewing is filed. So one house that's
filed under two addresses, such as "Lane" and "Ln", counts as two.

**The call list**

- Nobody is on it who has stopped looking, or for a house that's above their ceiling or breaks one of
  their deal breakers, or their partner's, as those now stand and whatever feedback has been logged.
- Raising the price never adds a household, and a household is on it at most once.
- It has exactly the households that the house suits. Each is on it at every price up to its limit,
  and at none above. Its bar has that limit, and the next to drop or join have the nearest limits.
- A household is off it if they turned the house down at their latest viewing of it, unless that was
  for its price alone and it has since been cut by £10,000 or more. Otherwise, having seen it takes
  nobody off. The latest goes by date. Which of one day's is the latest is only tested.
- If all of a household's rejections are at one address, they cost it no call about any other.
- The calls go by fewest compromises, then readiness, then the highest limit.
- A household is marked as having to sell first exactly when one of its members must.

**Inferences**

- A household has all of its members' deal breakers, and no others. Their wishes on each point are
  one wish, made as it says above, unless that's also a deal breaker. Its file has the viewings in
  their entries and those logged for it, once each, and no others. Those from two bookings are two
  viewings, however alike they went.
- No inference cites a viewing that's set aside on its point.
- Every inference cites viewings from that file, of houses that missed that need: an offer if it
  loosens, or else rejections for that reason at two different addresses. Only a wish is loosened.
- An inference is used exactly when its switch is on. With every switch off, a house suits a
  household exactly when they're still looking, it's within every member's limits, it misses at most
  one of their wishes, and turning it down hasn't taken them off.
- Viewings add a household to the list only if it has made an offer, and take one off only if it
  has turned a house down.
- An offer keeps a wish loosened as far as it went, if every house that they've since turned down on
  that point was worse. Its switch has to be on, and the offer mustn't be set aside or have broken a
  deal breaker on that point.
- A tightened wish for bedrooms, an area, a type or a budget rules out just the houses that miss what
  it asks for. That an unspoken need, or a tightened wish for a feature such as parking, rules a house
  out is only tested.

**Keeping the register**

- No change to it loses a booking, refusal or viewing, or changes another household or the price at
  which that drops away. One that's refused changes nothing. The saved switches are kept too, but an
  inference can still come back on when an entry or a partner changes.
- A new buyer is accepted exactly when they have a name, a phone with digits that no other household
  has, and no budget above their ceiling. A lone buyer's partner, or a changed entry, is accepted only
  on the same terms.
- The form makes no entry without a position, and the entry has the one that was chosen. That a new
  buyer's starts blank is only tested.
- Restating a point sets aside the earlier viewings, on that point alone. "Count earlier viewings
  again" counts them all on its point, and no other change sets any aside or counts any again. Which
  viewings are the earlier ones is only tested.
- Marking a household as no longer looking, or putting it back, does so, and no other change does.

It's only tested that a new buyer, a partner, a changed entry or a restating is then saved in the
register. So is comparing a partner's or a changed entry's phone with every other household's.

**Saturday and the desk**

- Saturday has six slots, and no household holds two. Booking, cancelling or a "not interested"
  moves no other household, and changing a time moves only whoever had the new one.
- A booking, by hand or by filling, has the price at which it was made, and no change to another
  booking or to its own time alters that. Its feedback starts with that price, wherever the page's has
  been moved, or for a correction with what was logged. That the form shows it, and files what she
  leaves there, is only tested.
- Booking changes no viewing, and a new booking takes no earlier booking's feedback for its own.
- Filling keeps every booking, and books only households on the call list who haven't said no to
  this address or come already. If the house has an address, it books nobody whose file has a viewing
  there. It stops only when the slots, or those who can be invited, run out.
- Taking on a house changes no address's refusals. "Ask again" clears that household's at this
  address, and no others.
- Correcting an address keeps every booking and every refusal of the house. It moves every viewing
  in her log at the old address, and loses or changes no other. For a house with no address, it moves
  just that house's own. Two viewings that it finds at one address are still at one afterward. That
  an Undo or an open form follows the corrections that it missed is only tested.
- An address changes as it's typed only if nobody is booked, or has said no or come since the house
  was taken on, and she has logged no viewing at the one that she began with. Knowing when she began
  is only tested.
- Filling leaves six bookings with none flagged at every price up to "The most that can fill
  Saturday", and at none above.
- Flipping a switch, or logging or removing feedback, changes just that. Taking on a house keeps the
  register, the switches and the feedback, clears Saturday, and starts with nobody having come.
- A booking's feedback is always about the house on the desk. Logging a viewing replaces only what
  that household said of that house at that booking. Undoing a removal replaces nothing.
- Logging feedback, which includes turning a house down, keeps every booking, and the price at which
  every other household drops away. If it's from a household's latest booking, that booking isn't
  flagged.
- Saved work that's read never has a slot held by a household that isn't in the register.

## Where the proofs stop, and what's only tested

The proofs end at the rules' answers. They also take some small definitions on trust, and the first
three items here are those.

- Whether a house meets a single need, such as "3+ bedrooms", and what a viewing was turned down for.
- Which spellings are the same address or none, and which positions are readier or must sell first.
  What a blank name and a phone's digits are, and whether two entries say the same on a point.
- That an offer loosens a wish no further than it went, when a booking is flagged, and that everyone
  else on the call list can be invited.
- That every tightened or unspoken need that should be drawn is drawn, with all of its viewings, and
  when rejections undo an offer. The lessons, limits and calls are compared with
  [a plain model](site/src/rules/model.tests), on generated registers.
- That a viewing from before a restating stays so through corrections and Undo, and that one set aside
  wipes out nothing. That the entry which is saved is what she typed, and the partner who goes is the
  one that she chose. Generated runs of changes are compared with the same model, at the desk and in
  two tabs.
- That the later logged of one day's viewings is the latest, through corrections, Undo and repeats.
  The same runs compare that with the model.
- That no two households read the same, which is tried on generated names.
- That the page shows those answers, and that each control makes the right change. In every page
  test, after each event, two `tested claim`s in `desk.stet` compare the page's lists with those of
  the saved work. [sessions.tests](site/src/sessions.tests) reads back the cards and their buttons,
  the bars, diary, saved viewings and fill price, and compares them with the model, for generated
  saved work and in sessions with two tabs.
- When she's asked about an address, how many viewings she's told will move, and that a house with no
  address loses its refusals. Which spellings are the same is tried on generated addresses.
- That a double click on a dialog's closing buttons, or beside it, is the same as one click. A double
  tap is tried on one listing.
- That Undo restores a viewing as it was, and that the keys in a time menu move nobody.
- That filling books in the call list's order, that saved work reads back as it was, and that she's
  told when it doesn't.
- The wording, the counts, the forms and the drawing. Page tests read these back by example, drag
  the slider, check a phone's width, and click at random.

Saved work is checked at run time, each time that it's read: for its shape, for Saturday's two rules
about slots, and against the register. It's kept in the storage area that outlasts a killed browser,
which has only been tried by hand. A tab that missed another's save is tested not to undo it, apart
from the feedback form above. But if two tabs save within a few milliseconds, the browser may lose
one of the changes, and no test covers that.

## The code

`site/src/rules` has the rules, with no page in them, and `site/src/town` has the made-up houses and
buyers. `desk.stet` holds the state, and `rules/work.stet` has its type and its changes.
`rules/upkeep.stet` has the changes to the register, and `draft.stet` an entry that's being typed.
`words.stet`, `explain.stet` and `lesson_words.stet` write the sentences, and `site/src/views` draws
them. `double_click.stet` guards what lies behind every dialog.

The page uses Stet's look, icons, data table, dialogs, menus, tabs, toasts and tooltips. It leaves out
extra/sortable for the diary, because dragging one row would shift times that other buyers have
agreed to. Choosing a new time moves only that booking, or swaps it with the one that's there.
It leaves out MultiSelect for an entry's areas and types, because there are only six of each, and one
press during a call is quicker than typing to search.
