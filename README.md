# Buyers for This House

An estate agent's register, searched in reverse. Describe a house that has just come in, and the
page narrows 30 made-up households to those worth ringing for Saturday's six viewings. It goes by
what they asked for, and by what they did at past viewings.

1. **Describe the house,** or take on one of the week's new listings.
2. **Slide the price.** Each bar ends at the last pound at which one household stays in.
3. **Ring down the call list.** Each card explains the match, cites the viewings behind each
   inference, and says who must sell first. Any name opens that household's file.
4. **Book Saturday,** and log how each viewing went. The register learns from that too.

There's no server, and your work is saved in the browser. It's written in Stet, whose pages are
experimental. It has only been tried in Chromium.

    stet run --watch    # serves it at http://127.0.0.1:8080, and needs Node 22.15 or later
    stet test           # some tests need Chromium
    stet prove

## How it decides

The brief leaves these open, so they're this page's choices.

- **A house suits a household** if it passes their deal breakers and ceiling, meets every tightened
  need, and misses at most one other wish. A budget is a wish, and a ceiling isn't.
- **One offer loosens** each wish that the house missed, but only as far as that house went. An
  offer on three bedrooms says nothing about two.
- **Two rejections tighten** a wish, if they were of different houses and gave it as the reason.
  They can also reveal a need that was never stated, though not a lower budget. A rejection doesn't
  count if a declared limit already explains it.
- **A house goes by its address,** whatever its other details, capitals, spacing, commas or full
  stops. Houses with no address count as one.
- **When offers and rejections disagree,** only the rejections since the latest such offer count. An
  offer wins on the same day.
- **Partners who registered separately** are one household. It has both sets of deal breakers and
  wishes, and the lower ceiling, and must sell first if either must. The register says who belongs
  together, and the page doesn't guess.
- **A booking is kept, and flagged,** if the house stops suiting them, since they've been told to
  come. Taking on another house clears Saturday, and keeps the switches and the feedback.
- **Filling Saturday** keeps the bookings, and passes over anyone who has said no or seen the house.
  "The most that can fill Saturday" is the highest price at which that leaves six bookings, with
  none flagged. So it never prices out someone who is still to come.
- **Saved work** that names a household which the register doesn't have loses just that household's
  slot, switches and feedback. If it can't be read at all, the page starts afresh.

## What's proved

The first five hold for any register, house, price and switches. See
[promises.stet](site/src/rules/promises.stet).

- Nobody is on the call list for a house that's above their ceiling or breaks one of their deal
  breakers, or their partner's. Logged feedback changes nothing in an entry but its viewings.
- Raising the price never adds a household.
- A household is on the call list at most once.
- A household is on the list exactly when the house suits it, which is at every price up to its
  limit and at none above.
- Every inference cites the household's own viewings, of houses that missed that need: an offer if
  it loosens, or else rejections of two different houses for that reason. It's in force exactly when
  its switch is on. With every switch off, only what they stated counts.
- A household is marked as having to sell first exactly when one of its members must.
- Saturday has six slots, and no household holds two. Booking or cancelling one household moves no
  other.

## What's only tested

- Whether a house meets a single need, such as "3+ bedrooms". The proofs rely on that.
- That every inference that should be drawn is drawn, and how far an offer loosens a wish.
- The order of the calls, the highest price that fills Saturday, and filling it.
- All that's drawn: the wording, the counts, the bars, the forms and saving. Page tests read these
  back, drag the slider, check a phone's width, and click at random.

## The code

`site/src/rules` has the rules, with no page in them, and `site/src/town` has the made-up houses and
buyers. `desk.stet` holds the state. `words.stet`, `explain.stet` and `lesson_words.stet` write the
sentences, and `site/src/views` draws them.

The page uses Stet's look, icons, data table, dialogs, tabs, toasts and tooltips. It leaves out
extra/sortable for the diary, because dragging one row would shift times that other buyers have
agreed to. Choosing a new time moves only that booking, or swaps it with the one that's there.
