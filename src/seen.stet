// A review says what its referee has seen, so that nobody overrules a colleague, settles a doubt or
// a late pad report, or decides for another team without knowing.
import codec
import error
import json { Json }
import sql { Row }
import ./exchanges { ExchangeHistory }
import ./readable { Reason }
import ./relays { Relay }
import ./rulings { Verdict }

// The `_seen` fields say what the exchange had when the referee looked. A Bool is enough for a
// doubt or a report, since an exchange has at most one, and it never changes.
pub data NewReview is Json {
  verdict: Verdict,
  reason: Reason,
  reviews_seen: Size = 0,
  doubt_seen: Bool = false,
  pad_report_seen: Bool = false,
}

// A card also says which entry it showed, by its key. An older build's card leaves that out, and so
// matches no entry.
pub data CardSeen { entry_seen: Text = "" }

// Where a review was made. A tablet's app doesn't say which entry it showed, so that isn't checked.
pub type Source = app | card(CardSeen)

// The part of a relay's entry that a card shows.
pub data ShownEntry is Json, Row { event: Int, heat: Int, lane: Int, team: Text }

pub fn ShownEntry.of(relay: Relay) -> ShownEntry {
  ShownEntry { event: relay.event, heat: relay.heat, lane: relay.lane, team: relay.team }
}

// Stands for the entry in a form. The team is in hex, since a browser would alter a line break.
pub fn ShownEntry.key(self) -> Text { "{@event}.{@heat}.{@lane}.{codec.hex(@team)}" }

// Each case's name is the code of its refusal.
pub table Missed      | message: Literal {
  already_reviewed    | "that exchange has been reviewed since you saw it"
  doubt_not_seen      | "a doubt has come in since you saw that exchange"
  entry_changed       | "that relay's entry has changed since you saw it"
  pad_report_not_seen | "the pad has been reported failed since you saw that exchange"
}

pub fn Missed.refusal(self) -> error.Error { error.conflict("{@message}", code: "{self}") }

// A referee who has missed several things is told of the first, so their order here is a rule.
pub fn NewReview.first_missed(
  self,
  source: Source,
  history: ExchangeHistory,
  relay: Relay,
) -> Missed? {
  (exchange, reviews) = (history.exchange.value, history.reviews)
  if @reviews_seen != reviews.size {
    :already_reviewed
  } else if exchange.doubt is not none and reviews.is_empty() and not @doubt_seen {
    :doubt_not_seen
  } else if source is :card(card) and card.entry_seen != ShownEntry.of(relay).key() {
    :entry_changed
  } else if exchange.has_open_pad_report(reviews) and not @pad_report_seen {
    :pad_report_not_seen
  } else {
    none
  }
}
