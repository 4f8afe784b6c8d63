// Offers and trades, as both the server and the page know them.

pub const max_trades = 200

// What a trade's sender gives and takes. Each job goes by its pick's number, as pick_numbers.stet
// explains.
pub data Terms { gives: List<Int>, takes: List<Int> }

pub fn Terms.numbers(self) -> List<Int> { @gives + @takes }

pub fn Terms.moves(self, number: Int) -> Bool { @gives.has(number) or @takes.has(number) }

// `number` counts the sender's offers to this recipient. An id from the store wouldn't do, since
// the gaps between those could tell others that an offer was made.
pub data Offer { sender_id: Text, recipient_id: Text, number: Int, terms: Terms }

// An offer is closed once nobody has to be told about it.
pub type OfferStatus = open | declined | lapsed | closed

pub data ShownOffer { offer: Offer, status: OfferStatus }

// An offer that was accepted. Every housemate sees these.
pub data Trade { sender_id: Text, recipient_id: Text, terms: Terms, made_at: Moment }

// Who has the job of this pick, once these trades have been made.
pub fn holder_after(trades: [Trade], number: Int, drafter_id: Text) -> Text {
  last = trades.last_where(trade => trade.terms.moves(number)) else return drafter_id
  if last.terms.gives.has(number) { last.recipient_id } else { last.sender_id }
}
