// Offers and trades, as both the server and the page know them.

// What a trade's sender gives and takes. Each job goes by the number of the pick that drafted it,
// which never changes, and keeps a long history of trades far smaller than the jobs' ids would.
pub data Terms { gives: List<Int>, takes: List<Int> }

pub fn Terms.numbers(self) -> List<Int> { @gives + @takes }

// `number` counts the sender's offers to this recipient. An id from the store wouldn't do, since
// the gaps between those could tell others that an offer was made.
pub data Offer { sender_id: Text, recipient_id: Text, number: Int, terms: Terms }

// An offer is closed once nobody has to be told about it.
pub type OfferStatus = open | declined | closed

pub data ShownOffer { offer: Offer, status: OfferStatus }
