// What has happened to a commission, which is kept for good.
import ../share/prices { Usd }
import ../share/quotes { Quote }
import ../share/stages { Stage }
import ../share/writing { Link, Note, Words }
import ./roles { Side }

pub type Happening =
  | ordered
  | took_order
  | declined_order
  | canceled
  | finished(stage: Stage, link: Link?)
  | unfinished(stage: Stage)
  | approved(stage: Stage)
  | asked_for_change(quote: Quote)
  | confirmed_new_quote(quote: Quote)
  | withdrew_change
  | accepted_change(quote: Quote)
  | declined_change
  | recorded_payment(amount: Usd)
  | wrote
  | asked_in_words(words: Words)
  | offered(quote: Quote)
  | confirmed_offer(quote: Quote)
  | reworded(words: Words, ended_offer: Bool)

pub data Event { at: Moment, author_id: Text, what: Happening, note: Note }

// Only a commission's two sides add to its history, and its client is never its animator.
pub fn Event.side(self, client_id: Str) -> Side {
  if @author_id == client_id { :client } else { :animator }
}
