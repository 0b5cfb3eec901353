// The sales and refunds that importers bring.
import json { Json }
import ./money { Amount, Money }

// Sales and refunds each have their own ids, so a refund may have the same id as a sale.
pub data Sale { id: Text, rep: Text, amount: Amount }
pub data Refund { id: Text, sale: Text, amount: Amount, take_back: TakeBack? = none }
Refund is Json { is_saved = true }

// A refund's figure: the commission that it's agreed to take back, in place of its share.
pub type TakeBack = Money where it >= 0

pub type Entry = sale(Sale) | refund(Refund)
