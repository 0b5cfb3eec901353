// The sales and refunds that importers bring.
import json { Json }
import ./money { Amount }

// Sales and refunds each have their own ids, so a refund may have the same id as a sale.
pub data Sale { id: Text, rep: Text, amount: Amount }
pub data Refund { id: Text, sale: Text, amount: Amount }
Refund is Json { is_saved = true }

pub type Entry = sale(Sale) | refund(Refund)

// No id or rep may have one.
pub fn has_control_character(name: Str) -> Bool {
  name.bytes.any(byte => byte < ' ' or byte == 0x7f)
}
