// Ways that people write an amount, for testing whatever reads one.

pub type Lead = Int where 1 <= it <= 999
pub type Group = Int where 0 <= it <= 999
pub type Groups = List<Group> where it.size <= 2
pub type Cents = Int where 0 <= it <= 99
pub type Places = Int where 0 <= it <= 6

// An amount, by its groups of three digits, and how many decimal places are written.
pub data WrittenAmount { lead: Lead, groups: Groups, cents: Cents, places: Places }

// `meant` is in cents. A plain one has no separators, and can't be taken for one that has.
pub data Spelling { text: Text, meant: Int, is_plain: Bool }

// Writes it in each country's way.
pub fn WrittenAmount.spellings(self) -> List<Spelling> {
  var whole = Int(@lead)
  for group in @groups { whole = whole * 1000 + group }
  cents = if @places == 0 { 0 } else if @places == 1 { @cents / 10 * 10 } else { Int(@cents) }
  fraction = "{cents.zero_pad(2)}0000"[..@places]

  marks: List<(Text, Text)> = [("", "."), (",", "."), ("'", "."), ("", ","), (".", ","), (" ", ",")]
  marks.map(((separator, point)) => {
    thousands = @groups.map(group => "{separator}{group.zero_pad(3)}").join("")
    Spelling {
      text: if @places == 0 { "{@lead}{thousands}" } else { "{@lead}{thousands}{point}{fraction}" },
      meant: whole * 100 + cents,
      is_plain: separator == "" and point == "." and @places != 3,
    }
  })
}
