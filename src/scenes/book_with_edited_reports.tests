// A book from a version that had no payouts, and never replaced a held refund. January holds R1 for
// the mistyped sale SI, and February has the correction. Someone has since edited a statement, and
// removed adjustments.csv.

// What both of January's seals begin with.
const sealed =
  `{"plan":{"tiers":[{"from":0.00,"percent":5.0000},{"from":10000.00,"percent":7.5000}]},`
    + `"postings_checksum":"a366e3178a7b3ecd918730e896e905ab050b09fd186fb7decfbea4565451fc9b",`
    + `"held_checksum":"3189309fd9ff1b847b373e7aef1a27583e1c29f42864262e9cf54e1c9931ff80",`
    + `"report_checksums":{`
    + `"summary.txt":"5e68c885e2d0363ede39e2d0c86495f4bf0a11e2934f77af7beff76cb6d6a256",`
    + `"statements.csv":"3500b4b57e92c058e2ddbfba8771d6f037688dd0ec88408f58ecb91c81064cf4",`
    + `"sales.csv":"9c8e35e8fbef67d9ee6c9506980d6be6c281255f2fe24817f79c154e2345dee3",`
    + `"adjustments.csv":"c4b40cc31db848425154dac8ef4a9ee27db48c9a2913d5b9edb54ad786963120",`
    + `"held.csv":"7abccdf66a8e1b57f0e51015a843ba9fd044e8be6d54b886f68233391f038ad3",`
    + `"conflicts.csv":"2636d5b4f4efd627dbbf2272cae27866a9e7e18bb4eea06609ce433533527020"`

pub fn files() -> List<(Text, Text)> {
  [
    ("b/2027-01-seal.json", sealed + "}}"),
    ("b/book.json", `{"first_month":"2027-01"}`),
    ("b/2027-01-closed/conflicts.csv", "kind,id,kept,skipped\n"),
    ("b/2027-01-closed/excluded.csv", "batch,source,rows,reason,started\n"),
    ("b/2027-01-closed/held.csv", "refund,sale,amount\nR1,SI,1000.00\n"),
    ("b/2027-01-closed/held.jsonl", `{"id":"R1","sale":"SI","amount":1000.00}` + "\n"),
    (
      "b/2027-01-closed/postings.jsonl",
      `{"credit":{"sale":{"id":"S1","rep":"Ann","amount":1000.00},"month":"2027-01","earned":50.00}}`
        + "\n",
    ),
    ("b/2027-01-closed/sales.csv", "sale,rep,amount,earned\nS1,Ann,1000.00,50.00\n"),
    (
      "b/2027-01-closed/seal.json",
      sealed
        + `,"excluded.csv":"9a82cb4ecbb8e1ae3ec2be35d74a8f50828b0428fff8ac163e7dcb9ee78e3473"}}`,
    ),
    (
      "b/2027-01-closed/statements.csv",
      "rep,sales,sold,commission,refunded,taken_back,net\n"
        + "Ann,1,1000.00,50.00,0.00,0.00,500.00\n",
    ),
    (
      "b/2027-01-closed/summary.txt",
      "2027-01 is closed\n"
        + "  sales counted: 1\n"
        + "  refunds applied: 0\n"
        + "  refunds held for a missing sale: 1\n"
        + "  duplicates skipped: 0\n"
        + "  conflicting rows skipped: 0\n"
        + "  partial imports excluded: 0\n",
    ),
    (
      "b/2027-01-imports/000001.jsonl",
      `{"start":{"source":"january.csv","at":"2027-01-08T06:54:42.788928Z","pid":8428}}`
        + "\n"
        + `{"entry":{"sale":{"id":"S1","rep":"Ann","amount":1000.00}}}`
        + "\n"
        + `{"entry":{"refund":{"id":"R1","sale":"SI","amount":1000.00}}}`
        + "\n",
    ),
    (
      "b/2027-01-imports/000001.receipt",
      `{"completed":"1c1d4229c8795825b14ba987265c6bc6eb06365fa1f9e1cd7579e3eea2547c35"}`,
    ),
    ("b/2027-01-register/000001", ""),
    ("b/2027-01-register/000001.completed", ""),
    (
      "b/2027-02-imports/000001.jsonl",
      `{"start":{"source":"corrected","at":"2027-01-08T06:54:42.803780Z","pid":8431}}`
        + "\n"
        + `{"entry":{"refund":{"id":"R1","sale":"S1","amount":1000.00}}}`
        + "\n",
    ),
    (
      "b/2027-02-imports/000001.receipt",
      `{"completed":"2c67dc84c954bed915b9d354041d7e04a47263da48e982c45197e8ae98621f79"}`,
    ),
    ("b/2027-02-register/000001", ""),
    ("b/2027-02-register/000001.completed", ""),
  ]
}
