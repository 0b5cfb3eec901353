// A book that the last version without payouts wrote. December is closed, and January is sealed but
// has lost its folder. Bo earned 650.00 on S1 in January.

pub fn files() -> List<(Text, Text)> {
  [
    (
      "b/2026-12-seal.json",
      `{"plan":{"tiers":[{"from":0.00,"percent":5.0000},{"from":10000.00,"percent":7.5000}]},`
        + `"postings_checksum":"8859aff4e1d4b6601e5675f48a33d79ada185e24e30ccef6b40b622c9d749937",`
        + `"held_checksum":"e3b0c44298fc1c149afbf4c8996fb92427ae41e4649b934ca495991b7852b855",`
        + `"report_checksums":{`
        + `"summary.txt":"341a726222bc136578cd2d03444dee7d499c7d9e5adbd3c7bbc785c320e0a7ee",`
        + `"statements.csv":"b87d7bb7995e9951b0253077078cb0098bf4597ca8abc584e33252b10b3fd422",`
        + `"sales.csv":"042658dc8d50c91e5f311e9be4dc6067d38d607b816dbc4398db3766bdc016c2",`
        + `"adjustments.csv":"c4b40cc31db848425154dac8ef4a9ee27db48c9a2913d5b9edb54ad786963120",`
        + `"held.csv":"eb971e0411b2b1983fcb4bf052f260659e441e34e8d37ff7a5c7e327ec03d39a",`
        + `"conflicts.csv":"2636d5b4f4efd627dbbf2272cae27866a9e7e18bb4eea06609ce433533527020"}}`,
    ),
    (
      "b/2027-01-seal.json",
      `{"plan":{"tiers":[{"from":0.00,"percent":5.0000},{"from":10000.00,"percent":7.5000}]},`
        + `"postings_checksum":"dba92617cec4941dc6416c9b4f4f5aa5aab67995e2befc167c2d690e8576f3bb",`
        + `"held_checksum":"e3b0c44298fc1c149afbf4c8996fb92427ae41e4649b934ca495991b7852b855",`
        + `"report_checksums":{`
        + `"summary.txt":"170318a17121b9925fde6d38b4dda43a6e5cb486eebd248105ff59259ef06b6e",`
        + `"statements.csv":"8642245584b7936bd89479684db7d97ec190290fd6761a7f147ea4f7c5e0a4e3",`
        + `"sales.csv":"a6189d93dc31dc0878fba51155bac03d060bae6e2ce92f33987af85c6bd7f2b4",`
        + `"adjustments.csv":"202f709695b4d956f803b6a42adf715f852442832917e43a0d755c5c780fa53b",`
        + `"held.csv":"eb971e0411b2b1983fcb4bf052f260659e441e34e8d37ff7a5c7e327ec03d39a",`
        + `"conflicts.csv":"2636d5b4f4efd627dbbf2272cae27866a9e7e18bb4eea06609ce433533527020"}}`,
    ),
    ("b/book.json", `{"first_month":"2026-12"}`),
    (
      "b/2026-12-closed/adjustments.csv",
      "refund,sale,rep,sale_month,sale_earned,amount,applied,taken_back\n",
    ),
    ("b/2026-12-closed/conflicts.csv", "kind,id,kept,skipped\n"),
    ("b/2026-12-closed/excluded.csv", "batch,source,rows,reason,started\n"),
    ("b/2026-12-closed/held.csv", "refund,sale,amount\n"),
    ("b/2026-12-closed/held.jsonl", ""),
    (
      "b/2026-12-closed/postings.jsonl",
      `{"credit":{"sale":{"id":"S0","rep":"Ann","amount":2000.00},"month":"2026-12","earned":100.00}}`
        + "\n",
    ),
    ("b/2026-12-closed/sales.csv", "sale,rep,amount,earned\n" + "S0,Ann,2000.00,100.00\n"),
    (
      "b/2026-12-closed/seal.json",
      `{"plan":{"tiers":[{"from":0.00,"percent":5.0000},{"from":10000.00,"percent":7.5000}]},`
        + `"postings_checksum":"8859aff4e1d4b6601e5675f48a33d79ada185e24e30ccef6b40b622c9d749937",`
        + `"held_checksum":"e3b0c44298fc1c149afbf4c8996fb92427ae41e4649b934ca495991b7852b855",`
        + `"report_checksums":{`
        + `"summary.txt":"341a726222bc136578cd2d03444dee7d499c7d9e5adbd3c7bbc785c320e0a7ee",`
        + `"statements.csv":"b87d7bb7995e9951b0253077078cb0098bf4597ca8abc584e33252b10b3fd422",`
        + `"sales.csv":"042658dc8d50c91e5f311e9be4dc6067d38d607b816dbc4398db3766bdc016c2",`
        + `"adjustments.csv":"c4b40cc31db848425154dac8ef4a9ee27db48c9a2913d5b9edb54ad786963120",`
        + `"held.csv":"eb971e0411b2b1983fcb4bf052f260659e441e34e8d37ff7a5c7e327ec03d39a",`
        + `"conflicts.csv":"2636d5b4f4efd627dbbf2272cae27866a9e7e18bb4eea06609ce433533527020",`
        + `"excluded.csv":"9a82cb4ecbb8e1ae3ec2be35d74a8f50828b0428fff8ac163e7dcb9ee78e3473"}}`,
    ),
    (
      "b/2026-12-closed/statements.csv",
      "rep,sales,sold,commission,refunded,taken_back,net\n"
        + "Ann,1,2000.00,100.00,0.00,0.00,100.00\n",
    ),
    (
      "b/2026-12-closed/summary.txt",
      "2026-12 is closed\n"
        + "  sales counted: 1\n"
        + "  refunds applied: 0\n"
        + "  refunds held for a missing sale: 0\n"
        + "  duplicates skipped: 0\n"
        + "  conflicting rows skipped: 0\n"
        + "  partial imports excluded: 0\n",
    ),
    (
      "b/2026-12-imports/000001.jsonl",
      `{"start":{"source":"export","at":"2027-01-08T09:05:01.372372Z","pid":8660}}`
        + "\n"
        + `{"entry":{"sale":{"id":"S0","rep":"Ann","amount":2000.00}}}`
        + "\n",
    ),
    (
      "b/2026-12-imports/000001.receipt",
      `{"completed":"a050b4677cf46bf498f47fe851104275176d5a21733f71867b5d9d15fd839a2e"}`,
    ),
    ("b/2026-12-register/000001", ""),
    ("b/2026-12-register/000001.completed", ""),
    (
      "b/2027-01-imports/000001.jsonl",
      `{"start":{"source":"export","at":"2027-01-08T09:05:01.411095Z","pid":8662}}`
        + "\n"
        + `{"entry":{"refund":{"id":"R0","sale":"S0","amount":1000.00}}}`
        + "\n"
        + `{"entry":{"sale":{"id":"S1","rep":"Bo","amount":12000.00}}}`
        + "\n",
    ),
    (
      "b/2027-01-imports/000001.receipt",
      `{"completed":"433e85fc2253f7ded2d9d99dbb66f983138b1ccb0bb827bc43831e0e00600371"}`,
    ),
    ("b/2027-01-register/000001", ""),
    ("b/2027-01-register/000001.completed", ""),
  ]
}
